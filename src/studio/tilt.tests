// A tilted camera's pictures, against the photo and the model that follows rays.
import math { tau }
import random
import ../bottle
import ../lines { Mistake }
import ../picture { Pixel }
import ../png/pictures { Picture }
import ../rays { photo_side }
import ../samples { noise }
import ../studio { Studio, picture_file, site_of, studio_of, wrap }

test "at any tilt, the file has the photo's pixels outside the label, wherever the batches meet" (
  seed: Int,
) {
  set_time_limit(120s)
  var rng = random.new(seed)
  (jar, photo) = (rays.any_jar(edit rng), samples.any_photo(photo_side, photo_side, edit rng))
  artwork = pictures.encode(samples.any_artwork(1 + rng.below(300), 1 + rng.below(40), edit rng))
  batch_pixels = photo_side * (1 + rng.below(1 << rng.below(6)))
  studio = Studio(pictures.open(pictures.any_file(photo, edit rng)), jar.measured(), batch_pixels)
  saved = pictures.decode(picture_file(studio, artwork, []))
  whole = studio_of(photo, jar.measured())
  expect saved == pictures.decode(picture_file(whole, artwork, []))
  :tilted(tiling) = site_of(whole) else panic("the jar is tilted")
  for i, pixel in saved.pixels {
    if tiling.share_at(i % photo_side, i / photo_side) == 0 { expect pixel == photo.pixels[i] }
  }
}

// The artwork's red rises across it and its green rises down it, in amounts of light. So a pixel's
// color says which point of the label it shows.
test "at any tilt, each pixel shows the part of the artwork that rays find in it" (seed: Int) {
  set_time_limit(120s)
  var rng = random.new(seed)
  (jar, height) = (rays.any_jar(edit rng), 60)
  (girth, length) = (jar.girth(height), jar.depth(jar.bottom()))
  pixels = List<Pixel>.filled_by(girth * height, i => {
    shares = [(F64(i % girth) + 0.5) / F64(girth), (F64(i / girth) + 0.5) / F64(height)]
    codes = shares.map(share => u8((samples.encoded(share) + 0.5).to_int_clamped(0, 255)))
    [codes[0], codes[1], 0, 255]
  })

  photo = Picture {
    width: photo_side,
    height: photo_side,
    pixels: List.filled(photo_side * photo_side, [255; 4]),
  }

  saved = pictures.decode(wrap(photo, jar.measured(), Picture { width: girth, height, pixels }, []))
  for _ in 0..200 {
    (x, y) = (15 + rng.below(90), rng.below(photo_side))
    (points, pixel) = (jar.hits_in(x, y, 16), saved.row(y)[x])
    expect samples.decoded(pixel[2]).is_near(1.0 - F64(points.size) / 256.0, 0.05)
    if points.size < 256 or pixel[2] > 0 { continue }

    for k, shares in [
      points.map(point => 0.5 + point.angle / tau),
      points.map(point => jar.depth(point.height) / length),
    ] {
      (least, most) = (shares.min() else 0.0, shares.max() else 0.0)
      expect least - 0.012 < samples.decoded(pixel[k]) < most + 0.012
    }
  }
}

test "a label that wholly faces away leaves the photo as it is" {
  var rng = random.new(1)
  photo = noise(60, 40, edit rng)
  measured = bottle.parse("axis 30\nlabel 5 8\nradius 5 28\nradius 8 2\ntilt 30")
  expect pictures.decode(wrap(photo, measured, noise(200, 20, edit rng), [])) == photo
}

// Its radius may be a single pixel or jump about from row to row, and its label may be one row
// high.
test "a bottle of any shape is painted or refused at any tilt" (tilt: bottle.Tilt, seed: Int) {
  set_time_limit(120s)
  var rng = random.new(seed)
  (photo, artwork) =
    (noise(24, 30, edit rng), noise(1 + rng.below(30), 1 + rng.below(30), edit rng))
  top = rng.below(29)
  bottom = top + 1 + (rng.below(30 - top) >> rng.below(5))
  var text = "axis {11.0 + F64(rng.below(512)) / 256.0}\nlabel {top} {bottom}\ntilt {tilt}\n", y = 0
  while y < 32 * 256 {
    text.add("radius {F64(y) / 256.0} {1.0 + F64(rng.below(1 << rng.below(12))) / 256.0}\n")
    y += 1 + rng.below(1 << rng.below(10))
  }

  file = wrap(photo, bottle.parse(text), artwork, []) catch Mistake(mistake) {
    expect mistake.message.starts_with(
      if tilt > 0.0 { "the label goes below" } else { "the label goes above" }
    )
    return
  }

  saved = pictures.decode(file)
  if tilt >= 0.0 { expect saved.rows(0, top) == photo.rows(0, top) }
  if tilt <= 0.0 { expect saved.rows(bottom, 30) == photo.rows(bottom, 30) }
}

// A tile is a little wider than its pixel where it leans, so rays try the pixels beside it too.
test "at any tilt, the bottle is bare beside a short label" (seed: Int) {
  set_time_limit(120s)
  var rng = random.new(seed)
  (jar, photo) = (rays.any_jar(edit rng), noise(photo_side, photo_side, edit rng))
  girth = jar.girth(40)
  artwork = noise(1 + rng.below(girth / 2), 40, edit rng)
  (saved, end) = (
    pictures.decode(wrap(photo, jar.measured(), artwork, [])),
    tau / 2.0 * F64(artwork.width) / F64(girth),
  )
  for _ in 0..100 {
    (x, y) = (15 + rng.below(90), rng.below(photo_side))
    points = [x - 1, x, x + 1].flat_map(near => jar.hits_in(near, y, 8))
    if points.size == 192
        and (points.all(point => point.angle > end) or points.all(point => point.angle < -end)) {
      expect saved.row(y)[x] == photo.row(y)[x]
    }
  }
}
