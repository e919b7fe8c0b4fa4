import math { tau }
import random
import ./picture { Pixel }
import ./plain/front as plain_front
import ./plain/lighting as plain_lighting
import ./plain/paint as plain_paint
import ./png/chunks { Chunk }
import ./png/pictures { Picture }
import ./rays { Jar, photo_side }
import ./samples { Wrapping, noise }
import ./scenes

fn wrap(
  photo: Picture,
  measured: Bottle,
  artwork: Picture,
  marks: [Mark],
  extra: [Chunk] = [],
) -> List<u8> {
  has_alpha = photo.pixels.any(pixel => pixel[3] < 255) or photo.width % 2 == 0
  studio = Studio(pictures.open(pictures.encode(photo, has_alpha, extra)), measured)
  picture_file(studio, pictures.encode(artwork), marks)
}

fn studio_of(photo: Picture, measured: Bottle) -> Studio {
  Studio(pictures.open(pictures.encode(photo)), measured)
}

fn picture_file(studio: Studio, artwork: [u8], marks: [Mark], bleed: Int = 0) -> List<u8> {
  var file = List<u8>()
  whole = pictures.open(artwork)
  wrapped = studio.wrap(Artwork.cut_from(whole, bleed) else panic("some is left"), marks, 50)
  var begun = studio.begin(bytes => file.extend(bytes))
  studio.finish(edit begun, wrapped.front, bytes => file.extend(bytes))
  file
}

type Small = Int where 1 <= it <= 30

// The radius jumps about from row to row, down to a single pixel.
test "on a bottle of any shape, the file has the photo's pixels outside the label" (
  width: Small,
  height: Small,
  seed: Int,
) {
  var rng = random.new(seed)
  (photo, artwork) = (noise(20, 8, edit rng), noise(width, height, edit rng))
  axis = 9.0 + F64(rng.below(512)) / 256.0
  radii = List.filled_by(17, _ => 1.0 + F64(rng.below(1 << rng.below(12))) / 256.0)
  top = rng.below(8)
  bottom = top + 1 + rng.below(8 - top)
  var text = "axis {axis}\nlabel {top} {bottom}\n"
  for i, radius in radii { text.add("radius {F64(i) / 2.0} {radius}\n") }

  mark = Mark { name: "dot", left: 0, top: rng.below(height), width: 1, height: 1 }
  for i, pixel in pictures.decode(wrap(photo, bottle.parse(text), artwork, [mark])).pixels {
    (x, y) = (F64(i % 20), i / 20)
    radius = radii[2 * y + 1]
    is_outside = y < top or y >= bottom or x + 1.0 <= axis - radius or x >= axis + radius
    if is_outside { expect pixel == photo.pixels[i] }
  }
}

test "a picture keeps the photo's color chunks" {
  var rng = random.new(1)
  srgb = concat([[0, 0, 0, 1], "sRGB", [0, 0xae, 0xce, 0x1c, 0xe9]])
  measured = bottle.parse("axis 2\nlabel 0 1\nradius 0 1\nradius 1 1")
  file = wrap(
    noise(4, 2, edit rng),
    measured,
    noise(3, 3, edit rng),
    [],
    [Chunk { kind: "sRGB", body: [0] }],
  )
  expect pictures.open(file).color_chunks == srgb
}

fn plain_picture(photo: Picture, measured: Bottle, artwork: Picture, marks: [Mark]) -> Picture {
  surface = Surface(measured, photo.width, photo.height)
  turn = Turn(marks, artwork.width, surface.girth(artwork.height))
  lits = plain_lighting.measure(photo, surface)
  labeled = plain_paint.label_rows(photo, surface, lits, plain_front.Front(artwork, turn))
  pixels = photo.rows(0, surface.top) + labeled + photo.rows(surface.bottom(), photo.height)
  Picture { ..photo, pixels }
}

fn expect_plain_picture(photo: Picture, measured: Bottle, artwork: Picture, marks: [Mark]) {
  saved = pictures.decode(wrap(photo, measured, artwork, marks))
  expect saved == plain_picture(photo, measured, artwork, marks)
}

// Wording that turns any one of the artwork's columns to the camera.
fn any_dot(drawn: Wrapping, edit rng: random.Rng) -> Mark {
  (left, height) = (rng.below(drawn.turn.outer_width), 1 + rng.below(drawn.artwork.height))
  Mark { name: "dot", left, top: 0, width: 1, height }
}

test "a picture is exactly the plain version's" (seed: Int) {
  var rng = random.new(seed)
  photo = samples.any_photo(4 + rng.below(1 << rng.below(9)), 1 + rng.below(20), edit rng)
  drawn = samples.any_wrapping(photo, 1 + rng.below(1 << rng.below(6)), edit rng)
  expect_plain_picture(photo, drawn.bottle, drawn.artwork, [any_dot(drawn, edit rng)])
}

fn expect_plain_from_any_files(
  photo: Picture,
  drawn: Wrapping,
  batch_pixels: Int,
  edit rng: random.Rng,
) {
  marks = [any_dot(drawn, edit rng)]
  studio = Studio(pictures.open(pictures.any_file(photo, edit rng)), drawn.bottle, batch_pixels)
  saved = pictures.decode(picture_file(studio, pictures.any_file(drawn.artwork, edit rng), marks))
  expect saved == plain_picture(photo, drawn.bottle, drawn.artwork, marks)
}

// With a few rows in each batch, a small photo has as many strips and bands as a large one.
test "it's the plain version's wherever the batches meet, from any kind of file" (seed: Int) {
  var rng = random.new(seed)
  photo = samples.any_photo(4 + rng.below(1 << rng.below(10)), 1 + rng.below(30), edit rng)
  drawn = samples.any_wrapping(photo, 1 + rng.below(12), edit rng)
  batch_pixels = photo.width * (1 + rng.below(1 << rng.below(4)))
  expect_plain_from_any_files(photo, drawn, batch_pixels, edit rng)
}

test "with a bleed, it's the plain version's picture of what's left" (seed: Int) {
  var rng = random.new(seed)
  photo = samples.any_photo(4 + rng.below(1 << rng.below(8)), 1 + rng.below(20), edit rng)
  drawn = samples.any_wrapping(photo, 1 + rng.below(12), edit rng)
  (marks, bleed) = ([any_dot(drawn, edit rng)], 1 + rng.below(12))
  file = pictures.any_file(samples.with_bleed(drawn.artwork, bleed, edit rng), edit rng)
  expect pictures.decode(picture_file(studio_of(photo, drawn.bottle), file, marks, bleed))
    == plain_picture(photo, drawn.bottle, drawn.artwork, marks)
}

// These have two or more bands, a ground, compressed gaps, and enough rows to count in parts.
test "a large photo's picture is exactly the plain version's" (seed: Int) {
  set_time_limit(120s)
  var rng = random.new(seed)
  photo = samples.any_photo(600 + rng.below(60), 300 + rng.below(40), edit rng)
  radii = [0, 100, 200, 340].map(y => "radius {y} {F64(130 * 256 + rng.below(40 * 256)) / 256.0}")
  label = "label {rng.below(20)} {photo.height - rng.below(20)}"
  measured = bottle.parse(
    "axis {F64(200 * 256 + rng.below(200 * 256)) / 256.0}\n{label}\n{radii.join("\n")}"
  )
  drawn = samples.any_wrapping_of(measured, photo, 150 + rng.below(200), edit rng)
  expect_plain_from_any_files(photo, drawn, prepared.best_batch_pixels, edit rng)
}

test "on a tapered, shaded and shiny jar, a picture is the one that floats give" (seed: Int) {
  var rng = random.new(seed)
  scene = scenes.any_scene(edit rng)
  photo = scene.photo()
  height = 1 + rng.below(2 * photo.height)
  girth = scene.girth(height)
  artwork = samples.any_artwork(1 + rng.below(girth * 3 / 2), height, edit rng)
  left = rng.below(min(artwork.width, girth))
  width = 1 + rng.below(min(artwork.width, girth) - left)
  mark = Mark { name: "words", left, top: 0, width, height }
  saved = pictures.decode(wrap(photo, bottle.parse(scene.measurements()), artwork, [mark]))
  for i, expected in scene.with_label(artwork, F64(left) + F64(width) / 2.0) {
    for k in 0..3 {
      expect expected.least[k] - 1.0 < F64(saved.pixels[i][k]) < expected.most[k] + 1.0
    }
  }
}

fn with_hidden_colors(picture: Picture, color: fn() -> Pixel) -> Picture {
  var changed = copy picture
  for edit pixel in changed.pixels {
    if pixel[3] == 0 { pixel[..3].copy_from(color()[..3]) }
  }

  changed
}

test "no color that's hidden in the photo or the artwork changes what can be seen" (seed: Int) {
  var rng = random.new(seed)
  photo = samples.any_cut_out(4 + rng.below(100), 1 + rng.below(20), edit rng)
  measured = samples.any_bottle(photo, edit rng)
  artwork = samples.any_artwork(1 + rng.below(200), 1 + rng.below(8), edit rng)
  [other_photo, other_artwork] = [photo, artwork].map(picture => {
    with_hidden_colors(picture, () => samples.any_pixel(edit rng))
  }) else panic("there are two")

  one = pictures.decode(wrap(photo, measured, artwork, []))
  other = pictures.decode(wrap(other_photo, measured, other_artwork, []))
  expect with_hidden_colors(one, () => [0; 4]) == with_hidden_colors(other, () => [0; 4])
}

test "an opaque label is lit on a cut-out as it is on that photo on a white page" (seed: Int) {
  var rng = random.new(seed)
  photo = samples.any_cut_out(4 + rng.below(100), 1 + rng.below(20), edit rng)
  measured = samples.any_bottle(photo, edit rng)
  surface = Surface(measured, photo.width, photo.height)
  (girth, color) = (surface.girth(1), samples.any_pixel(edit rng, is_opaque: true))
  artwork = Picture { width: girth, height: 1, pixels: List.filled(girth, color) }
  page = Picture { ..photo, pixels: photo.pixels.map(samples.on_white_page) }
  on_cut_out = pictures.decode(wrap(photo, measured, artwork, []))
  on_page = pictures.decode(wrap(page, measured, artwork, []))
  for i, row in surface.rows {
    y = surface.top + i
    for x in row.left..row.right() {
      sides = [photo.row(y)[row.left..x + 1], photo.row(y)[x..row.right()]]
      if row.coverage(x - row.left) == 256 and sides.all(side => side.any(pixel => pixel[3] > 0)) {
        expect on_cut_out.row(y)[x] == on_page.row(y)[x]
      }
    }
  }
}

const example_photo: [u8] = embed "../example/jar.png"
const example_artwork: [u8] = embed "../example/labels/de.png"

test "the example's picture is exactly the plain version's" {
  set_time_limit(120s)
  measured = bottle.parse("axis 260\nradius 190 180\nradius 560 140\nlabel 230 520")
  (photo, artwork) = (pictures.decode(example_photo), pictures.decode(example_artwork))
  mark = Mark { name: "Name", left: 170, top: 200, width: 700, height: 60 }
  expect_plain_picture(photo, measured, artwork, [mark])
}

test "at any tilt, the file has the photo's pixels outside the label, wherever the batches meet" (
  seed: Int,
) {
  set_time_limit(120s)
  var rng = random.new(seed)
  (jar, photo) = (rays.any_jar(edit rng), samples.any_photo(photo_side, photo_side, edit rng))
  artwork = pictures.encode(samples.any_artwork(1 + rng.below(300), 1 + rng.below(40), edit rng))
  batch_pixels = photo_side * (1 + rng.below(1 << rng.below(6)))
  studio = Studio(pictures.open(pictures.any_file(photo, edit rng)), jar.measured(), batch_pixels)
  saved = pictures.decode(picture_file(studio, artwork, []))
  whole = studio_of(photo, jar.measured())
  expect saved == pictures.decode(picture_file(whole, artwork, []))
  :tilted(tiling) = whole.site else panic("the jar is tilted")
  for i, pixel in saved.pixels {
    if tiling.share_at(i % photo_side, i / photo_side) == 0 { expect pixel == photo.pixels[i] }
  }
}

// The artwork's red rises across it and its green rises down it, in amounts of light. So a pixel's
// color says which point of the label it shows.
test "at any tilt, each pixel shows the part of the artwork that rays find in it" (seed: Int) {
  set_time_limit(120s)
  var rng = random.new(seed)
  (jar, height) = (rays.any_jar(edit rng), 60)
  (girth, length) = (jar.girth(height), jar.depth(jar.bottom()))
  pixels = List<Pixel>.filled_by(girth * height, i => {
    shares = [(F64(i % girth) + 0.5) / F64(girth), (F64(i / girth) + 0.5) / F64(height)]
    codes = shares.map(share => u8((samples.encoded(share) + 0.5).to_int_clamped(0, 255)))
    [codes[0], codes[1], 0, 255]
  })

  photo = Picture {
    width: photo_side,
    height: photo_side,
    pixels: List.filled(photo_side * photo_side, [255; 4]),
  }

  saved = pictures.decode(wrap(photo, jar.measured(), Picture { width: girth, height, pixels }, []))
  for _ in 0..200 {
    (x, y) = (15 + rng.below(90), rng.below(photo_side))
    (points, pixel) = (jar.hits_in(x, y, 16), saved.row(y)[x])
    expect samples.decoded(pixel[2]).is_near(1.0 - F64(points.size) / 256.0, 0.05)
    if points.size < 256 or pixel[2] > 0 { continue }

    for k, shares in [
      points.map(point => 0.5 + point.angle / tau),
      points.map(point => jar.depth(point.height) / length),
    ] {
      (least, most) = (shares.min() else 0.0, shares.max() else 0.0)
      expect least - 0.012 < samples.decoded(pixel[k]) < most + 0.012
    }
  }
}

test "a label that wholly faces away leaves the photo as it is" {
  var rng = random.new(1)
  photo = noise(60, 40, edit rng)
  measured = bottle.parse("axis 30\nlabel 5 8\nradius 5 28\nradius 8 2\ntilt 30")
  expect pictures.decode(wrap(photo, measured, noise(200, 20, edit rng), [])) == photo
}

test "at any tilt, no color that's hidden in the photo changes what can be seen" (seed: Int) {
  set_time_limit(120s)
  var rng = random.new(seed)
  (jar, photo) = (rays.any_jar(edit rng), samples.any_cut_out(photo_side, photo_side, edit rng))
  artwork = samples.any_artwork(1 + rng.below(200), 1 + rng.below(8), edit rng)
  other_photo = with_hidden_colors(photo, () => samples.any_pixel(edit rng))
  one = pictures.decode(wrap(photo, jar.measured(), artwork, []))
  other = pictures.decode(wrap(other_photo, jar.measured(), artwork, []))
  expect with_hidden_colors(one, () => [0; 4]) == with_hidden_colors(other, () => [0; 4])
}

// Its radius may be a single pixel or jump about from row to row, and its label may be one row
// high.
test "a bottle of any shape is painted or refused at any tilt" (tilt: bottle.Tilt, seed: Int) {
  set_time_limit(120s)
  var rng = random.new(seed)
  (photo, artwork) =
    (noise(24, 30, edit rng), noise(1 + rng.below(30), 1 + rng.below(30), edit rng))
  top = rng.below(29)
  bottom = top + 1 + (rng.below(30 - top) >> rng.below(5))
  var text = "axis {11.0 + F64(rng.below(512)) / 256.0}\nlabel {top} {bottom}\ntilt {tilt}\n", y = 0
  while y < 32 * 256 {
    text.add("radius {F64(y) / 256.0} {1.0 + F64(rng.below(1 << rng.below(12))) / 256.0}\n")
    y += 1 + rng.below(1 << rng.below(10))
  }

  file = wrap(photo, bottle.parse(text), artwork, []) catch Mistake(mistake) {
    expect mistake.message.starts_with(
      if tilt > 0.0 { "the label goes below" } else { "the label goes above" }
    )
    return
  }

  saved = pictures.decode(file)
  if tilt >= 0.0 { expect saved.rows(0, top) == photo.rows(0, top) }
  if tilt <= 0.0 { expect saved.rows(bottom, 30) == photo.rows(bottom, 30) }
}

// A tile is a little wider than its pixel where it leans, so rays try the pixels beside it too.
test "at any tilt, the bottle is bare beside a short label" (seed: Int) {
  set_time_limit(120s)
  var rng = random.new(seed)
  (jar, photo) = (rays.any_jar(edit rng), noise(photo_side, photo_side, edit rng))
  girth = jar.girth(40)
  artwork = noise(1 + rng.below(girth / 2), 40, edit rng)
  (saved, end) = (
    pictures.decode(wrap(photo, jar.measured(), artwork, [])),
    tau / 2.0 * F64(artwork.width) / F64(girth),
  )
  for _ in 0..100 {
    (x, y) = (15 + rng.below(90), rng.below(photo_side))
    points = [x - 1, x, x + 1].flat_map(near => jar.hits_in(near, y, 8))
    if points.size == 192
        and (points.all(point => point.angle > end) or points.all(point => point.angle < -end)) {
      expect saved.row(y)[x] == photo.row(y)[x]
    }
  }
}

// Says of each pixel of the photo whether its middle is inside the jar's outline.
fn inside_outline(jar: Jar) -> List<Bool> {
  halves = List.filled_by(photo_side, y => jar.half_width(F64(y) + 0.5))
  List.filled_by(photo_side * photo_side, i => {
    (F64(i % photo_side) + 0.5 - jar.axis).abs() < halves[i / photo_side]
  })
}

// Of a clear jar, all that shows is a wall that's one pixel thick.
fn cut_out(inside: [Bool], is_clear: Bool) -> Picture {
  pixels = List<Pixel>.filled_by(inside.size, i => {
    is_wall = [-1, 1, -photo_side, photo_side].any(step => inside.get(i + step) != true)
    [120, 120, 120, if inside[i] and (is_wall or not is_clear) { 255 } else { 0 }]
  })

  Picture { width: photo_side, height: photo_side, pixels }
}

// The label may run to the jar's rim and its foot, or stop short of them.
fn with_any_label(jar: Jar, edit rng: random.Rng) -> Bottle {
  jar.measured(above: rng.below(2) * rng.below(9), below: rng.below(2) * rng.below(9))
}

// Wraps opaque artwork all the way round, and expects it on just the pixels inside the outline.
fn expect_label_only_inside(inside: [Bool], photo: Picture, measured: Bottle) {
  studio = studio_of(photo, measured)
  :tilted(tiling) = Site(measured, photo_side, photo_side) else panic("the jar is tilted")
  artwork = Picture { width: 300, height: 1, pixels: List.filled(300, [255, 0, 0, 255]) }
  for i, pixel in pictures.decode(picture_file(studio, pictures.encode(artwork), [])).pixels {
    (x, y) = (i % photo_side, i / photo_side)
    if not inside[i] { expect (x, y, pixel) == (x, y, photo.pixels[i]) }
    if inside[i] and tiling.share_at(x, y) > 0 { expect (x, y, pixel[3]) != (x, y, 0) }
  }
}

test "at any tilt, clear glass of any shape gets all of its label" (seed: Int) {
  set_time_limit(120s)
  var rng = random.new(seed)
  jar = rays.any_jar(edit rng)
  inside = inside_outline(jar)
  expect_label_only_inside(inside, cut_out(inside, is_clear: true), with_any_label(jar, edit rng))
}

test "at any tilt, a cut-out of any shape that's measured too large has no rim" (seed: Int) {
  set_time_limit(120s)
  var rng = random.new(seed)
  jar = rays.any_jar(edit rng)
  inside = inside_outline(rays.narrowed(jar, 4.0 * rng.float()))
  measured = with_any_label(jar, edit rng)
  for is_clear in [false, true] {
    expect_label_only_inside(inside, cut_out(inside, is_clear), measured)
  }
}

// The backdrop is a notch that runs in from one side of a white photo. Painting a box in black on
// the photo without its notch shows where that box falls.
test "level or tilted, wording is reported just when some of it falls on the backdrop" (seed: Int) {
  set_time_limit(120s)
  var rng = random.new(seed), jar = rays.any_jar(edit rng)
  if rng.below(2) == 0 { jar.tilt = 0.0 }
  (top, rows, depth, is_left) =
    (20 + rng.below(70), 1 << rng.below(6), rng.below(100), rng.below(2) == 0)
  notched = rays.photo_of((x, y) => {
    from_side = if is_left { x } else { photo_side - 1 - x }
    if top <= y < top + rows and from_side < depth { [0; 4] } else { [255; 4] }
  })

  [whole, cut] = [rays.photo_of((_, _) => [255; 4]), notched].map(photo => {
    studio_of(photo, jar.measured())
  }) else panic("there are two")

  // The boxes are near each other, and may be on both sides of the seam.
  (girth, height) = (whole.site.girth(12), 12)
  first = rng.below(girth)
  marks = List.filled_by(4, number => {
    (left, row) = ((first + rng.below(girth / 4)) % girth, rng.below(height))
    (across, down) = (min(girth - left, 4), min(height - row, 4))
    Mark {
      name: "{number}",
      left,
      top: row,
      width: 1 + rng.below(across),
      height: 1 + rng.below(down),
    }
  })

  for mark in marks {
    artwork = pictures.encode(black_box(mark, girth, height))
    trouble = trouble_with(mark, cut, artwork, marks)
    if trouble_with(mark, whole, artwork, marks) is some(other) {
      expect trouble == other
      continue
    }

    // A sliver of a box may be too thin to darken its pixel, so the pixels beside that count too.
    painted = pictures.decode(picture_file(whole, artwork, marks))
    if trouble is none {
      expect not has_ink_on_backdrop(painted, notched, reach: 0)
    } else {
      expect trouble == :on_backdrop and has_ink_on_backdrop(painted, notched, reach: 1)
    }
  }
}

fn black_box(mark: Mark, width: Int, height: Int) -> Picture {
  pixels = List<Pixel>.filled_by(width * height, i => {
    is_inside = 0 <= i % width - mark.left < mark.width and 0 <= i / width - mark.top < mark.height
    [0, 0, 0, if is_inside { 255 } else { 0 }]
  })

  Picture { width, height, pixels }
}

fn trouble_with(mark: Mark, studio: Studio, artwork: [u8], marks: [Mark]) -> Trouble? {
  file = pictures.open(artwork)
  wrapped = studio.wrap(Artwork.cut_from(file, 0) else panic("it has no bleed"), marks, 30)
  wrapped.warnings.first_where(warning => warning.name == mark.name)?.trouble
}

fn has_ink_on_backdrop(painted: Picture, photo: Picture, reach: Int) -> Bool {
  for i, pixel in painted.pixels {
    if pixel == [255; 4] { continue }
    for down in -reach..=reach {
      for across in -reach..=reach {
        if photo.pixels.get(i + down * photo_side + across) == [0; 4] { return true }
      }
    }
  }

  false
}

test "a speck of wording is never readable on an empty photo, nor on a full one's backdrop" (
  seed: Int,
) {
  set_time_limit(120s)
  var rng = random.new(seed), jar = rays.any_jar(edit rng)
  if rng.below(4) == 0 { jar.tilt = 0.0 }
  for opacity in [u8(0), 255] {
    photo = rays.photo_of((_, _) => [9, 9, 9, opacity])
    studio = studio_of(photo, jar.measured())
    girth = studio.site.girth(3000)
    turn = Turn([], girth, girth)
    for _ in 0..300 {
      left = girth / 4 + rng.below(girth / 2)
      mark = Mark { name: "speck", left, top: rng.below(3000), width: 1, height: 1 }
      trouble = studio.site.check(mark, turn, studio.bodies, 3000, 0)
      expect if opacity == 0 { trouble is not none } else { trouble != :on_backdrop }
    }
  }
}
