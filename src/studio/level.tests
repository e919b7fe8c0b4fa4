// A level camera's pictures, against the plain version and the model in floats.
import random
import ../bottle { Bottle }
import ../level/surface { Surface }
import ../plain/front as plain_front
import ../plain/lighting as plain_lighting
import ../plain/paint as plain_paint
import ../png/pictures { Picture }
import ../prepared
import ../samples { Wrapping, noise }
import ../scenes
import ../studio { Studio, picture_file, studio_of, wrap }
import ../turn { Turn }
import ../wording { Mark }

const example_photo: [u8] = embed "../../example/jar.png"
const example_artwork: [u8] = embed "../../example/labels/de.png"

type Small = Int where 1 <= it <= 30

fn plain_picture(photo: Picture, measured: Bottle, artwork: Picture, marks: [Mark]) -> Picture {
  surface = Surface(measured, photo.width, photo.height)
  turn = Turn(marks, artwork.width, surface.girth(artwork.height))
  lits = plain_lighting.measure(photo, surface)
  labeled = plain_paint.label_rows(photo, surface, lits, plain_front.Front(artwork, turn))
  pixels = photo.rows(0, surface.top) + labeled + photo.rows(surface.bottom(), photo.height)
  Picture { ..photo, pixels }
}

fn expect_plain_picture(photo: Picture, measured: Bottle, artwork: Picture, marks: [Mark]) {
  saved = pictures.decode(wrap(photo, measured, artwork, marks))
  expect saved == plain_picture(photo, measured, artwork, marks)
}

// Wording that turns any one of the artwork's columns to the camera.
fn any_dot(drawn: Wrapping, edit rng: random.Rng) -> Mark {
  (left, height) = (rng.below(drawn.turn.outer_width), 1 + rng.below(drawn.artwork.height))
  Mark { name: "dot", left, top: 0, width: 1, height }
}

fn expect_plain_from_any_files(
  photo: Picture,
  drawn: Wrapping,
  batch_pixels: Int,
  edit rng: random.Rng,
) {
  marks = [any_dot(drawn, edit rng)]
  studio = Studio(pictures.open(pictures.any_file(photo, edit rng)), drawn.bottle, batch_pixels)
  saved = pictures.decode(picture_file(studio, pictures.any_file(drawn.artwork, edit rng), marks))
  expect saved == plain_picture(photo, drawn.bottle, drawn.artwork, marks)
}

// The radius jumps about from row to row, down to a single pixel.
test "on a bottle of any shape, the file has the photo's pixels outside the label" (
  width: Small,
  height: Small,
  seed: Int,
) {
  var rng = random.new(seed)
  (photo, artwork) = (noise(20, 8, edit rng), noise(width, height, edit rng))
  axis = 9.0 + F64(rng.below(512)) / 256.0
  radii = List.filled_by(17, _ => 1.0 + F64(rng.below(1 << rng.below(12))) / 256.0)
  top = rng.below(8)
  bottom = top + 1 + rng.below(8 - top)
  var text = "axis {axis}\nlabel {top} {bottom}\n"
  for i, radius in radii { text.add("radius {F64(i) / 2.0} {radius}\n") }

  mark = Mark { name: "dot", left: 0, top: rng.below(height), width: 1, height: 1 }
  for i, pixel in pictures.decode(wrap(photo, bottle.parse(text), artwork, [mark])).pixels {
    (x, y) = (F64(i % 20), i / 20)
    radius = radii[2 * y + 1]
    is_outside = y < top or y >= bottom or x + 1.0 <= axis - radius or x >= axis + radius
    if is_outside { expect pixel == photo.pixels[i] }
  }
}

test "a picture is exactly the plain version's" (seed: Int) {
  var rng = random.new(seed)
  photo = samples.any_photo(4 + rng.below(1 << rng.below(9)), 1 + rng.below(20), edit rng)
  drawn = samples.any_wrapping(photo, 1 + rng.below(1 << rng.below(6)), edit rng)
  expect_plain_picture(photo, drawn.bottle, drawn.artwork, [any_dot(drawn, edit rng)])
}

// With a few rows in each batch, a small photo has as many strips and bands as a large one.
test "it's the plain version's wherever the batches meet, from any kind of file" (seed: Int) {
  var rng = random.new(seed)
  photo = samples.any_photo(4 + rng.below(1 << rng.below(10)), 1 + rng.below(30), edit rng)
  drawn = samples.any_wrapping(photo, 1 + rng.below(12), edit rng)
  batch_pixels = photo.width * (1 + rng.below(1 << rng.below(4)))
  expect_plain_from_any_files(photo, drawn, batch_pixels, edit rng)
}

test "with a bleed, it's the plain version's picture of what's left" (seed: Int) {
  var rng = random.new(seed)
  photo = samples.any_photo(4 + rng.below(1 << rng.below(8)), 1 + rng.below(20), edit rng)
  drawn = samples.any_wrapping(photo, 1 + rng.below(12), edit rng)
  (marks, bleed) = ([any_dot(drawn, edit rng)], 1 + rng.below(12))
  file = pictures.any_file(samples.with_bleed(drawn.artwork, bleed, edit rng), edit rng)
  expect pictures.decode(picture_file(studio_of(photo, drawn.bottle), file, marks, bleed))
    == plain_picture(photo, drawn.bottle, drawn.artwork, marks)
}

// These have two or more bands, a ground, compressed gaps, and enough rows to count in parts.
test "a large photo's picture is exactly the plain version's" (seed: Int) {
  set_time_limit(120s)
  var rng = random.new(seed)
  photo = samples.any_photo(600 + rng.below(60), 300 + rng.below(40), edit rng)
  radii = [0, 100, 200, 340].map(y => "radius {y} {F64(130 * 256 + rng.below(40 * 256)) / 256.0}")
  label = "label {rng.below(20)} {photo.height - rng.below(20)}"
  measured = bottle.parse(
    "axis {F64(200 * 256 + rng.below(200 * 256)) / 256.0}\n{label}\n{radii.join("\n")}"
  )
  drawn = samples.any_wrapping_of(measured, photo, 150 + rng.below(200), edit rng)
  expect_plain_from_any_files(photo, drawn, prepared.best_batch_pixels, edit rng)
}

test "the example's picture is exactly the plain version's" {
  set_time_limit(120s)
  measured = bottle.parse("axis 260\nradius 190 180\nradius 560 140\nlabel 230 520")
  (photo, artwork) = (pictures.decode(example_photo), pictures.decode(example_artwork))
  mark = Mark { name: "Name", left: 170, top: 200, width: 700, height: 60 }
  expect_plain_picture(photo, measured, artwork, [mark])
}

test "on a tapered, shaded and shiny jar, a picture is the one that floats give" (seed: Int) {
  var rng = random.new(seed)
  scene = scenes.any_scene(edit rng)
  photo = scene.photo()
  height = 1 + rng.below(2 * photo.height)
  girth = scene.girth(height)
  artwork = samples.any_artwork(1 + rng.below(girth * 3 / 2), height, edit rng)
  left = rng.below(min(artwork.width, girth))
  width = 1 + rng.below(min(artwork.width, girth) - left)
  mark = Mark { name: "words", left, top: 0, width, height }
  saved = pictures.decode(wrap(photo, bottle.parse(scene.measurements()), artwork, [mark]))
  for i, expected in scene.with_label(artwork, F64(left) + F64(width) / 2.0) {
    for k in 0..3 {
      expect expected.least[k] - 1.0 < F64(saved.pixels[i][k]) < expected.most[k] + 1.0
    }
  }
}
