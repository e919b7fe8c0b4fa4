import random
import ./picture { Pixel }
import ./png/reader

fn noise(width: Int, height: Int, edit rng: random.Rng) -> Picture {
  pixels = List<Pixel>.filled_by(width * height, _ => u32(rng.below(1 << 32)).le_bytes())
  Picture { width, height, pixels }
}

type Small = Int where 1 <= it <= 30

// The radius jumps about from row to row, down to a single pixel.
test "on a bottle of any shape, the file has the photo's pixels outside the label" (
  width: Small,
  height: Small,
  seed: Int,
) {
  var rng = random.new(seed)
  (photo, artwork) = (noise(20, 8, edit rng), noise(width, height, edit rng))
  axis = 9.0 + F64(rng.below(512)) / 256.0
  radii = List.filled_by(17, _ => 1.0 + F64(rng.below(1 << rng.below(12))) / 256.0)
  top = rng.below(8)
  bottom = top + 1 + rng.below(8 - top)
  var text = "axis {axis}\nlabel {top} {bottom}\n"
  for i, radius in radii { text.add("radius {F64(i) / 2.0} {radius}\n") }

  mark = Mark { name: "dot", left: 0, top: rng.below(height), width: 1, height: 1 }
  finished = Studio(photo, [], bottle.parse(text)).wrap(artwork, [mark], 50)
  for i, pixel in reader.decode(finished.png).picture.pixels {
    (x, y) = (F64(i % 20), i / 20)
    radius = radii[2 * y + 1]
    is_outside = y < top or y >= bottom or x + 1.0 <= axis - radius or x >= axis + radius
    if is_outside { expect pixel == photo.pixels[i] }
  }
}

test "a picture keeps the photo's color chunks" {
  var rng = random.new(1)
  srgb = concat([[0, 0, 0, 1], "sRGB", [0, 0xae, 0xce, 0x1c, 0xe9]])
  studio =
    Studio(noise(4, 2, edit rng), srgb, bottle.parse("axis 2\nlabel 0 1\nradius 0 1\nradius 1 1"))
  expect reader.decode(studio.wrap(noise(3, 3, edit rng), [], 50).png).color_chunks == srgb
}
