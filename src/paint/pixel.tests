import random
import ../samples

test "on a white page, no ink dims a highlight on see-through glass" (
  seed: Int,
  coverage: Coverage,
  shade: Light,
) {
  var rng = random.new(seed)
  (glass, color) = (samples.any_pixel(edit rng), samples.any_pixel(edit rng))

  // This is the most that the shine can be.
  seen = samples.on_white_page(glass)
  shine = [light.from_srgb(seen[0]), light.from_srgb(seen[1]), light.from_srgb(seen[2])]
  painted = samples.on_white_page(paint_pixel(glass, ink.of_color(color), coverage, shade, shine))
  for k in 0..3 { expect painted[k] >= Int(seen[k]) - 1 }
}
