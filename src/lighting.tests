import random
import ./level/surface { Surface }
import ./plain/lighting as plain_lighting
import ./png/pictures { Picture }
import ./samples { gray }

// Returns the lighting at each pixel of each row.
fn measure_pixels(photo: Picture, surface: Surface) -> List<List<plain_lighting.Lit>> {
  count = if photo.pixels.all(pixel => pixel[3] == 255) { 3 } else { 4 }
  samples.lits_of(photo, surface, count).map(lit => {
    var pixels = lit.shades.map(shade => plain_lighting.Lit { shade, shine: [0; 3] })
    for glint in lit.glints { pixels[glint.x].shine = glint.shine }
    pixels
  })
}

test "the lighting is exactly the plain version's" (seed: Int) {
  var rng = random.new(seed)
  photo = samples.any_photo(4 + rng.below(1 << rng.below(10)), 1 + rng.below(20), edit rng)
  surface = Surface(samples.any_bottle(photo, edit rng), photo.width, photo.height)
  expect measure_pixels(photo, surface) == plain_lighting.measure(photo, surface)
}

// Measures a photo of one row of 40 pixels.
fn lighting_of(color: fn(Int) -> Pixel, radius: Str = "20") -> List<plain_lighting.Lit> {
  surface = Surface(bottle.parse("axis 20\nradius 0 {radius}\nradius 1 {radius}\nlabel 0 1"), 40, 1)
  measure_pixels(Picture { width: 40, height: 1, pixels: List.filled_by(40, color) }, surface)[0]
}

const plain = plain_lighting.Lit { shade: light.full, shine: [0; 3] }

test "an evenly lit bottle of any color leaves the label as it is" (color: Pixel) {
  expect lighting_of(_ => color).all(lit => lit == plain)
}

test "a streak is shine, on a dark bottle or a pale one" {
  body = each(0, 90, 220)
  for x, lit in lighting_of(x => gray(if 10 <= x < 19 { 255 } else { body })) {
    expect (lit.shine[0] > light.full / 5) == (10 <= x < 19)
    expect (lit.shine == [0; 3]) == not (10 <= x < 19)
  }
}

test "a highlight keeps its color" {
  lit = lighting_of(x => if x == 7 { [255, 188, 0, 255] } else { gray(0) })[7]
  expect lit.shine == [light.full, light.from_srgb(188), 0]
}

test "a side that's in shadow is shade, and grain isn't shine" {
  lits = lighting_of(x => gray(if x < 25 { 220 + x % 2 * 6 } else { 160 }))
  expect lits.all(lit => lit.shine == [0; 3])
  expect lits[1].shade == light.full
  expect Int(lits[30].shade) * 100 / light.full == 46  // 160 is 46% of the light of 226.
}

test "the background beside a horizon isn't shine" {
  expect lighting_of(x => gray(if 1 <= x < 39 { 50 } else { 255 }), "19.5").all(lit => lit == plain)
}

test "a white highlight on an amber bottle stays white" {
  amber: Pixel = [150, 90, 40, 255]
  glint = [0, 1, 2].map(k => light.to_srgb(light.from_srgb(amber[k]) + 20_000))
  shine =
    lighting_of(x => if x == 7 { [glint[0], glint[1], glint[2], 255] } else { amber })[7].shine
  expect shine.all(each => (Int(each) - Int(shine[0])).abs() < 400)  // That's one sRGB level here.
}

test "the grain of a black jar doesn't stripe the label" {
  surface = Surface(bottle.parse("axis 20\nradius 0 20\nradius 30 12\nlabel 0 30"), 40, 30)
  pixels = List.filled_by(40 * 30, i => gray(26 + i / 40 % 2 * 4))
  shades = samples.lits_of(Picture { width: 40, height: 30, pixels }, surface)
    .map(row => Int(row.shades[9]))
  for y in 1..30 { expect (shades[y] - shades[y - 1]).abs() < light.full / 50 }
}

test "a glint doesn't make a highlight of the lit band that it's on" {
  lits = lighting_of(x => gray(if 14 <= x < 18 { 255 } else if 8 <= x < 24 { 80 } else { 60 }))
  for x, lit in lits { expect (lit.shine == [0; 3]) == not (14 <= x < 18) }
}

test "a highlight doesn't make one of a lit band that's beside it" {
  lits = lighting_of(x => gray(if 4 <= x < 10 { 255 } else if 11 <= x < 22 { 80 } else { 60 }))
  for x, lit in lits { expect (lit.shine == [0; 3]) == not (4 <= x < 10) }
}

test "a band turns from shading into a highlight gradually, so grain can't stripe the label" {
  rows = List.filled_by(156, i => lighting_of(x => gray(if 10 <= x < 25 { 100 + i } else { 100 })))
  expect rows[0][15].shine == [0; 3] and Int(rows[155][15].shine[0]) > light.full * 4 / 5
  for i in 1..rows.size {
    expect (Int(rows[i][15].shine[0]) - Int(rows[i - 1][15].shine[0])).abs() < light.full / 40
    expect (Int(rows[i][30].shade) - Int(rows[i - 1][30].shade)).abs() < light.full / 10
  }
}
