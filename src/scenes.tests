// Draws a shaded, shiny jar, and works out in floats how a label should look on it.
//
// It shares nothing with the program or with src/plain. It knows where the highlight is because it
// put it there, and follows README.md and NOTES.md from then on.
import math { tau }
import random
import ./picture { Pixel }
import ./png/pictures { Picture }
import ./samples { decoded, encoded, overlap }

const photo_width = 120

// A place across the jar is from -1 at its left horizon to 1 at its right.
pub data Scene {
  axis: F64,
  radii: List<F64>,       // At each row's top, and then at the last one's bottom.
  body: [F64; 3],         // The jar's light where it's best lit.
  lit: (F64, F64),        // The places between which it's best lit. It fades from there.
  fade: F64,              // How much light it loses for each radius beyond those.
  dimming: F64,           // And for each row down.
  highlight: (F64, F64),  // The places between which a lamp adds white light.
  glare: F64,
}

fn between(low: F64, high: F64, edit rng: random.Rng) -> F64 { low + (high - low) * rng.float() }

// Its side has straight, gentle and steep stretches. It's lit from the front, or from one side with
// the other in deep shadow.
pub fn any_scene(edit rng: random.Rng) -> Scene {
  var radii: List<F64> = [35.0 + F64(rng.below(1280)) / 128.0]
  rows = 1 + rng.below(30)
  while radii.size <= rows {
    flare = F64((rng.below(513) - 256) / (1 << rng.below(8))) / 128.0
    for _ in 0..=rng.below(rows + 1 - radii.size) {
      radii.push((radii[radii.size - 1] + flare).clamp(25.0, 55.0))
    }
  }

  (lit, fade) = [((-0.4, 0.5), 0.7), ((-2.0, -0.1), 0.8), ((0.0, 2.0), 0.9)][rng.below(3)]
  from = between(max(lit.0, -0.8) + 0.1, min(lit.1, 0.8) - 0.3, edit rng)
  Scene {
    axis: 58.0 + F64(rng.below(1024)) / 256.0,
    radii,
    body: [between(0.1, 0.4, edit rng), between(0.1, 0.4, edit rng), between(0.1, 0.4, edit rng)],
    lit,
    fade,
    dimming: between(0.0, 0.02, edit rng),
    highlight: (from, from + between(0.05, 0.2, edit rng)),
    glare: between(0.2, 0.6, edit rng),
  }
}

fn Scene.height(self) -> Int { @radii.size - 1 }
fn Scene.radius(self, y: Int) -> F64 { (@radii[y] + @radii[y + 1]) / 2.0 }
fn Scene.place(self, x: F64, y: Int) -> F64 { (x - @axis) / @radius(y) }

fn Scene.coverage(self, x: Int, y: Int) -> F64 {
  overlap(F64(x), F64(x + 1), @axis - @radius(y), @axis + @radius(y))
}

pub fn Scene.measurements(self) -> Text {
  radii = List.filled_by(@radii.size, y => "radius {y} {@radii[y]}\n").join("")
  "axis {@axis}\nlabel 0 {@height()}\n{radii}"
}

// The background is white, and shows in the pixels that a horizon crosses.
fn Scene.photographed(self, x: Int, y: Int, has_lamp: Bool = true) -> Pixel {
  (place, coverage) = (@place(F64(x) + 0.5, y), @coverage(x, y))
  share = (1.0 - @fade * max(max(@lit.0 - place, place - @lit.1), 0.0)) * (1.0 - @dimming * F64(y))
  added = if has_lamp and @highlight.0 <= place < @highlight.1 { @glare } else { 0.0 }
  var pixel = [u8(255); 4]
  for k in 0..3 {
    light = coverage * (@body[k] * share + added) + 1.0 - coverage
    pixel[k] = u8((encoded(light) + 0.5).to_int_clamped(0, 255))
  }

  pixel
}

pub fn Scene.photo(self) -> Picture {
  pixels =
    List.filled_by(photo_width * @height(), i => @photographed(i % photo_width, i / photo_width))
  Picture { width: photo_width, height: @height(), pixels }
}

// The brightness that shades the label at a pixel, and the light that shines on top of it. The lamp
// is white, but the photo's rounding makes its channels gain unequally, so the shine is a range.
data Lighting { matte: F64, least_shine: F64 = 0.0, most_shine: F64 = 0.0 }

// Up to a tenth more than the jar's own light is still shading. A pixel at a horizon is lit as the
// nearest whole one is.
fn Scene.lighting(self, column: Int, y: Int) -> Lighting {
  first = (@axis - @radius(y)).ceil().to_int_clamped(0, photo_width)
  x = column.clamp(first, (@axis + @radius(y)).to_int_clamped(0, photo_width) - 1)
  (seen, unlit) = (@photographed(x, y), @photographed(x, y, has_lamp: false))
  if seen == unlit { return Lighting { matte: samples.luminance(seen) } }

  allowance =
    min(decoded(max(unlit[0], max(unlit[1], unlit[2]))) / 10.0, samples.luminance(unlit) / 4.0)
  gains =
    [0, 1, 2].map(k => decoded(seen[k]) - decoded(unlit[k]) - allowance).sorted_by(gain => gain)
  Lighting {
    matte: samples.luminance(unlit) + allowance,
    least_shine: gains[0],
    most_shine: gains[2],
  }
}

// The length of the jar's side in each row, in whole 256ths of a pixel as the program has it.
fn Scene.slants(self) -> List<F64> {
  List.filled_by(@height(), y => (256.0 * (@radii[y + 1] - @radii[y]).hypot(1.0) + 1e-9).floor())
}

pub fn Scene.girth(self, artwork_height: Int) -> Int {
  widest = List.filled_by(@height(), y => @radius(y)).max() else panic("there's a row")
  (tau * 256.0 * widest * F64(artwork_height) / @slants().sum()).ceil().to_int_clamped(1, 1 << 35)
}

// A pixel's red, green and blue in sRGB, before they're rounded. They're exact outside the
// highlight.
pub data Expected { least: [F64; 3], most: [F64; 3] }

// The artwork's column `middle` faces the camera.
pub fn Scene.with_label(self, artwork: Picture, middle: F64) -> List<Expected> {
  lightings = List.filled_by(@height(), y => List.filled_by(photo_width, x => @lighting(x, y)))
  var mattes = List<F64>()
  for y, row in lightings {
    for x, lighting in row {
      if @coverage(x, y) > 0.0 { mattes.push(lighting.matte) }
    }
  }

  fully_lit = mattes.sorted_by(matte => matte)[(9 * mattes.size).ceil_div(10) - 1]
  (slants, girth) = (@slants(), @girth(artwork.height))
  scale = F64(artwork.height) / slants.sum()
  List.filled_by(photo_width * @height(), i => {
    (x, y) = (i % photo_width, i / photo_width)
    (photographed, coverage) = (@photographed(x, y), @coverage(x, y))
    color = [F64(photographed[0]), F64(photographed[1]), F64(photographed[2])]
    if coverage == 0.0 { return Expected { least: color, most: color } }

    // Shading is averaged down the jar's side, over six rows each way. The program's positions may
    // be a 500th of a pixel out, so one that's so near to an edge may take either pixel.
    var dimmest = List<F64>(), brightest = List<F64>()
    for row in max(y - 6, 0)..min(y + 7, @height()) {
      column = @axis + @place(F64(x) + 0.5, y) * @radius(row)
      one = lightings[row][(column - 0.002).to_int_clamped(0, photo_width - 1)].matte
      other = lightings[row][(column + 0.002).to_int_clamped(0, photo_width - 1)].matte
      dimmest.push(min(one, other))
      brightest.push(max(one, other))
    }

    [left, right] = [x, x + 1].map(edge => {
      middle + F64(girth) * @place(F64(edge), y).clamp(-1.0, 1.0).asin() / tau
    }) else panic("there are two")

    top = slants[..y].sum() * scale
    ink = average(artwork, girth, left, right, top, top + slants[y] * scale)
    Expected {
      least: under_label(
        photographed,
        coverage,
        ink,
        shade_of(dimmest, fully_lit),
        lightings[y][x].least_shine,
      ),
      most: under_label(
        photographed,
        coverage,
        ink,
        shade_of(brightest, fully_lit),
        lightings[y][x].most_shine,
      ),
    }
  })
}

fn shade_of(mattes: [F64], fully_lit: F64) -> F64 {
  (min(mattes.sum() / F64(mattes.size), fully_lit) + 0.01) / (fully_lit + 0.01)
}

fn under_label(
  photographed: Pixel,
  coverage: F64,
  ink: [F64; 4],
  shade: F64,
  shine: F64,
) -> [F64; 3] {
  var color = [0.0; 3]
  for k in 0..3 {
    bare = decoded(photographed[k])
    labeled = min(ink[k] * shade + ink[3] * shine + (1.0 - ink[3]) * bare, 1.0)
    color[k] = encoded(coverage * labeled + (1.0 - coverage) * bare)
  }

  color
}

// Returns the light that a rectangle of the wrapped artwork reflects, and then its opacity.
fn average(artwork: Picture, girth: Int, left: F64, right: F64, top: F64, bottom: F64) -> [F64; 4] {
  var ink = [0.0; 4]
  for x in left.floor().to_int_clamped(-girth, 2 * girth)..=right.to_int_clamped(
    -girth,
    2 * girth,
  ) {
    if x.floor_mod(girth) >= artwork.width { continue }
    for y in top.to_int_clamped(0, artwork.height)..=bottom.to_int_clamped(0, artwork.height - 1) {
      pixel = artwork.row(y)[x.floor_mod(girth)]
      area = overlap(F64(x), F64(x + 1), left, right) * overlap(F64(y), F64(y + 1), top, bottom)
      share = area / ((right - left) * (bottom - top)) * F64(pixel[3]) / 255.0
      for k in 0..3 { ink[k] += share * decoded(pixel[k]) }
      ink[3] += share
    }
  }

  ink
}
