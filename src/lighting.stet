// Measures how the blank bottle is lit, so that a label can be lit the same way.
//
// Shading changes slowly across a bottle, while a highlight is a bright streak. So the matte color
// at a pixel is the brightest level that some wide stretch around it stays above (a morphological
// opening), and whatever is well above that level is shine.
import parallel
import ./bottle { subpixels }
import ./light { Light }
import ./picture { Picture, Pixel }
import ./surface { Row, Surface }

// A streak is a highlight if it's narrower than this fraction of the bottle.
const streaks_across = 4

// A pixel may be this fraction brighter than its stretch, and still only be grain or shading.
const grain_ratio = 10

// A black bottle says little about its shading, so this much light is added to what's compared.
const faint = light.full / 100

// The label has its own colors where the bottle is this bright, among its matte pixels.
const fully_lit_percentile = 90

pub data Lit {
  shade: Light,       // The share of its own color that the label has here.
  shine: [Light; 3],  // The red, green and blue that the surface reflects on top of that.
}

// Returns the lighting at each pixel of each of the surface's rows.
pub fn measure(photo: Picture, surface: Surface) -> List<List<Lit>> {
  var rows = parallel.filled_by(surface.rows.size, i => {
    row = surface.rows[i]
    split_row(photo.row(surface.top + i)[row.left..row.right()], row)
  })

  // Until now, each shade has been the bottle's own brightness.
  fully_lit = fully_lit_brightness(rows)
  shades = List.filled_by(light.full + 1, brightness => {
    u16((min(brightness, fully_lit) + faint) * light.full / (fully_lit + faint))
  })

  rows.parallel_each((_, edit row) => {
    for edit lit in row { lit.shade = shades[lit.shade] }
  })

  rows
}

// A pixel that a horizon crosses has some of the background in it, so it's lit as its neighbor is.
fn split_row(pixels: [Pixel], row: Row) -> List<Lit> {
  from = Int(row.first_coverage < subpixels)
  to = pixels.size - Int(row.last_coverage < subpixels)
  var lits = List.filled(pixels.size, Lit { shade: 0, shine: [0; 3] })
  split(pixels[from..to], edit lits[from..to])
  lits[0] = lits[from]
  lits[pixels.size - 1] = lits[to - 1]
  lits
}

// Red, green and blue's shares of brightness, in 256ths.
const brightness_weights = [54, 183, 19]

// Splits each pixel into its shine and the brightness of what's left.
fn split(pixels: [Pixel], edit lits: [Lit]) {
  require lits.size == pixels.size, pixels.size > 0

  floors = open(pixels, pixels.size.ceil_div(streaks_across))
  for x, pixel in pixels {
    var brightness = 0
    for k in 0..3 {
      seen = Int(light.from_srgb(pixel[k]))
      floor = Int(light.from_srgb(floors[x][k]))
      matte = min(seen, floor + floor / grain_ratio)
      lits[x].shine[k] = u16(seen - matte)
      brightness += brightness_weights[k] * matte
    }

    lits[x].shade = u16(brightness / 256)
  }
}

// Returns, for each channel of each pixel, the highest level that some run of `width` pixels that
// includes it stays at or above.
fn open(pixels: [Pixel], width: Int) -> List<Pixel> {
  require 1 <= width <= pixels.size

  lows = lowest_in_runs(pixels, width)

  // The highest of some levels is the lowest of their complements. The margins stand for runs that
  // would go past a horizon, and are never the lowest.
  margin = List<Pixel>.filled(width - 1, [255; 4])
  lowest_in_runs(margin + lows.map(complement) + margin, width).map(complement)
}

fn complement(pixel: Pixel) -> Pixel { [~pixel[0], ~pixel[1], ~pixel[2], ~pixel[3]] }

// Returns each channel's lowest level in each run of `width` pixels. Each pass doubles the length
// of the runs, until the last.
fn lowest_in_runs(pixels: [Pixel], width: Int) -> List<Pixel> {
  require 1 <= width <= pixels.size

  var lows = copy pixels, covered = 1
  while covered < width {
    step = min(covered, width - covered)
    lows = lower_of_each(lows[..lows.size - step], lows[step..])
    covered += step
  }

  lows
}

simd fn lower_of_each(some_pixels: [Pixel], others: [Pixel]) -> List<Pixel> {
  require some_pixels.size == others.size

  var lows = List<Pixel>.filled(others.size, [0; 4])
  for x in 0..lows.size {
    for k in 0..4 { lows[x][k] = min(some_pixels[x][k], others[x][k]) }
  }

  lows
}

fn fully_lit_brightness(rows: [List<Lit>]) -> Int {
  var counts = List.filled(light.full + 1, 0)
  for row in rows {
    for lit in row { counts[lit.shade] += 1 }
  }

  var wanted = (counts.sum() * fully_lit_percentile).ceil_div(100)
  for brightness, count in counts {
    wanted -= count
    if wanted <= 0 { return brightness }
  }

  panic("the counts add up to all of the pixels")
}
