// The plain version of ../lighting.stet, which measures each pixel by itself.
import ../bottle { subpixels }
import ../level/surface { Surface }
import ../light { Light }
import ../picture { Pixel }
import ../png/pictures { Picture }
import ../row { Row }
import ../samples

// A streak is a highlight if it's narrower than this fraction of the bottle.
const streaks_across = 4

// A broader band, up to half of the bottle, turns from shading into a highlight between these many
// eighths of the light beside it. They're just inside two and three times, to allow for grain.
const shading_eighths = 17
const highlight_eighths = 23

// A band's light is what it keeps up for this fraction of the bottle, so a glint on it doesn't
// count.
const cores_across = 8

// A pixel may be above its floor by this fraction of the floor's strongest channel, and still only
// be grain or shading.
const grain_ratio = 10

// That much of a highlight passes for shading too, and dims the rest of the label. So it's never
// more than this fraction of the floor's brightness, which in a deep blue is far below its blue.
const dimming_ratio = 4

// Shading is averaged over this many rows to each side. Otherwise the grain of a dark bottle would
// be magnified into stripes on a pale label.
const smoothing_rows = 6

// A black bottle says little about its shading, so this much light is added to what's compared.
const faint = light.full / 100

// The label has its own colors where the bottle is this bright, among its matte pixels.
const fully_lit_percentile = 90

pub data Lit {
  shade: Light,       // The share of its own color that the label has here.
  shine: [Light; 3],  // The red, green and blue that the surface reflects on top of that.
}

// A row of the bottle, split into its shine and the brightness of what's left.
data Split { mattes: List<Light>, shines: List<[Light; 3]> }

// Returns the lighting at each pixel of each of the surface's rows.
pub fn measure(photo: Picture, surface: Surface) -> List<List<Lit>> {
  splits = List.filled_by(surface.rows.size, i => {
    row = surface.rows[i]
    split_row(photo.row(surface.top + i)[row.left..row.right()].map(samples.on_white_page), row)
  })

  fully_lit = fully_lit_brightness(splits)
  shades = List.filled_by(light.full + 1, brightness => {
    u16((min(brightness, fully_lit) + faint) * light.full / (fully_lit + faint))
  })

  List.filled_by(splits.size, i => {
    mattes = smooth_mattes(surface.rows, splits, i)
    List.filled_by(mattes.size, x => Lit { shade: shades[mattes[x]], shine: splits[i].shines[x] })
  })
}

// A pixel that a horizon crosses has some of the background in it, so it's lit as its neighbor is,
// though in its own color.
fn split_row(pixels: [Pixel], row: Row) -> Split {
  var inside = pixels.map(levels_of)
  if row.first_coverage < subpixels { inside[0] = levels_of(pixels[1]) }
  if row.last_coverage < subpixels { inside[pixels.size - 1] = levels_of(pixels[pixels.size - 2]) }

  floors = floors_of(inside, row.radius.ceil_div(subpixels))
  Split {
    mattes: List.filled_by(pixels.size, x => matte_of(inside[x], floors[x])),
    shines: List.filled_by(pixels.size, x => shine_of(inside[x], floors[x], pixels[x])),
  }
}

// The light in a pixel's red, green and blue, and then its brightness.
type Levels = [Light; 4]

const bright = 3

fn color_of(pixel: Pixel) -> [Light; 3] {
  [light.from_srgb(pixel[0]), light.from_srgb(pixel[1]), light.from_srgb(pixel[2])]
}

fn levels_of(pixel: Pixel) -> Levels {
  color = color_of(pixel)
  [color[0], color[1], color[2], brightness_of(color)]
}

// The weights are red, green and blue's shares of brightness, in 256ths.
fn brightness_of(color: [Light; 3]) -> Light {
  u16((54 * Int(color[0]) + 183 * Int(color[1]) + 19 * Int(color[2])) / 256)
}

// Returns the light that each pixel would have with no highlight on it.
fn floors_of(levels: [Levels], half_width: Int) -> List<Levels> {
  var floors = open(levels, levels.size.ceil_div(streaks_across))
  (sides, peaks) = (band_sides(floors, half_width), band_peaks(levels, floors))
  for x, side in sides {
    past_shading = 8 * Int(peaks[x]) - shading_eighths * Int(side[bright])
    if past_shading <= 0 { continue }

    ramp = max((highlight_eighths - shading_eighths) * Int(side[bright]), past_shading)
    for k in 0..4 {
      floors[x][k] -= u16(Int(floors[x][k] - side[k]) * past_shading / ramp)
    }
  }

  floors
}

// Cuts each band that's narrower than `width` down to the higher of its two sides. One that runs to
// a horizon has no side there, and stays as it is.
fn band_sides(levels: [Levels], width: Int) -> List<Levels> {
  var sides = open(levels, width), from_left = levels[0], from_right = levels[levels.size - 1]
  for x in 0..width {
    mirrored = levels.size - 1 - x
    for k in 0..4 {
      from_left[k] = min(from_left[k], levels[x][k])
      from_right[k] = min(from_right[k], levels[mirrored][k])
      sides[x][k] = max(sides[x][k], from_left[k])
      sides[mirrored][k] = max(sides[mirrored][k], from_right[k])
    }
  }

  sides
}

// Returns the brightness of the band that each pixel is in. It's spread from the band's core, so
// that soft edges count as part of the highlight. At each pixel it's held to what would still be
// shading over that pixel's floor, so it can't cross the bare bottle and reach another band.
fn band_peaks(levels: [Levels], floors: [Levels]) -> List<Light> {
  var peaks = open(levels, levels.size.ceil_div(cores_across)).map(core => core[bright])
  var carried = 0
  for x in 0..peaks.size { carried = carry(edit peaks[x], carried, floors[x]) }
  for x in reverse 0..peaks.size { carried = carry(edit peaks[x], carried, floors[x]) }
  peaks
}

fn carry(edit peak: Light, carried: Int, floor: Levels) -> Int {
  peak = u16(min(max(Int(peak), carried), Int(floor[bright]) * shading_eighths / 8))
  Int(peak)
}

// How far a pixel may be above this floor, and have no shine.
fn grain_over(floor: Levels) -> Int {
  min(strongest([floor[0], floor[1], floor[2]]) / grain_ratio, Int(floor[bright]) / dimming_ratio)
}

fn matte_of(seen: Levels, floor: Levels) -> Light {
  u16(min(Int(seen[bright]), Int(floor[bright]) + grain_over(floor)))
}

fn shine_of(seen: Levels, floor: Levels, photographed: Pixel) -> [Light; 3] {
  // Lemon yellow is so bright that even pure white would be within its allowance for grain.
  (grain, room) = (grain_over(floor), light.full - Int(floor[bright]))
  excess = Int(seen[bright]) - Int(floor[bright]) - min(grain, room / 2)
  if excess <= 0 { return [0; 3] }

  var gains = [u16(0); 3]
  for k in 0..3 { gains[k] = u16(max(Int(seen[k]) - Int(floor[k]) - grain, 0)) }

  // One channel can gain a lot while the others lose. So the shine is only as bright as the share
  // of the way to white that the pixel has gone, and fades in as a streak gets brighter.
  rise = excess * light.full / room
  shine = tinted_as(color_of(photographed), gains)
  brightness = Int(brightness_of(shine))
  if brightness <= rise { shine } else { scaled(shine, rise, brightness) }
}

// Returns the mix of white and the pixel's color that's most like the gains, and as strong as the
// greatest. The gains won't do as they are: a channel that's near full on the bottle has no room to
// gain, so under a white highlight they're the opposite of the bottle's color.
fn tinted_as(seen: [Light; 3], gains: [Light; 3]) -> [Light; 3] {
  (dimmest, brightest) = (Int(min(seen[0], min(seen[1], seen[2]))), strongest(seen))
  high = min(strongest(gains), brightest)
  if dimmest == brightest { return [u16(high); 3] }

  // The tint is no deeper than the pixel's, and has no more white in it than the pixel has.
  fitted = high - fitted_gap(seen, gains, brightest - dimmest)
  low = min(max(fitted, high * dimmest / brightest), min(high, dimmest))
  above = [seen[0] - u16(dimmest), seen[1] - u16(dimmest), seen[2] - u16(dimmest)]
  tint = scaled(above, high - low, brightest - dimmest)
  [u16(low) + tint[0], u16(low) + tint[1], u16(low) + tint[2]]
}

fn strongest(color: [Light; 3]) -> Int { Int(max(color[0], max(color[1], color[2]))) }

// Returns how far apart the gains are for two channels that are `gap` apart in the pixel. It's a
// least-squares fit to all three, so that grain can't make it jump when two are nearly tied.
fn fitted_gap(seen: [Light; 3], gains: [Light; 3], gap: Int) -> Int {
  total = Int(seen[0]) + Int(seen[1]) + Int(seen[2])
  var covariance = 0, variance = 0
  for k in 0..3 {
    lead = 3 * Int(seen[k]) - total
    covariance += lead * Int(gains[k])
    variance += lead * Int(seen[k])
  }

  gap * covariance / variance
}

fn scaled(color: [Light; 3], part: Int, whole: Int) -> [Light; 3] {
  require 0 <= part <= whole, 0 < whole <= light.full

  var dimmed = color
  for k in 0..3 { dimmed[k] = u16(Int(color[k]) * part / whole) }
  dimmed
}

// Averages each of a row's mattes with those that are at the same angle in the rows nearby.
fn smooth_mattes(rows: [Row], splits: [Split], index: Int) -> List<Light> {
  row = rows[index]
  (from, to) = (max(index - smoothing_rows, 0), min(index + smoothing_rows + 1, rows.size))
  var totals = List.filled(row.width(), u32(0))
  for near in from..to {
    // These are positions in the other row, in 65,536ths of a pixel.
    step = (rows[near].radius << 16) / row.radius
    first = (rows[near].inset() << 16) + (subpixels / 2 - row.inset()) * step
    add_stretched(splits[near].mattes, first / subpixels, step, edit totals)
  }

  totals.map(total => u16(total / u32(to - from)))
}

// The middle of a pixel that a horizon crosses may be off the bottle, and then takes the row's end.
fn add_stretched(mattes: [Light], first: Int, step: Int, edit totals: [u32]) {
  require mattes.size > 0

  for x in 0..totals.size {
    totals[x] += u32(mattes[((first + x * step) >> 16).clamp(0, mattes.size - 1)])
  }
}

// Returns, for each channel of each pixel, the highest level that some run of `width` pixels that
// includes it stays at or above.
fn open(pixels: [Levels], width: Int) -> List<Levels> {
  require 1 <= width <= pixels.size

  lows = lowest_in_runs(pixels, width)

  // The highest of some levels is the lowest of their complements. The margins stand for runs that
  // would go past a horizon, and are never the lowest.
  margin = List<Levels>.filled(width - 1, [light.full; 4])
  lowest_in_runs(margin + lows.map(complement) + margin, width).map(complement)
}

fn complement(pixel: Levels) -> Levels { [~pixel[0], ~pixel[1], ~pixel[2], ~pixel[3]] }

// Returns each channel's lowest level in each run of `width` pixels. Each pass doubles the length
// of the runs, until the last.
fn lowest_in_runs(pixels: [Levels], width: Int) -> List<Levels> {
  require 1 <= width <= pixels.size

  var lows = copy pixels, covered = 1
  while covered < width {
    step = min(covered, width - covered)
    lows = lower_of_each(lows[..lows.size - step], lows[step..])
    covered += step
  }

  lows
}

fn lower_of_each(some_pixels: [Levels], others: [Levels]) -> List<Levels> {
  require some_pixels.size == others.size

  var lows = List<Levels>.filled(others.size, [0; 4])
  for x in 0..lows.size {
    for k in 0..4 { lows[x][k] = min(some_pixels[x][k], others[x][k]) }
  }

  lows
}

fn fully_lit_brightness(rows: [Split]) -> Int {
  var counts = List.filled(light.full + 1, 0)
  for row in rows {
    for matte in row.mattes { counts[matte] += 1 }
  }

  var wanted = (counts.sum() * fully_lit_percentile).ceil_div(100)
  for brightness, count in counts {
    wanted -= count
    if wanted <= 0 { return brightness }
  }

  panic("the counts add up to all of the pixels")
}
