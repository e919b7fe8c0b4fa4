// Measures how the blank bottle is lit, so that a label can be lit the same way.
//
// Shading changes slowly across a bottle, while a highlight is a bright streak. So a pixel's floor
// is the highest level that some wide stretch around it stays above (a morphological opening), and
// a pixel has shine only if it's well brighter than its floor. Under a broad band that's far
// brighter than the bottle on both sides of it, the floor is lowered to the level of those sides.
//
// Every pixel of a cut-out counts as it looks on a white page.
part proofs/lighting

import masks
import parallel
import ./bottle { subpixels }
import ./light { Light }
import ./opening { open }
import ./picture { Pixel, Samples, on_white, pixel_at }
import ./row { Row }

// A streak is a highlight if it's narrower than this fraction of the bottle.
const streaks_across = 4

// A broader band, up to half of the bottle, turns from shading into a highlight between these many
// eighths of the light beside it. They're just inside two and three times, to allow for grain.
const shading_eighths = 17
const highlight_eighths = 23

// A band's light is what it keeps up for this fraction of the bottle, so a glint on it doesn't
// count.
const cores_across = 8

// A pixel may be above its floor by this fraction of the floor's strongest channel, and still only
// be grain or shading.
const grain_ratio = 10

// That much of a highlight passes for shading too, and dims the rest of the label. So it's never
// more than this fraction of the floor's brightness, which in a deep blue is far below its blue.
const dimming_ratio = 4

// Shading is averaged over this many rows to each side. Otherwise the grain of a dark bottle would
// be magnified into stripes on a pale label.
const smoothing_rows = 6

// A black bottle says little about its shading, so this much light is added to what's compared.
const faint = light.full / 100

// The label has its own colors where the bottle is this bright, among its matte pixels.
const fully_lit_percentile = 90

// A pixel of a row, and the red, green and blue that the surface reflects on top of the label
// there.
pub data Glint { x: u16, shine: [Light; 3] }

// How one row of the bottle is lit.
pub data Lit {
  shades: [Light],  // The share of its own color that the label has at each pixel.
  glints: [Glint],  // From left to right. The other pixels have no shine.
}

pub const no_shine: [Light; 3] = [0; 3]

pub spec fn shine_at(glints: [Glint], x: Int) -> [Light; 3] {
  if glints.find_where(glint => glint.x == x) is some(i) { glints[i].shine } else { no_shine }
}

// Whether the glints go from left to right, inside a row of this many pixels.
pub spec fn are_in_order(glints: [Glint], width: Int) -> Bool {
  every i, glint in glints { glint.x < width and (i == 0 or glints[i - 1].x < glint.x) }
}

pub proof fn glints_rise(glints: [Glint]) {
  require every i in 1..glints.size { glints[i - 1].x < glints[i].x }
  claim every j in 0..glints.size {
    every i in 0..j { glints[i].x < glints[j].x }
  }
}

// Whether these could be the glints on these pixels of the photo.
pub spec fn are_true_to(glints: [Glint], bytes: [u8], samples: Samples) -> Bool {
  are_in_order(glints, bytes.size / samples)
    and every glint in glints { is_true_to(glint.shine, light_at(bytes, samples, glint.x)) }
}

spec fn light_at(bytes: [u8], samples: Samples, x: Int) -> [Light; 3] {
  stored = bytes[x * samples..]
  pixel = on_white([stored[0], stored[1], stored[2], if samples == 4 { stored[3] } else { 255 }])
  [light.from_srgb(pixel[0]), light.from_srgb(pixel[1]), light.from_srgb(pixel[2])]
}

// A shine has no color that the photo lacks: no channel is brighter than in the photo, and one
// outshines another only if it does so there.
pub spec fn is_true_to(shine: [Light; 3], seen: [Light; 3]) -> Bool {
  every j in 0..3 {
    shine[j] <= seen[j] and every k in 0..3 {
      if shine[j] > shine[k] { seen[j] > seen[k] }
    }
  }
}

// Whether README.md promises a highlight between two pixels, given each pixel's brightness. It's a
// streak that's narrower than a quarter of the row, or a band with three times the light of each
// side that's narrower than `half_width`.
spec fn is_within_limit(brights: [Light], left: Int, right: Int, half_width: Int) -> Bool {
  0 <= left < right < brights.size
    and (4 * (right - left - 1) < brights.size
      or right - left - 1 < half_width and every x in left + 1..right {
        brights[x] >= max(3 * max(Int(brights[left]), Int(brights[right])), 1)
      })
}

// The most light that passes for the bottle itself, between two pixels of these colors. It's a
// tenth more than theirs, or up to a quarter if they're strongly colored.
spec fn most_matte(left: [Light; 3], right: [Light; 3]) -> Int {
  sides = [max(left[0], right[0]), max(left[1], right[1]), max(left[2], right[2])]
  Int(brightness_of(sides)) + min(strongest(sides) / 10, Int(brightness_of(sides)) / 4)
}

// A row of the bottle, split into its shine and the brightness of what's left.
pub data Split { mattes: List<Light>, glints: List<Glint> }

// Returns the shade at each pixel of each row, given its matte light.
pub fn shades(rows: [Row], mattes: [List<Light>]) -> List<List<Light>> {
  shades_against(mattes.map(row => row[..]), rows, mattes)
}

// The same, where `seen` is a fair sample of the matte light that's in the photo.
pub fn shades_against(seen: [[Light]], rows: [Row], mattes: [List<Light>]) -> List<List<Light>> {
  require seen.size > 0, mattes.size == rows.size

  fully_lit = fully_lit_brightness(seen)
  var shade_of = List.filled(light.full + 1, u16(light.full))
  for matte in 0..fully_lit {
    shade_of[matte] = u16((matte + faint) * light.full / (fully_lit + faint))
  }

  parallel.filled_by(rows.size, i => smooth_mattes(rows, mattes, i).map(matte => shade_of[matte]))
}

pub fn split_row(bytes: [u8], samples: Samples, row: Row) -> Split {
  require bytes.size == samples * row.width()

  // The light never gives ink a color that the photo doesn't have there.
  claim are_true_to(result.glints, bytes, samples)
  claim result.mattes.size == row.width()

  // A highlight within the limit shines with all of the light that the bottle beside it can't
  // account for, and none of that is taken for shading.
  claim every left in 0..row.width(), right in left..row.width(), x in left + 1..right {
    if row.coverage(left) == subpixels
        and row.coverage(right) == subpixels
        and is_within_limit(
          brights_of(bytes, samples),
          left,
          right,
          row.radius.ceil_div(subpixels),
        ) {
      matte = most_matte(color_at(bytes, samples, left), color_at(bytes, samples, right))
      result.mattes[x] <= matte
        and strongest(shine_at(result.glints, x)) >= brights_of(bytes, samples)[x] - matte
    }
  }

  count = row.width()
  seen = levels_on(bytes, samples, row)
  floors = floors_of(seen, count, row.radius.ceil_div(subpixels))
  var mattes = List.filled(count, u16(0)), excesses = List.filled(count.round_up(64), u16(0))
  find_excesses(seen[bright], floors, edit mattes, edit excesses[..count])
  glints = glints_of(bytes, samples, seen, floors, excesses)
  prove every left in 0..count, right in left..count, x in left + 1..right {
    if row.coverage(left) == subpixels
        and row.coverage(right) == subpixels
        and is_within_limit(
          brights_of(bytes, samples),
          left,
          right,
          row.radius.ceil_div(subpixels),
        ) {
      matte = most_matte(color_at(bytes, samples, left), color_at(bytes, samples, right))
      mattes[x] <= matte and strongest(shine_at(glints, x)) >= brights_of(bytes, samples)[x] - matte
    }
  } by {
    prove every i in left..right + 1 { seen[bright][i] == brights_of(bytes, samples)[i] }
    prove is_within_limit(seen[bright], left, right, row.radius.ceil_div(subpixels))
    spec (a, b) = (color_at(bytes, samples, left), color_at(bytes, samples, right))
    prove levels_at(seen, left) == levels_of(a) and levels_at(seen, right) == levels_of(b)
    prove levels_at(seen, x) == levels_of(color_at(bytes, samples, x))
    prove every k in 0..4 { floors[k][x] <= max(seen[k][left], seen[k][right]) }
    light_over_low_floor_shines(color_at(bytes, samples, x), levels_at(floors, x), a, b)
  }

  Split { mattes, glints }
}

// Returns the matte light and the floor at each pixel that's been seen along a ring.
pub fn split_ring(pixels: [Pixel], row: Row) -> (List<Light>, List<Levels>) {
  require 0 < pixels.size <= row.width()

  var bytes = List.filled(4 * pixels.size, u8(0))
  _ = picture.pack(pixels, 4, edit bytes)
  seen = planes_of<4>(bytes)
  floors = floors_of(seen, row.width(), min(row.radius.ceil_div(subpixels), pixels.size))
  var mattes = List.filled(pixels.size, u16(0)), excesses = copy mattes
  find_excesses(seen[bright], floors, edit mattes, edit excesses)
  (mattes, List.filled_by(pixels.size, x => levels_at(floors, x)))
}

// Returns the glints in a row of the photo whose floors were found along other lines. Each pixel is
// lit as the one in `lit_as` is, though in its own color.
pub fn glints_over(bytes: [u8], lit_as: [u8], samples: Samples, levels: [Levels]) -> List<Glint> {
  require bytes.size == samples * levels.size, lit_as.size == bytes.size
  claim are_true_to(result, bytes, samples)

  count = levels.size
  seen = if samples == 3 { planes_of<3>(lit_as) } else { planes_of<4>(lit_as) }
  floors = [
    levels.map(floor => floor[0]),
    levels.map(floor => floor[1]),
    levels.map(floor => floor[2]),
    levels.map(floor => floor[bright]),
  ]
  var mattes = List.filled(count, u16(0)), excesses = List.filled(count.round_up(64), u16(0))
  find_excesses(seen[bright], floors, edit mattes, edit excesses[..count])
  glints_of(bytes, samples, seen, floors, excesses)
}

spec fn brights_of(bytes: [u8], samples: Samples) -> [Light] {
  range_list(0, bytes.size / samples).map(x => brightness_of(color_at(bytes, samples, x)))
}

// A pixel that a horizon crosses has some of the background in it, so it's lit as its neighbor is,
// though in its own color.
fn levels_on(bytes: [u8], samples: Samples, row: Row) -> Planes {
  require bytes.size == samples * row.width()
  claim every plane in result { plane.size == row.width() }
  claim every x in 0..row.width() {
    if row.coverage(x) == subpixels {
      levels_at(result, x) == levels_of(color_at(bytes, samples, x))
    }
  }

  last = row.width() - 1
  var seen = if samples == 3 { planes_of<3>(bytes) } else { planes_of<4>(bytes) }
  if row.first_coverage < subpixels {
    set_levels(edit seen, 0, levels_of(color_at(bytes, samples, 1)))
  }

  if row.last_coverage < subpixels {
    set_levels(edit seen, last, levels_of(color_at(bytes, samples, last - 1)))
  }

  seen
}

fn glints_of(
  bytes: [u8],
  samples: Samples,
  seen: Planes,
  floors: Planes,
  excesses: [Light],
) -> List<Glint> {
  proved require bytes.size == samples * seen[0].size
    and excesses.size % 64 == 0
    and seen[0].size <= excesses.size
  proved require every k in 0..4 {
    seen[k].size == seen[0].size and floors[k].size == seen[0].size
  }

  proved require every x in seen[0].size..excesses.size { excesses[x] == 0 }
  claim are_in_order(result, seen[0].size)
  claim every glint in result { is_true_to(glint.shine, color_at(bytes, samples, glint.x)) }
  claim every x in 0..seen[0].size {
    shines_enough(
      shine_at(result, x),
      levels_at(seen, x),
      levels_at(floors, x),
      excesses[x],
      color_at(bytes, samples, x),
    )
  }

  shiny_columns(excesses).map(x => {
    photographed = color_at(bytes, samples, x)
    Glint {
      x,
      shine: shine_of(levels_at(seen, x), levels_at(floors, x), excesses[x], photographed),
    }
  })
}

// The light in a pixel's red, green and blue, and then its brightness.
pub type Levels = [Light; 4]

const bright = 3

// The Levels of a row, with a list for each of the four, so that a vector holds many pixels.
type Planes = [List<Light>; 4]

inline fn levels_at(planes: Planes, x: Int) -> Levels {
  [planes[0][x], planes[1][x], planes[2][x], planes[bright][x]]
}

fn set_levels(edit planes: Planes, x: Int, levels: Levels) {
  for k in 0..4 { planes[k][x] = levels[k] }
}

inline fn color_at(bytes: [u8], samples: Samples, x: Int) -> [Light; 3] {
  seen = on_white(pixel_at(bytes, samples, x))
  [light.from_srgb(seen[0]), light.from_srgb(seen[1]), light.from_srgb(seen[2])]
}

fn levels_of(color: [Light; 3]) -> Levels { [color[0], color[1], color[2], brightness_of(color)] }

simd fn planes_of<samples>(bytes: [u8]) -> Planes {
  proved require samples == 3 or samples == 4
  claim every plane in result { plane.size == bytes.size / samples }
  claim every x in 0..bytes.size / samples {
    levels_at(result, x) == levels_of(color_at(bytes, samples, x))
  }

  count = bytes.size / samples
  var reds = List.filled(count, u16(0)), greens = copy reds, blues = copy reds
  for x in 0..count {
    color = color_at(bytes, samples, x)
    (reds[x], greens[x], blues[x]) = (color[0], color[1], color[2])
  }

  var brights = List.filled(count, u16(0))
  for x in 0..count { brights[x] = brightness_of([reds[x], greens[x], blues[x]]) }
  [reds, greens, blues, brights]
}

// The weights are red, green and blue's shares of brightness, in 256ths.
inline fn brightness_of(color: [Light; 3]) -> Light {
  // That's the sRGB standard's luminance, to within a 400th of full light.
  claim (
    10_000 * Int(result) - (2126 * Int(color[0]) + 7152 * Int(color[1]) + 722 * Int(color[2]))
  ).abs() <= 25 * light.full

  u16((54 * u32(color[0]) + 183 * u32(color[1]) + 19 * u32(color[2])) / 256)
}

// Returns the light that each pixel would have with no highlight on it. The bottle is `across`
// pixels wide, though some of them may not have been seen.
fn floors_of(seen: Planes, across: Int, half_width: Int) -> Planes {
  require seen[bright].size <= across
  proved require every plane in seen { plane.size == seen[bright].size }
  claim every plane in result { plane.size == seen[bright].size }
  claim every left in 0..seen[bright].size, right in left..seen[bright].size, x in left + 1..right {
    if is_within_limit(seen[bright], left, right, half_width) {
      every k in 0..4 { result[k][x] <= max(seen[k][left], seen[k][right]) }
    }
  }

  count = seen[bright].size
  (width, core) =
    (min(across.ceil_div(streaks_across), count), min(across.ceil_div(cores_across), count))
  var floors = [
    open(seen[0], width),
    open(seen[1], width),
    open(seen[2], width),
    open(seen[bright], width),
  ]
  if not has_contrast_for_a_band(seen[bright]) { return floors }

  (sides, cores) = (band_sides(floors[bright], half_width), open(seen[bright], core))

  // A band that the first opening leaves has three times the light of its sides, all the way
  // across.
  prove every left in 0..count, right in left..count, x in left + 1..right {
    if is_within_limit(seen[bright], left, right, half_width) and right - left > width {
      min(floors[bright][x], cores[x]) >= max(3 * Int(sides[x]), 1)
    }
  } by {
    spec least = max(3 * max(Int(seen[bright][left]), Int(seen[bright][right])), 1)
    opening_keeps_band(seen[bright], width, left, right, x, least)
    opening_keeps_band(seen[bright], core, left, right, x, least)
  }

  if not may_have_a_band(floors[bright], sides, cores) { return floors }

  peaks = band_peaks(cores, floors[bright])
  lower_planes(edit floors, half_width, peaks, sides)
  floors
}

fn lower_planes(edit floors: Planes, half_width: Int, peaks: [Light], bright_sides: [Light]) {
  proved require every plane in floors { plane.size == peaks.size }
    and bright_sides.size == peaks.size
  claim every k in 0..4 {
    is_lowered(floors[k], (old floors)[k], half_width, peaks, bright_sides)
  }

  for k in 0..4 {
    lower_under_bands(edit floors[k], band_sides(floors[k], half_width), peaks, bright_sides)
  }
}

spec fn is_lowered(
  floors: [Light],
  opened: [Light],
  half_width: Int,
  peaks: [Light],
  bright_sides: [Light],
) -> Bool {
  floors.size == opened.size == peaks.size == bright_sides.size
    and (every x, floor in floors { floor <= opened[x] })
    and every left in 0..floors.size, right in left..min(
      left + half_width + 1,
      floors.size,
    ), x in left..right {
      if peaks[x] >= max(3 * Int(bright_sides[x]), 1) {
        floors[x] <= max(opened[left], opened[right])
      }
    }
}

// This only saves time, on a bottle that's lit fairly evenly.
simd fn has_contrast_for_a_band(brights: [Light]) -> Bool {
  claim result
    or every dim in brights, lit in brights { 8 * Int(lit) <= shading_eighths * Int(dim) }

  var dimmest = u16(light.full), brightest = u16(0)
  for x, level in brights {
    invariant every i in 0..x { dimmest <= brights[i] <= brightest }

    (dimmest, brightest) = (min(dimmest, level), max(brightest, level))
  }

  8 * Int(brightest) > shading_eighths * Int(dimmest)
}

// So does this. A peak is at most the brightest core, and is only past shading where the floor is
// above the band's sides.
simd fn may_have_a_band(floors: [Light], sides: [Light], cores: [Light]) -> Bool {
  require sides.size == floors.size, cores.size == floors.size
  claim result or every x in 0..floors.size {
    floors[x] <= sides[x] or 8 * Int(cores[x]) <= shading_eighths * Int(sides[x])
  }

  var dimmest = u16(light.full), brightest = u16(0)
  for x in 0..floors.size {
    dimmest = min(dimmest, if floors[x] > sides[x] { sides[x] } else { light.full })
    brightest = max(brightest, cores[x])
  }

  8 * Int(brightest) > shading_eighths * Int(dimmest)
}

// Cuts each band that's narrower than `width` down to the higher of its two sides. One that runs to
// a horizon has no side there, and stays as it is.
fn band_sides(levels: [Light], width: Int) -> List<Light> {
  open(levels, width, beyond: light.full)
}

// Returns the brightness of the band that each pixel is in. It's spread from the band's core, so
// that soft edges count as part of the highlight. At each pixel it's held to what would still be
// shading over that pixel's floor, so it can't cross the bare bottle and reach another band.
fn band_peaks(take cores: List<Light>, floors: [Light]) -> List<Light> {
  require floors.size == cores.size
  claim result.size == floors.size and every x, peak in result { peak >= min(cores[x], floors[x]) }

  var peaks = cores, carried = 0
  for x in 0..peaks.size { carried = carry(edit peaks[x], carried, floors[x]) }
  for x in reverse 0..peaks.size { carried = carry(edit peaks[x], carried, floors[x]) }
  peaks
}

inline fn carry(edit peak: Light, carried: Int, floor: Light) -> Int {
  peak = u16(min(max(Int(peak), carried), Int(floor) * shading_eighths / 8))
  Int(peak)
}

// Moves one plane's floors toward its sides, as far as the band's brightness is past shading.
fn lower_under_bands(edit floors: [Light], sides: [Light], peaks: [Light], bright_sides: [Light]) {
  require sides.size == floors.size, peaks.size == floors.size, bright_sides.size == floors.size
  proved require every x, side in sides { side <= floors[x] }
  claim every x, floor in floors {
    floor <= (old floors)[x]
      and if peaks[x] >= max(3 * Int(bright_sides[x]), 1) { floor == sides[x] }
  }

  for x, side in sides {
    past_shading = 8 * Int(peaks[x]) - shading_eighths * Int(bright_sides[x])
    if past_shading <= 0 { continue }

    ramp = (highlight_eighths - shading_eighths) * Int(bright_sides[x])
    if past_shading >= ramp {
      floors[x] = side
    } else {
      floors[x] -= u16(Int(floors[x] - side) * past_shading / ramp)
    }
  }
}

// How far a pixel may be above this floor, and have no shine.
inline fn grain_over(floor: Levels) -> Light {
  min(max(floor[0], max(floor[1], floor[2])) / grain_ratio, floor[bright] / dimming_ratio)
}

// Divides each pixel's brightness into what's matte, and the excess that makes it shine.
simd fn find_excesses(seen: [Light], floors: Planes, edit mattes: [Light], edit excesses: [Light]) {
  require mattes.size == seen.size, excesses.size == seen.size
  proved require every plane in floors { plane.size == seen.size }
  claim every x, level in seen {
    most = Int(floors[bright][x]) + Int(grain_over(levels_at(floors, x)))
    mattes[x] <= most and excesses[x] >= level - most
  }

  (reds, greens) = (floors[0][..seen.size], floors[1][..seen.size])
  (blues, brights) = (floors[2][..seen.size], floors[bright][..seen.size])
  for x in 0..seen.size {
    floor = brights[x]
    grain = grain_over([reds[x], greens[x], blues[x], floor])
    mattes[x] = min(seen[x], floor + min(grain, light.full - floor))

    // Lemon yellow is so bright that even pure white would be within its allowance for grain.
    excesses[x] = seen[x].saturating_sub(floor + min(grain, (light.full - floor) / 2))
  }
}

simd fn shiny_columns(excesses: [Light]) -> List<u16> {
  proved require excesses.size % 64 == 0
  claim are_shiny_before(result, excesses, excesses.size)

  var columns = List<u16>()
  for number in 0..excesses.size / 64 {
    block = excesses.chunk(number, 64)
    var shiny = masks.bitmask_x64(k => block[k] > 0)
    spec var from = 0
    while shiny != 0 {
      invariant 0 <= from <= 64 and are_shiny_before(columns, excesses, 64 * number + from)
      invariant every k in 0..64 {
        has_bit(shiny, k) == (k >= from and excesses[64 * number + k] > 0)
      }

      spec from = masks.first_set_bit(shiny) + 1
      columns.push(u16(64 * number + masks.first_set_bit(shiny)))
      shiny = masks.clear_first_set_bit(shiny)
    }
  }

  columns
}

spec fn are_shiny_before(columns: [u16], excesses: [Light], end: Int) -> Bool {
  end <= excesses.size
    and (every i, x in columns {
      x < end and excesses[x] > 0 and (i == 0 or columns[i - 1] < x)
    })
    and every x in 0..end {
      if excesses[x] > 0 {
        any column in columns { column == x }
      }
    }
}

// A shine is as strong as the excess, or else as strong as the most that a channel has gained.
spec fn shines_enough(
  shine: [Light; 3],
  seen: Levels,
  floor: Levels,
  excess: Light,
  photographed: [Light; 3],
) -> Bool {
  every k in 0..3 {
    strongest(shine)
      >= min(Int(excess), min(Int(photographed[k]), seen[k] - floor[k] - grain_over(floor)))
  }
}

inline fn shine_of(
  seen: Levels,
  floor: Levels,
  excess: Light,
  photographed: [Light; 3],
) -> [Light; 3] {
  claim is_true_to(result, photographed)
    and shines_enough(result, seen, floor, excess, photographed)

  var gains = [u16(0); 3]
  for k in 0..3 {
    gains[k] = u16(max(Int(seen[k]) - Int(floor[k]) - Int(grain_over(floor)), 0))
  }

  // One channel can gain a lot while the others lose. So the shine is only as bright as the share
  // of the way to white that the pixel has gone, and fades in as a streak gets brighter.
  rise = Int(excess) * light.full / (light.full - Int(floor[bright]))
  shine = tinted_as(photographed, gains)
  brightness = Int(brightness_of(shine))
  if brightness <= rise { shine } else { scaled(shine, rise, brightness) }
}

// Returns the mix of white and the pixel's color that's most like the gains, and as strong as the
// greatest. The gains won't do as they are: a channel that's near full on the bottle has no room to
// gain, so under a white highlight they're the opposite of the bottle's color.
fn tinted_as(seen: [Light; 3], gains: [Light; 3]) -> [Light; 3] {
  claim is_true_to(result, seen) and strongest(result) == min(strongest(gains), strongest(seen))

  (dimmest, brightest) = (Int(min(seen[0], min(seen[1], seen[2]))), strongest(seen))
  high = min(strongest(gains), brightest)
  if dimmest == brightest { return [u16(high); 3] }

  // The tint is no deeper than the pixel's, and has no more white in it than the pixel has.
  fitted = high - fitted_gap(seen, gains, brightest - dimmest)
  low = min(max(fitted, high * dimmest / brightest), min(high, dimmest))
  above = [seen[0] - u16(dimmest), seen[1] - u16(dimmest), seen[2] - u16(dimmest)]
  tint = scaled(above, high - low, brightest - dimmest)
  [u16(low) + tint[0], u16(low) + tint[1], u16(low) + tint[2]]
}

fn strongest(color: [Light; 3]) -> Int {
  claim (every level in color { level <= result }) and any level in color { level == result }

  Int(max(color[0], max(color[1], color[2])))
}

// Returns how far apart the gains are for two channels that are `gap` apart in the pixel. It's a
// least-squares fit to all three, so that grain can't make it jump when two are nearly tied.
fn fitted_gap(seen: [Light; 3], gains: [Light; 3], gap: Int) -> Int {
  total = Int(seen[0]) + Int(seen[1]) + Int(seen[2])
  var covariance = 0, variance = 0
  for k in 0..3 {
    lead = 3 * Int(seen[k]) - total
    covariance += lead * Int(gains[k])
    variance += lead * Int(seen[k])
  }

  gap * covariance / variance
}

fn scaled(color: [Light; 3], part: Int, whole: Int) -> [Light; 3] {
  require 0 <= part <= whole, 0 < whole <= light.full
  claim is_true_to(result, color) and strongest(result) == strongest(color) * part / whole

  var dimmed = color
  for k in 0..3 { dimmed[k] = u16(Int(color[k]) * part / whole) }
  dimmed
}

// Averages each of a row's mattes with those that are at the same angle in the rows nearby.
simd fn smooth_mattes(rows: [Row], mattes: [List<Light>], index: Int) -> List<Light> {
  row = rows[index]
  (from, to) = (max(index - smoothing_rows, 0), min(index + smoothing_rows + 1, rows.size))
  var totals = List.filled(row.width(), u32(0))
  for near in from..to {
    // These are positions in the other row, in 65,536ths of a pixel.
    step = (rows[near].radius << 16) / row.radius
    first = (rows[near].inset() << 16) + (subpixels / 2 - row.inset()) * step
    add_stretched(mattes[near], first / subpixels, step, edit totals)
  }

  // Dividing by a constant is far quicker, and nearly every row has all of its neighbors.
  if to - from == 2 * smoothing_rows + 1 {
    totals.map(total => u16.wrap(total / (2 * smoothing_rows + 1)))
  } else {
    totals.map(total => u16(total / u32(to - from)))
  }
}

// The middle of a pixel that a horizon crosses may be off the bottle, and then takes the row's end.
inline fn add_stretched(mattes: [Light], first: Int, step: Int, edit totals: [u32]) {
  require mattes.size > 0

  // The rows' widths are usually so close that long stretches line up pixel for pixel.
  drift = step - (1 << 16)
  var x = 0
  while x < totals.size {
    position = first + x * step
    (source, within) = (position >> 16, position & 0xffff)
    if drift.abs() < 1 << 12 and 0 <= source < mattes.size {
      slack = if drift > 0 { 0xffff - within } else { within }
      lined_up = if drift == 0 { totals.size } else { slack / drift.abs() + 1 }
      count = min(lined_up, min(totals.size - x, mattes.size - source))
      add_each(mattes[source..source + count], edit totals[x..x + count])
      x += count
    } else {
      totals[x] += u32(mattes[source.clamp(0, mattes.size - 1)])
      x += 1
    }
  }
}

inline fn add_each(mattes: [Light], edit totals: [u32]) {
  require totals.size == mattes.size

  for x in 0..totals.size { totals[x] += u32(mattes[x]) }
}

fn fully_lit_brightness(rows: [[Light]]) -> Int {
  counts = parallel.fold(
    rows.size,
    min(rows.size.ceil_div(256), 4),
    List.filled(light.full + 1, u32(0)),
    (edit counts, i) => {
      for matte in rows[i] { counts[matte] += 1 }
    },
    (edit counts, take more) => {
      for matte, count in more { counts[matte] += count }
    },
  )

  var wanted = (rows.sum(row => row.size) * fully_lit_percentile).ceil_div(100)
  for brightness, count in counts {
    wanted -= count
    if wanted <= 0 { return brightness }
  }

  panic("the counts add up to all of the pixels")
}
