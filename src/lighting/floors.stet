// Finds each pixel's floor, which is the light that it would have with no highlight on it.
//
// Shading changes slowly across a bottle, while a highlight is a bright streak. So a pixel's floor
// is the highest level that some wide stretch around it stays above (a morphological opening).
// Under a broad band that's far brighter than the bottle on both sides of it, the floor is lowered
// to the level of those sides.
import ../light { Light }
import ../opening { open }
import ./planes { Planes, bright }

// A streak is a highlight if it's narrower than this fraction of the bottle.
const streaks_across = 4

// A broader band, up to half of the bottle, turns from shading into a highlight between these many
// eighths of the light beside it. They're just inside two and three times, to allow for grain.
const shading_eighths = 17
const highlight_eighths = 23

// A band's light is what it keeps up for this fraction of the bottle, so a glint on it doesn't
// count.
const cores_across = 8

// Whether README.md promises a highlight between two pixels, given each pixel's brightness. It's a
// streak that's narrower than a quarter of the row, or a band with three times the light of each
// side that's narrower than `half_width`.
pub spec fn is_within_limit(brights: [Light], left: Int, right: Int, half_width: Int) -> Bool {
  0 <= left < right < brights.size
    and (4 * (right - left - 1) < brights.size
      or right - left - 1 < half_width and every x in left + 1..right {
        brights[x] >= max(3 * max(Int(brights[left]), Int(brights[right])), 1)
      })
}

// Returns the light that each pixel would have with no highlight on it. The bottle is `across`
// pixels wide, though some of them may not have been seen.
pub fn floors_of(seen: Planes, across: Int, half_width: Int) -> Planes {
  require seen[bright].size <= across
  proved require every plane in seen { plane.size == seen[bright].size }
  claim every plane in result { plane.size == seen[bright].size }
  claim every left in 0..seen[bright].size, right in left..seen[bright].size, x in left + 1..right {
    if is_within_limit(seen[bright], left, right, half_width) {
      every k in 0..4 { result[k][x] <= max(seen[k][left], seen[k][right]) }
    }
  }

  count = seen[bright].size
  (width, core) =
    (min(across.ceil_div(streaks_across), count), min(across.ceil_div(cores_across), count))
  var floors = [
    open(seen[0], width),
    open(seen[1], width),
    open(seen[2], width),
    open(seen[bright], width),
  ]
  if not has_contrast_for_a_band(seen[bright]) { return floors }

  (sides, cores) = (band_sides(floors[bright], half_width), open(seen[bright], core))

  // A band that the first opening leaves has three times the light of its sides, all the way
  // across.
  prove every left in 0..count, right in left..count, x in left + 1..right {
    if is_within_limit(seen[bright], left, right, half_width) and right - left > width {
      min(floors[bright][x], cores[x]) >= max(3 * Int(sides[x]), 1)
    }
  } by {
    spec least = max(3 * max(Int(seen[bright][left]), Int(seen[bright][right])), 1)
    opening_keeps_band(seen[bright], width, left, right, x, least)
    opening_keeps_band(seen[bright], core, left, right, x, least)
  }

  if not may_have_a_band(floors[bright], sides, cores) { return floors }

  peaks = band_peaks(cores, floors[bright])
  lower_planes(edit floors, half_width, peaks, sides)
  floors
}

proof fn opening_keeps_band(
  levels: [Light],
  width: Int,
  left: Int,
  right: Int,
  x: Int,
  least: Int,
) {
  require 0 <= left < x < right < levels.size, 1 <= width < right - left
  require every i in left + 1..right { levels[i] >= least }
  claim open(levels, width)[x] >= least

  spec start = min(x, right - width)
  prove any i in start..start + width { open(levels, width)[x] >= levels[i] }
}

fn lower_planes(edit floors: Planes, half_width: Int, peaks: [Light], bright_sides: [Light]) {
  proved require every plane in floors { plane.size == peaks.size }
    and bright_sides.size == peaks.size
  claim every k in 0..4 {
    is_lowered(floors[k], (old floors)[k], half_width, peaks, bright_sides)
  }

  for k in 0..4 {
    lower_under_bands(edit floors[k], band_sides(floors[k], half_width), peaks, bright_sides)
  }
}

spec fn is_lowered(
  floors: [Light],
  opened: [Light],
  half_width: Int,
  peaks: [Light],
  bright_sides: [Light],
) -> Bool {
  floors.size == opened.size == peaks.size == bright_sides.size
    and (every x, floor in floors { floor <= opened[x] })
    and every left in 0..floors.size, right in left..min(
      left + half_width + 1,
      floors.size,
    ), x in left..right {
      if peaks[x] >= max(3 * Int(bright_sides[x]), 1) {
        floors[x] <= max(opened[left], opened[right])
      }
    }
}

// This only saves time, on a bottle that's lit fairly evenly.
simd fn has_contrast_for_a_band(brights: [Light]) -> Bool {
  claim result
    or every dim in brights, lit in brights { 8 * Int(lit) <= shading_eighths * Int(dim) }

  var dimmest = u16(light.full), brightest = u16(0)
  for x, level in brights {
    invariant every i in 0..x { dimmest <= brights[i] <= brightest }

    (dimmest, brightest) = (min(dimmest, level), max(brightest, level))
  }

  8 * Int(brightest) > shading_eighths * Int(dimmest)
}

// So does this. A peak is at most the brightest core, and is only past shading where the floor is
// above the band's sides.
simd fn may_have_a_band(floors: [Light], sides: [Light], cores: [Light]) -> Bool {
  require sides.size == floors.size, cores.size == floors.size
  claim result or every x in 0..floors.size {
    floors[x] <= sides[x] or 8 * Int(cores[x]) <= shading_eighths * Int(sides[x])
  }

  var dimmest = u16(light.full), brightest = u16(0)
  for x in 0..floors.size {
    dimmest = min(dimmest, if floors[x] > sides[x] { sides[x] } else { light.full })
    brightest = max(brightest, cores[x])
  }

  8 * Int(brightest) > shading_eighths * Int(dimmest)
}

// Cuts each band that's narrower than `width` down to the higher of its two sides. One that runs to
// a horizon has no side there, and stays as it is.
fn band_sides(levels: [Light], width: Int) -> List<Light> {
  open(levels, width, beyond: light.full)
}

// Returns the brightness of the band that each pixel is in. It's spread from the band's core, so
// that soft edges count as part of the highlight. At each pixel it's held to what would still be
// shading over that pixel's floor, so it can't cross the bare bottle and reach another band.
fn band_peaks(take cores: List<Light>, floors: [Light]) -> List<Light> {
  require floors.size == cores.size
  claim result.size == floors.size and every x, peak in result { peak >= min(cores[x], floors[x]) }

  var peaks = cores, carried = 0
  for x in 0..peaks.size { carried = carry(edit peaks[x], carried, floors[x]) }
  for x in reverse 0..peaks.size { carried = carry(edit peaks[x], carried, floors[x]) }
  peaks
}

inline fn carry(edit peak: Light, carried: Int, floor: Light) -> Int {
  peak = u16(min(max(Int(peak), carried), Int(floor) * shading_eighths / 8))
  Int(peak)
}

// Moves one plane's floors toward its sides, as far as the band's brightness is past shading.
fn lower_under_bands(edit floors: [Light], sides: [Light], peaks: [Light], bright_sides: [Light]) {
  require sides.size == floors.size, peaks.size == floors.size, bright_sides.size == floors.size
  proved require every x, side in sides { side <= floors[x] }
  claim every x, floor in floors {
    floor <= (old floors)[x]
      and if peaks[x] >= max(3 * Int(bright_sides[x]), 1) { floor == sides[x] }
  }

  for x, side in sides {
    past_shading = 8 * Int(peaks[x]) - shading_eighths * Int(bright_sides[x])
    if past_shading <= 0 { continue }

    ramp = (highlight_eighths - shading_eighths) * Int(bright_sides[x])
    if past_shading >= ramp {
      floors[x] = side
    } else {
      floors[x] -= u16(Int(floors[x] - side) * past_shading / ramp)
    }
  }
}
