// Gives a highlight its strength and its tint at one pixel.
import ../light { Light }
import ../lighting { is_true_to }
import ./planes { Levels, bright, brightness_of, strongest }

// A pixel may be above its floor by this fraction of the floor's strongest channel, and still only
// be grain or shading.
const grain_ratio = 10

// That much of a highlight passes for shading too, and dims the rest of the label. So it's never
// more than this fraction of the floor's brightness, which in a deep blue is far below its blue.
const dimming_ratio = 4

// How far a pixel may be above this floor, and have no shine.
pub inline fn grain_over(floor: Levels) -> Light {
  min(max(floor[0], max(floor[1], floor[2])) / grain_ratio, floor[bright] / dimming_ratio)
}

// A shine is as strong as the excess, or else as strong as the most that a channel has gained.
pub spec fn shines_enough(
  shine: [Light; 3],
  seen: Levels,
  floor: Levels,
  excess: Light,
  photographed: [Light; 3],
) -> Bool {
  every k in 0..3 {
    strongest(shine)
      >= min(Int(excess), min(Int(photographed[k]), seen[k] - floor[k] - grain_over(floor)))
  }
}

pub inline fn shine_of(
  seen: Levels,
  floor: Levels,
  excess: Light,
  photographed: [Light; 3],
) -> [Light; 3] {
  claim is_true_to(result, photographed)
    and shines_enough(result, seen, floor, excess, photographed)

  var gains = [u16(0); 3]
  for k in 0..3 {
    gains[k] = u16(max(Int(seen[k]) - Int(floor[k]) - Int(grain_over(floor)), 0))
  }

  // One channel can gain a lot while the others lose. So the shine is only as bright as the share
  // of the way to white that the pixel has gone, and fades in as a streak gets brighter.
  rise = Int(excess) * light.full / (light.full - Int(floor[bright]))
  shine = tinted_as(photographed, gains)
  brightness = Int(brightness_of(shine))
  if brightness <= rise { shine } else { scaled(shine, rise, brightness) }
}

// Returns the mix of white and the pixel's color that's most like the gains, and as strong as the
// greatest. The gains won't do as they are: a channel that's near full on the bottle has no room to
// gain, so under a white highlight they're the opposite of the bottle's color.
fn tinted_as(seen: [Light; 3], gains: [Light; 3]) -> [Light; 3] {
  claim is_true_to(result, seen) and strongest(result) == min(strongest(gains), strongest(seen))

  (dimmest, brightest) = (Int(min(seen[0], min(seen[1], seen[2]))), strongest(seen))
  high = min(strongest(gains), brightest)
  if dimmest == brightest { return [u16(high); 3] }

  // The tint is no deeper than the pixel's, and has no more white in it than the pixel has.
  fitted = high - fitted_gap(seen, gains, brightest - dimmest)
  low = min(max(fitted, high * dimmest / brightest), min(high, dimmest))
  above = [seen[0] - u16(dimmest), seen[1] - u16(dimmest), seen[2] - u16(dimmest)]
  tint = scaled(above, high - low, brightest - dimmest)
  [u16(low) + tint[0], u16(low) + tint[1], u16(low) + tint[2]]
}

// Returns how far apart the gains are for two channels that are `gap` apart in the pixel. It's a
// least-squares fit to all three, so that grain can't make it jump when two are nearly tied.
fn fitted_gap(seen: [Light; 3], gains: [Light; 3], gap: Int) -> Int {
  total = Int(seen[0]) + Int(seen[1]) + Int(seen[2])
  var covariance = 0, variance = 0
  for k in 0..3 {
    lead = 3 * Int(seen[k]) - total
    covariance += lead * Int(gains[k])
    variance += lead * Int(seen[k])
  }

  gap * covariance / variance
}

fn scaled(color: [Light; 3], part: Int, whole: Int) -> [Light; 3] {
  require 0 <= part <= whole, 0 < whole <= light.full
  claim is_true_to(result, color) and strongest(result) == strongest(color) * part / whole

  var dimmed = color
  for k in 0..3 { dimmed[k] = u16(Int(color[k]) * part / whole) }
  dimmed
}
