// The table of angles for one row of the bottle.
//
// The bottle is upright and far from the camera, so a point that's x to the right of its axis is
// asin(x / radius) around from the middle of its front.
import masks
import math { tau }
import cpu/simd512
import ./bottle { Radius, subpixels }

// Angles are in these parts of a turn, of which even the widest bottle has 20 in each pixel.
pub const full_turn = 1 << 22

// How far around the bottle a point is from its left horizon. The back has no Angle.
pub type Angle = u32 where it <= full_turn / 2

const sector = 1 << 16
const sectors = full_turn / 2 / sector

// The angle at each pixel's left edge, and then at the last one's right. They only rise, so it's
// enough to keep each one's place in its sector, and where each sector ends.
pub type Angles {
  pub readonly count: Int where 3 <= it <= 1 << 16,
  offsets: List<u16>,
  ends: [u16; sectors],
  pub readonly all: ProofOnly<List<Int>>,
} where offsets.size == count
  claim @all.size == @count and every edge, angle in @all {
    0 <= angle <= full_turn / 2
      and @offsets[edge] == angle % sector
      and every k in 0..sectors { (edge < @ends[k]) == (angle < (k + 1) * sector) }
  }
  claim every j in 0..@count, i in 0..j { @all[i] <= @all[j] }
  claim every end in @ends { end <= @count }

// The first edge is `first` subpixels to the right of the axis, and the last is at or beyond the
// right horizon.
pub fn Angles.new(first: Int, count: Int, radius: Radius) -> Angles {
  claim result.count == count

  var angles = estimates(first, count, radius)
  var at = 0
  while angles[at..].find(unsure) is some(ahead) {
    at += ahead
    angles[at] = angle_at(first + at * subpixels, radius)
  }

  packed(angles)
}

// That the angles rise rests on `asin`, which a proof can't follow. So it's checked here.
fn packed(angles: [u32]) -> Angles {
  require rise_to_the_horizon(angles)
  claim result.all == angles.map(angle => Int(angle))

  prove every j in 0..angles.size {
    every i in 0..j { angles[i] <= angles[j] }
  }

  var ends = [u16(0); sectors]
  for k in 0..sectors {
    invariant every j in 0..k {
      ends[j] <= angles.size
        and every edge, angle in angles { (edge < ends[j]) == (angle < (j + 1) * sector) }
    }

    ends[k] = u16(angles.partition_point(angle => angle < (k + 1) * sector))
  }

  offsets = angles.map(angle => u16.wrap(angle))
  Angles { count: angles.size, offsets, ends, all: proof_only(angles.map(angle => Int(angle))) }
}

simd fn rise_to_the_horizon(angles: [u32]) -> Bool {
  claim if result {
    angles.last() == full_turn / 2 and every i in 1..angles.size { angles[i - 1] <= angles[i] }
  }

  var falls = u32(0)
  for i in 1..angles.size {
    falls |= if angles[i - 1] <= angles[i] { 0 } else { 1 }
  }

  falls == 0 and angles.last() == full_turn / 2
}

pub inline fn Angles.at(self, edge: Int) -> Int {
  claim 0 <= edge < @count and result == @all[edge]

  narrow = u16(edge)
  masks.bitmask_x32(k => @ends[k] <= narrow).count_ones() * sector + @offsets[edge]
}

// Returns how many of the edges are less far around than this.
pub inline fn Angles.count_below(self, angle: Int) -> Int {
  claim 0 <= result <= @count and every edge, other in @all { (edge < result) == (other < angle) }

  if angle <= 0 { return 0 }
  if angle > full_turn / 2 { return @count }
  if angle == full_turn / 2 { return @ends[sectors - 1] }

  // The angles rise almost evenly within a sector, so the guess is at most a few edges out.
  (number, offset) = (angle / sector, angle % sector)
  (from, to) = (if number == 0 { 0 } else { Int(@ends[number - 1]) }, Int(@ends[number]))
  var edge = from + (to - from) * offset / sector
  prove from <= to
  while edge > from and @offsets[edge - 1] >= offset {
    invariant from <= edge <= to

    edge -= 1
  }

  while edge < to and @offsets[edge] < offset {
    invariant from <= edge <= to and (edge == 0 or @all[edge - 1] < angle)

    edge += 1
  }

  prove edge == @count or @all[edge] >= angle
  edge
}

// The outer edge of the first or last pixel may be beyond the horizon, and then gets its angle.
fn angle_at(x: Int, radius: Radius) -> Angle {
  if x <= -radius { return 0 }
  if x >= radius { return full_turn / 2 }
  turns = (F64(x) / F64(radius)).asin() / tau
  u32(full_turn / 4 + ((turns * F64(full_turn)).round().to_int() else panic("the sine is below 1")))
}

// Stands for an angle that's too near a half to round, or is at a horizon.
const unsure = u32.max_value()

// For a sine of up to a half, this many terms of the series are within 1/20,000 of an Angle's unit.
const terms = 13
const doubt = 0.001
const series: [F64; terms] = arcsine_series()

fn arcsine_series() -> [F64; terms] {
  var factors = [0.0; terms], product = 1.0
  for n in 0..terms {
    factors[n] = product / F64(2 * n + 1) * F64(full_turn) / tau
    product *= F64(2 * n + 1) / F64(2 * n + 2)
  }

  factors
}

// Returns what `angle_at` would for each edge, or `unsure`. Unlike `asin`, this runs in vectors.
simd fn estimates(first: Int, count: Int, radius: Radius) -> List<u32> {
  require -(1 << 25) < first < 0, 0 <= count <= 1 << 16

  simd512.enable()
  var angles = List.filled(count, unsure)
  (start, per_subpixel) = (F64(first), 1.0 / F64(radius))
  for i in 0..angles.size {
    x = start + F64(i32(i)) * F64(subpixels)
    inside = F64(radius) - x.abs()

    // Past 30 degrees it works back from the horizon: asin(s) = 90° - 2 asin(√((1 - s) / 2)).
    is_steep = inside < x.abs()
    sine = if is_steep {
      (inside.abs() * per_subpixel * 0.5).sqrt()
    } else {
      x.abs() * per_subpixel
    }

    apart = from_middle(sine, is_steep)
    angle = F64(full_turn / 4) + (if x < 0.0 { -apart } else { apart })
    nearest = (angle + 0.5).floor()
    is_sure = (inside > 0.0) & ((angle - nearest).abs() < 0.5 - doubt)
    angles[i] = if is_sure { u32(nearest.to_int_clamped(0, full_turn / 2)) } else { unsure }
  }

  angles
}

// Returns the angle of a point that's this share of its ring's radius to the right of the axis. It
// may be rounded either way if it's very near a half.
pub inline fn of_sine(sine: F64) -> Angle {
  is_steep = sine.abs() > 0.5
  apart = from_middle(
    if is_steep { ((1.0 - sine.abs()).abs() * 0.5).sqrt() } else { sine.abs() },
    is_steep,
  )
  u32((F64(full_turn / 4) + 0.5 + apart.copysign(sine)).to_int_clamped(0, full_turn / 2))
}

inline fn from_middle(sine: F64, is_steep: Bool) -> F64 {
  var sum = 0.0
  for n in reverse 0..terms { sum = sum.mul_add(sine * sine, series[n]) }
  if is_steep { F64(full_turn / 4) - 2.0 * sum * sine } else { sum * sine }
}
