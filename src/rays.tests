// Finds what a tilted camera sees of a jar, by following single rays to it. It follows README.md,
// and shares nothing with the program.
import math { tau }
import random
import ./bottle { Bottle }
import ./picture { Pixel }
import ./png/pictures { Picture }

// Any jar's label fits in a square photo of this size.
pub const photo_side = 120

pub fn photo_of(color: fn(Int, Int) -> Pixel) -> Picture {
  pixels = List.filled_by(photo_side * photo_side, i => color(i % photo_side, i / photo_side))
  Picture { width: photo_side, height: photo_side, pixels }
}

// The first ring is the label's top, and the last is its bottom.
pub data Jar { axis: F64, tilt: F64, rings: List<Ring> }
pub data Ring { height: F64, radius: F64 }

// A point on the side. Its angle is in radians from the middle.
pub data Point { height: F64, angle: F64 }

// It may be straight or tapered, or have bulges, waists and ledges that hide one another.
pub fn any_jar(edit rng: random.Rng) -> Jar {
  var rings = [Ring { height: 30.0, radius: 15.0 + F64(rng.below(20 * 16)) / 16.0 }].list()
  (bottom, bends) = (F64(50 + rng.below(40)), rng.below(2) * rng.below(5))
  for i in 0..=bends {
    last = rings[i]
    step = F64(1 + rng.below(1 << (5 + rng.below(2)))) / 16.0 + F64(rng.below(2) * rng.below(12))
    height = if i == bends { bottom } else { min(last.height + step, bottom) }
    change = F64((rng.below(641) - 320) / (1 << rng.below(3)) * min(rng.below(4), 1)) / 16.0
    rings.push(Ring { height, radius: (last.radius + change).clamp(8.0, 40.0) })
    if height == bottom { break }
  }

  degrees = [45.0, 30.0, 0.01, F64(1 + rng.below(450)) / 10.0][min(rng.below(8), 3)]
  tilt = if rng.below(2) == 0 { degrees } else { -degrees }
  Jar { axis: 58.0 + F64(rng.below(64)) / 16.0, tilt, rings }
}

pub fn narrowed(jar: Jar, by: F64) -> Jar {
  Jar { ..jar, rings: jar.rings.map(ring => Ring { ..ring, radius: ring.radius - by }) }
}

pub fn Jar.top(self) -> F64 { @rings[0].height }
pub fn Jar.bottom(self) -> F64 { @rings[@rings.size - 1].height }
pub fn Jar.sine(self) -> F64 { @tilt.to_radians().sin() }

// The label may leave some rows of the jar bare, above it and below it.
pub fn Jar.measured(self, above: Int = 0, below: Int = 0) -> Bottle {
  label = "label {@top() + F64(above)} {@bottom() - F64(below)}"
  radii = @rings.map(ring => "radius {ring.height} {ring.radius}\n").join("")
  bottle.parse("axis {@axis}\n{label}\ntilt {@tilt}\n{radii}") catch e { panic("{e}") }
}

fn Jar.ring_above(self, height: F64) -> Int {
  @rings[..@rings.size - 1].find_last_where(ring => ring.height <= height) else 0
}

pub fn Jar.flare(self, height: F64) -> F64 {
  (upper, lower) = (@rings[@ring_above(height)], @rings[@ring_above(height) + 1])
  (lower.radius - upper.radius) / (lower.height - upper.height)
}

pub fn Jar.radius(self, height: F64) -> F64 {
  upper = @rings[@ring_above(height)]
  upper.radius + @flare(height) * (height - upper.height)
}

pub fn Jar.widest(self) -> F64 { @rings.map(ring => ring.radius).max() else 0.0 }

// The true length of the side, from the label's top down to a ring.
pub fn Jar.depth(self, height: F64) -> F64 {
  var depth = 0.0
  for ring in @rings {
    if ring.height >= height { break }
    end = min(height, @rings[@ring_above(ring.height) + 1].height)
    depth += ((end - ring.height) / @tilt.to_radians().cos()).hypot(@radius(end) - ring.radius)
  }

  depth
}

// The height of the ring that's this share of the way down the label.
pub fn Jar.height_at(self, share: F64) -> F64 {
  depth = share * @depth(@bottom())
  i = @rings[..@rings.size - 1].find_last_where(ring => @depth(ring.height) <= depth) else 0
  (upper, lower) = (@rings[i].height, @rings[i + 1].height)
  upper + (lower - upper) * (depth - @depth(upper)) / (@depth(lower) - @depth(upper))
}

pub fn Jar.girth(self, artwork_height: Int) -> Int {
  (tau * @widest() * F64(artwork_height) / @depth(@bottom())).ceil().to_int_clamped(1, 1 << 35)
}

// Returns where a point is in the photo.
pub fn Jar.place(self, point: Point) -> (F64, F64) {
  radius = @radius(point.height)
  (@axis + radius * point.angle.sin(), point.height + radius * @sine() * point.angle.cos())
}

// Returns the nearest point on the ray through a place in the photo, if that's on the front half of
// the side. Along the ray, `near` is how far a point is in front of the axis.
pub fn Jar.hit(self, x: F64, y: F64) -> Point? {
  (across, sine) = (x - @axis, @sine())
  var nearest = 0.0, found: Point? = none
  for i in 1..@rings.size {
    (upper, lower) = (@rings[i - 1], @rings[i])
    flare = (lower.radius - upper.radius) / (lower.height - upper.height)

    // It solves near² + across² = (radius - lean * near)².
    (radius, lean) = (upper.radius + flare * (y - upper.height), flare * sine)
    (a, b, c) = (1.0 - lean * lean, radius * lean, across * across - radius * radius)
    if b * b < a * c { continue }
    q = -b - (b * b - a * c).sqrt().copysign(b)
    for near in [q / a, c / q] {
      height = y - sine * near
      if near > nearest and upper.height <= height <= lower.height {
        (nearest, found) = (near, Point { height, angle: across.atan2(near) })
      }
    }
  }

  // The ray may come in through either end.
  for end in [@rings[0], @rings[@rings.size - 1]] {
    near = (y - end.height) / sine
    if near > nearest and near.hypot(across) < end.radius { return none }
  }

  found
}

pub fn Jar.shows(self, point: Point) -> Bool {
  (x, y) = @place(point)
  @hit(x, y) is some(seen)
    and (seen.height - point.height).abs() < 1e-7
    and (seen.angle - point.angle).abs() < 1e-5
}

// Follows a grid of rays through a pixel, with this many on a side, and returns what they hit.
pub fn Jar.hits_in(self, x: Int, y: Int, count: Int) -> List<Point> {
  var points = List<Point>()
  for i in 0..count * count {
    // Each ray has its own column and row, so that a straight edge isn't measured coarsely.
    across = (F64(i % count * count + i / count) + 0.5) / F64(count * count)
    if @hit(F64(x) + across, F64(y) + (F64(i) + 0.5) / F64(count * count)) is some(point) {
      points.push(point)
    }
  }

  points
}

// Returns how far the whole jar reaches to each side of its axis, at a height in the photo. It
// tries many rings, each of which is seen as an oval.
pub fn Jar.half_width(self, y: F64) -> F64 {
  var most = if @top() <= y <= @bottom() { @radius(y) } else { 0.0 }
  for i in 1..@rings.size {
    for step in 0..=100 {
      (upper, lower, share) = (@rings[i - 1], @rings[i], F64(step) / 100.0)
      radius = upper.radius + share * (lower.radius - upper.radius)
      near = (y - upper.height - share * (lower.height - upper.height)) / @sine()
      if near.abs() < radius { most = max(most, (radius * radius - near * near).sqrt()) }
    }
  }

  most
}
