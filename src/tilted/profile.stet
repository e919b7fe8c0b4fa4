// The bottle's side between the label's top and bottom rings, as a tilted camera sees it.
//
// Lengths are in the photo's pixels. A point's facing is the cosine of its angle from the middle.
//
// A camera that looks up sees the mirror image of what one that looks down does. So here the camera
// always looks down, and heights are negated if it really looks up. Only the methods at the end of
// this file turn them back.
import math { tau }
import ../bottle { Bottle, in_pixels }
import ../fit { above_photo, below_photo, outside_photo }
import ../lines { Mistake }
import ../picture { Side }

// A straight stretch of the side, and so a slice of a cone.
pub data Segment {
  top: F64,
  bottom: F64,
  radius: F64,              // At its top.
  flare: F64,               // How much the radius grows for each pixel of height.
  slant: F64,               // Its true length for each pixel of height.
  depth: F64,               // The side's true length above it.
  shadows: List<F64> = [],  // What `shadow_at` gives at its top, and each whole pixel below that.
}

pub fn Segment.radius_at(self, height: F64) -> F64 { @radius + @flare * (height - @top) }
pub fn Segment.depth_at(self, height: F64) -> F64 { @depth + @slant * (height - @top) }

// The segment mustn't be straight.
pub fn Segment.height_with(self, radius: F64) -> F64 { @top + (radius - @radius) / @flare }

// No more of the ring is hidden than this.
pub fn Segment.most_shadow(self, height: F64) -> F64 { @shadows[whole(height - @top)] }

// Past either of its ends, it gives that end.
pub fn Segment.height_at(self, depth: F64) -> F64 {
  (@top + (depth - @depth) / @slant).clamp(@top, @bottom)
}

pub type Profile {
  pub readonly axis: F64,
  pub readonly dip: F64,
  is_mirrored: Bool,
  pub readonly segments: List<Segment>,  // From the top down.
  pub readonly widest: F64,
  pub readonly length: F64,  // The label's true length down the side.
  pub readonly top: F64,
  pub readonly bottom: F64,
  pub readonly lowest: F64,  // As far down the photo as any ring dips.
  // The whole bottle's columns, in each row of the photo.
}

// Lengths that are this close only differ by rounding.
pub const hair = 1e-9

// Rounds down.
pub inline fn whole(length: F64) -> Int {
  length.floor().to_int() else panic("a length is bounded")
}

// Refuses a label if the front half of any of its rings leaves the photo. It needs no Profile,
// whose shadows may take long to work out.
pub fn check_fit(bottle: Bottle, photo_width: Side, photo_height: Side) fails Mistake {
  (bends, axis) = (bends_of(bottle), in_pixels(bottle.axis))
  lowest = lowest_of(bends, bottle.dip())
  if bottle.bottom > photo_height or lowest > F64(photo_height) + hair {
    fail below_photo(photo_height)
  }

  if bottle.tilt < 0.0 and lowest > hair { fail above_photo() }
  if widest_of(bends) > min(axis, F64(photo_width) - axis) + hair {
    fail outside_photo(photo_width)
  }
}

// Returns the height and the radius at each end of each segment, from the profile's top down.
fn bends_of(bottle: Bottle) -> List<(F64, F64)> {
  bends = bottle.bends_under_label()
  if bottle.tilt < 0.0 {
    bends.reversed().map(((height, radius)) => (-height, radius))
  } else {
    bends
  }
}

fn widest_of(bends: [(F64, F64)]) -> F64 {
  bends.map(((_, radius)) => radius).max() else panic("a label has two rings")
}

fn lowest_of(bends: [(F64, F64)], dip: F64) -> F64 {
  bends.map(((height, radius)) => height + dip * radius).max() else panic("a label has two rings")
}

pub fn Profile.new(bottle: Bottle) -> Profile {
  (bends, tilt) = (bends_of(bottle), bottle.tilt.abs().to_radians())
  var segments = List<Segment>(), depth = 0.0
  for i in 1..bends.size {
    ((top, radius), (bottom, next_radius)) = (bends[i - 1], bends[i])
    flare = (next_radius - radius) / (bottom - top)
    segments.push(Segment {
      top,
      bottom,
      radius,
      flare,
      slant: flare.hypot(1.0 / tilt.cos()),
      depth,
    })

    depth = segments[i - 1].depth_at(bottom)
  }

  var profile = Profile {
    axis: in_pixels(bottle.axis),
    dip: bottle.dip(),
    is_mirrored: bottle.tilt < 0.0,
    segments,
    widest: widest_of(bends),
    length: depth,
    top: bends[0].0,
    bottom: bends[bends.size - 1].0,
    lowest: lowest_of(bends, bottle.dip()),
  }

  for i in 0..profile.segments.size {
    (top, bottom) = (profile.segments[i].top, profile.segments[i].bottom)
    count = whole(bottom - top) + 1
    profile.segments[i].shadows = List.filled_by(count, y => profile.shadow_at(i, top + F64(y)))
  }

  profile
}

// Returns how many columns would go once around the bottle, in artwork with this many rows.
pub fn Profile.girth(self, artwork_height: Side) -> Int {
  columns = tau * @widest * F64(artwork_height) / @length
  columns.ceil().to_int() else panic("all three numbers are positive and bounded")
}

// Returns the facing up to which a ring of this segment is hidden. It's 0 if the ring's whole front
// half is in sight, and 1 or more if none is.
//
// Whatever hides a point also hides those that are further round, so one number is enough. It never
// rises down a segment, since a straight line down a side that faces the camera can only come out
// from under the rings above.
pub fn Profile.shadow_at(self, index: Int, height: F64) -> F64 {
  radius = @segments[index].radius_at(height)
  var shadow = max(@turns_away_at(@segments[index]), 0.0)
  for above in reverse @segments[..index] {
    nearest = height - above.bottom
    if shadow >= 1.0 or @shadow_of(@widest, nearest, radius) < 0.0 { break }
    if nearest < hair { shadow = max(shadow, @turns_away_at(above)) }
    shadow = max(shadow, @shadow_of(above.radius, height - above.top, radius))

    // A ring in the middle of a segment may hide more than those at its ends.
    (extended, lean) = (above.radius_at(height), @turns_away_at(above))
    if extended.abs() < radius and lean.abs() < 1.0 {
      rise = @dip * ((radius * radius - extended * extended) / (1.0 - lean * lean)).sqrt()
      if nearest < rise < height - above.top {
        shadow = max(shadow, @shadow_of(above.radius_at(height - rise), rise, radius))
      }
    }
  }

  shadow
}

// Returns how far to each side of the axis a ring of this segment is in sight.
pub fn Profile.half_in_sight(self, index: Int, height: F64) -> F64 {
  shadow = @shadow_at(index, height)
  @segments[index].radius_at(height) * max(1.0 - shadow * shadow, 0.0).sqrt()
}

// A side that narrows downward faces away from the camera before it's a quarter turn round.
fn Profile.turns_away_at(self, segment: Segment) -> F64 { -segment.flare * @dip }

// Returns the facing up to which a ring is behind another that's `rise` above it.
fn Profile.shadow_of(self, upper_radius: F64, rise: F64, radius: F64) -> F64 {
  if rise < hair { return 0.0 }
  overhang = @dip * @dip * (upper_radius * upper_radius - radius * radius)
  (overhang - rise * rise) / (2.0 * rise * @dip * radius)
}

// Returns the heights in the photo between which a segment faces the camera, this far to one side
// of the axis. They're equal if it's there but faces away, and then it still hides what's behind
// it.
pub inline fn Profile.extent(self, segment: Segment, distance: F64) -> (F64, F64)? {
  if segment.radius < distance {
    if segment.radius_at(segment.bottom) < distance { return none }
    return (segment.height_with(distance), @seen_at(segment, segment.bottom, distance))
  }

  from = @seen_at(segment, segment.top, distance)
  (lean, last_radius) = (max(@turns_away_at(segment), 0.0), segment.radius_at(segment.bottom))
  squared = 1.0 - lean * lean
  if distance * distance >= squared * segment.radius * segment.radius and lean > 0.0 {
    return (from, from)
  }

  if distance * distance <= squared * last_radius * last_radius {
    return (from, @seen_at(segment, segment.bottom, distance))
  }

  (from, @seen_at(segment, segment.height_with(distance / squared.sqrt()), distance))
}

// Returns the height in the photo at which a ring is this far to one side of the axis.
pub inline fn Profile.seen_at(self, segment: Segment, height: F64, distance: F64) -> F64 {
  radius = segment.radius_at(height)
  height + @dip * max(radius * radius - distance * distance, 0.0).sqrt()
}

// Returns how far in front of the axis a segment is, at a place in the photo that's in its extent.
pub inline fn Profile.nearness(self, segment: Segment, distance: F64, y: F64) -> F64 {
  (radius, lean) = (segment.radius_at(y), @turns_away_at(segment))
  root = max(radius * radius - (1.0 - lean * lean) * distance * distance, 0.0).sqrt()

  // These solve the same quadratic, and each avoids a difference that may cancel.
  if lean >= 0.0 { return (root + lean * radius) / (1.0 - lean * lean) }
  max(radius * radius - distance * distance, 0.0) / (root - lean * radius)
}

// Returns the height of the ring that's seen there.
pub inline fn Profile.ring_at(self, segment: Segment, distance: F64, y: F64) -> F64 {
  (y - @dip * @nearness(segment, distance, y)).clamp(segment.top, segment.bottom)
}

// Passes `see` each segment that's in sight on an upright line in the photo, with the heights
// between which it is. The segments before `first` have to end above the line.
pub inline fn Profile.each_sight(
  self,
  distance: F64,
  top: F64,
  bottom: F64,
  first: Int,
  see: fn(Int, F64, F64),
) {
  // Of the segments that overlap in the photo, the highest is the nearest.
  var reached = top
  for index in first..@segments.size {
    if reached >= bottom or @segments[index].top >= bottom { break }

    (from, to) = @extent(@segments[index], distance) else continue
    (start, end) = (max(from, reached), min(to, bottom))
    if start < end { see(index, start, end) }
    reached = max(reached, to)
  }
}

// Turns a row of the photo into one of the profile's, and back.
pub fn Profile.mirrored_row(self, y: Int) -> Int {
  if @is_mirrored { -1 - y } else { y }
}

// Returns the first of the profile's rows that the label reaches, and the one after the last.
pub fn Profile.rows(self) -> (Int, Int) { (whole(@top), -whole(hair - @lowest)) }

// Returns the first of the photo's rows that it reaches.
pub fn Profile.first_photo_row(self) -> Int {
  (from, to) = @rows()
  if @is_mirrored { -to } else { from }
}

// Turns a share of the way down the label into one of the way down the profile, and back.
pub inline fn Profile.mirrored_share(self, share: F64) -> F64 {
  if @is_mirrored { 1.0 - share } else { share }
}

// Returns the depths between which the artwork's rows from `top` to `bottom` lie.
pub fn Profile.depths_of(self, top: Int, bottom: Int, artwork_height: Side) -> (F64, F64) {
  (from, to) = if @is_mirrored {
    (artwork_height - bottom, artwork_height - top)
  } else {
    (top, bottom)
  }

  row = @length / F64(artwork_height)
  (F64(from) * row, F64(to) * row)
}

// Returns whichever end of a stretch of the profile is nearer to the label's top.
pub fn Profile.upper_end(self, top: F64, bottom: F64) -> F64 {
  if @is_mirrored { bottom } else { top }
}

// Reorders items that go down the profile, so that they go down the label.
pub fn Profile.put_in_label_order<T>(self, edit items: [T]) {
  if @is_mirrored { items.reverse() }
}
