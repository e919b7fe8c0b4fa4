// The integer tables that say which pieces of the bottle's side a tilted camera sees in each pixel.
// They depend only on the bottle, so a whole batch shares them.
//
// A ring slopes across a pixel, so the pixel is cut into upright slices in which it's nearly level.
// What's in sight in a slice is then a rectangle of the label, for each segment of the side.
import math { tau }
import parallel
import ../angles { Angle, full_turn }
import ../bottle { Bottle, subpixels }
import ../lines { Mistake }
import ../picture { Edge, Side }
import ../span { Span }
import ./outline
import ./profile { Profile, Segment, check_fit, hair, whole }

// How far down the label a point is, in these parts of its length.
pub const full_depth = 1 << 30
pub type Depth = u32 where it <= full_depth

// A rectangle of the label that's all in sight.
pub data Tile { left: Angle, right: Angle, top: Depth, bottom: Depth }
  where left < right, top < bottom

pub fn Tile.overlaps(self, other: Tile) -> Bool {
  @left < other.right and other.left < @right and @top < other.bottom and other.top < @bottom
}

// How much of a pixel the label's rings cover, in subpixels.
pub type Share = u16 where it <= subpixels

pub const block_width = 16

// One row of the photo, as far to each side as the label may reach.
pub data TiledRow {
  left: Edge,
  shares: List<Share>,
  starts: List<u32>,  // Where each pixel's tiles start, and then where the last one's end.
  tiles: List<Tile>,
  bounds: List<Tile?>,  // The rectangle around all of the tiles in each block of pixels.
} where shares.size > 0, starts.size == shares.size + 1

pub fn TiledRow.width(self) -> Int { @shares.size }
pub fn TiledRow.right(self) -> Int { @left + @width() }
pub fn TiledRow.columns(self) -> Span { Span { from: @left, to: @right() } }

// The tiles of some neighboring pixels. A pixel that the tables give a share has at least one.
pub inline fn TiledRow.tiles_in(self, from: Int, to: Int) -> [Tile] {
  @tiles[@starts[from]..@starts[to]]
}

// Whether any of a rectangle is in the pixels from `from` to `to`.
pub fn TiledRow.shows_any_of(self, box: Tile, from: Int, to: Int) -> Bool {
  var x = from
  while x < to {
    end = min((x + 1).round_up(block_width), to)
    if @bounds[x / block_width] is some(bound)
        and bound.overlaps(box)
        and @tiles_in(x, end).any(tile => tile.overlaps(box)) {
      return true
    }

    x = end
  }

  false
}

pub data Tiling {
  profile: Profile,
  top: Edge,
  rows: List<TiledRow>,
  outline: List<Span>,  // The whole bottle's columns, in each row of the photo.
}

pub fn Tiling.new(bottle: Bottle, photo_width: Side, photo_height: Side) -> Tiling fails Mistake {
  check_fit(bottle, photo_width, photo_height)
  profile = Profile(bottle)
  ((from, to), top) = (profile.rows(), profile.first_photo_row())
  rows = parallel.filled_by(to - from, i => tile_row(profile, F64(profile.mirrored_row(top + i))))
  Tiling { profile, top, rows, outline: outline.spans(bottle, photo_width, photo_height) }
}

// The label covers none of a pixel that's outside the tables.
pub inline fn Tiling.share_at(self, x: Int, y: Int) -> Share {
  row = @rows.get(y - @top) else return 0
  row.shares.get(x - row.left) else 0
}

// Returns the column and the row of the photo that the middle of a rectangle is in.
pub fn Tiling.middle_of(self, box: Tile) -> (Int, Int) {
  depth = @profile.length * @profile.mirrored_share(F64(box.top + box.bottom) / F64(2 * full_depth))
  segment = @profile.segments[@profile.segments.partition_point(above => above.depth <= depth) - 1]
  height = segment.height_at(depth)
  across = -segment.radius_at(height) * (tau * F64(box.left + box.right) / F64(2 * full_turn)).cos()
  down = @profile.seen_at(segment, height, across)
  (whole(@profile.axis + across), @profile.mirrored_row(whole(down)))
}

// A pixel that the label's edge may cross has this many slices.
const finest = 64

// Any other has enough that a ring rises by at most this much in each, up to a limit.
const most_rise = 0.5
const most_slices = 16

// A tile is cut into as many as this, until its sides are at most so far from upright in the photo.
const most_lean = 0.5
const most_cuts = 8

fn slices_for(slope: F64) -> Int { 1 + (slope / most_rise).to_int_clamped(0, most_slices - 1) }

fn cuts_for(segment: Segment, height: F64) -> Int {
  1 + (segment.flare.abs() * height / most_lean).to_int_clamped(0, most_cuts - 1)
}

// `y` is the row's top edge.
fn tile_row(profile: Profile, y: F64, takes_shortcuts: Bool = true) -> TiledRow {
  firsts = first_segments(profile, y)
  reach = min(F64(firsts.size), profile.widest - hair)
  (left, right) = (whole(profile.axis - reach), -whole(-profile.axis - reach))
  var shares = List<Share>(), starts: List<u32> = [0], tiles = List<Tile>(), bounds = List<Tile?>()
  tiles.reserve(4 * (right - left))
  for column in left..right by block_width {
    (x, count, start) = (F64(column) - profile.axis, min(block_width, right - column), tiles.size)
    if takes_shortcuts
        and count == block_width
        and even_block(profile, x, y, firsts) is some(even) {
      add_even_block(profile, even, x, y, edit tiles)
      shares.grow_by(count, subpixels)
      for k in 1..=count { starts.push(u32(start + k * even.slices * even.cuts)) }
    } else {
      var left_slope = slope_at(profile, x, y, firsts)
      for k in 0..count {
        right_slope = slope_at(profile, x + F64(k + 1), y, firsts)
        slope = if left_slope is some(one) and right_slope is some(other) {
          max(one, other)
        } else {
          none
        }

        shares.push(add_pixel(profile, x + F64(k), y, slope, firsts, edit tiles))
        starts.push(u32(tiles.size))
        left_slope = right_slope
      }
    }

    bounds.push(around(tiles[start..]))
  }

  tiles.shrink_to_fit()
  TiledRow { left, shares, starts, tiles, bounds }
}

// Adds the tiles of a pixel whose left edge is `x` from the axis, and returns its share. It has a
// slope if the rings cover both of its edges.
inline fn add_pixel(
  profile: Profile,
  x: F64,
  y: F64,
  slope: F64?,
  firsts: [Int],
  edit tiles: List<Tile>,
) -> Share {
  first = firsts[whole(max(max(x, -x - 1.0), 0.0))]
  if slope is none and is_above(profile, profile.segments[first], max(x + 1.0, -x), y) { return 0 }

  count = slope.map(slices_for) else finest
  width = 1.0 / F64(count)
  var area = 0.0
  for k in 0..count {
    area += width * add_slice(profile, x + F64(k) * width, width, y, first, edit tiles)
  }

  u16(whole(area * F64(subpixels) + 0.5))
}

inline fn around(tiles: [Tile]) -> Tile? {
  var bound = try tiles.first()
  for tile in tiles {
    bound = Tile {
      left: min(bound.left, tile.left),
      right: max(bound.right, tile.right),
      top: min(bound.top, tile.top),
      bottom: max(bound.bottom, tile.bottom),
    }
  }

  bound
}

// Returns the first segment that reaches down into the row, at each whole number of pixels from the
// axis, as far out as any does.
fn first_segments(profile: Profile, y: F64) -> List<Int> {
  var firsts = List<Int>()
  from =
    profile.segments.partition_point(segment => segment.bottom + profile.dip * profile.widest < y)
  for index in from..profile.segments.partition_point(segment => segment.top < y + 1.0) {
    segment = profile.segments[index]
    while profile.extent(segment, F64(firsts.size)) is some((_, to)) and to > y {
      distance = F64(firsts.size)
      start = if distance > segment.radius { segment.height_with(distance) } else { segment.top }
      if start >= y + 1.0 { return firsts }
      firsts.push(index)
    }
  }

  firsts
}

// Whether a pixel that's at most this far from the axis is wholly above the segment's top ring.
fn is_above(profile: Profile, segment: Segment, distance: F64, y: F64) -> Bool {
  profile.seen_at(segment, segment.top, distance) >= y + 1.0
}

// Returns how steep the rings are at the edge between two pixels, if they cover all of it.
inline fn slope_at(profile: Profile, x: F64, y: F64, firsts: [Int]) -> F64? {
  distance = x.abs()
  var covered = 0.0, slope = 0.0
  profile.each_sight(distance, y, y + 1.0, try firsts.get(whole(distance)), (index, from, to) => {
    covered += to - from
    slope = max(slope, slope_of(profile, profile.segments[index], distance, from))
  })

  if covered > 1.0 - hair { slope } else { none }
}

inline fn slope_of(profile: Profile, segment: Segment, distance: F64, y: F64) -> F64 {
  profile.dip * distance / (profile.nearness(segment, distance, y) + hair)
}

// Adds the tiles of a slice whose left edge is `x` from the axis. Returns how much of its height
// they cover.
inline fn add_slice(
  profile: Profile,
  x: F64,
  width: F64,
  y: F64,
  first: Int,
  edit tiles: List<Tile>,
) -> F64 {
  distance = (x + width / 2.0).abs()
  var covered = 0.0
  profile.each_sight(distance, y, y + 1.0, first, (index, from, to) => {
    covered += to - from
    segment = profile.segments[index]
    (top, bottom) =
      (profile.ring_at(segment, distance, from), profile.ring_at(segment, distance, to))
    count = cuts_for(segment, bottom - top)
    step = (bottom - top) / F64(count)
    for k in 0..count {
      tiles.push(tile_of(profile, index, x, x + width, top + F64(k) * step, step))
    }
  })

  covered
}

// `left` and `right` are from the axis, and the rings are those of one segment.
inline fn tile_of(
  profile: Profile,
  index: Int,
  left: F64,
  right: F64,
  top: F64,
  height: F64,
) -> Tile {
  segment = profile.segments[index]
  var (from, to) = sines_of(segment, left, right, top, height)

  // A sliver that's too thin for a slice of its own goes with the one beside it.
  sliver = 0.5 / F64(finest) / segment.radius_at(top + height / 2.0)
  (outer, most) = (max(-from, to) + sliver, segment.most_shadow(top))
  if outer * outer >= 1.0 - most * most {
    shadow = profile.shadow_at(index, top)
    last = max(1.0 - shadow * shadow, 0.0).sqrt()
    from = if from - sliver <= -last { -last } else { min(from, last) }
    to = if to + sliver >= last { last } else { max(to, -last) }
  }

  (one, other) = (depth_of(profile, segment, top), depth_of(profile, segment, top + height))
  tile_between(angles.of_sine(from), angles.of_sine(to), one, other)
}

inline fn tile_between(from: u32, to: u32, one: u32, other: u32) -> Tile {
  (left, right) = not_empty(from, to, full_turn / 2)
  (top, bottom) = not_empty(min(one, other), max(one, other), full_depth)
  Tile { left, right, top, bottom }
}

// Returns the sines of the angles at a tile's two sides, before any of it is hidden. On a taper,
// the middle of a thin slice passes more angles than any one ring has in the slice.
inline fn sines_of(segment: Segment, left: F64, right: F64, top: F64, height: F64) -> (F64, F64) {
  (middle, radius) = ((left + right) / 2.0, segment.radius_at(top + height / 2.0))
  (at_top, at_bottom) = (middle / segment.radius_at(top), middle / segment.radius_at(top + height))
  (min(left / radius, min(at_top, at_bottom)), max(right / radius, max(at_top, at_bottom)))
}

pub inline fn depth_of(profile: Profile, segment: Segment, height: F64) -> Depth {
  share = profile.mirrored_share(segment.depth_at(height) * (1.0 / profile.length))
  u32((share * F64(full_depth) + 0.5).to_int_clamped(0, full_depth))
}

// Rounding may leave nothing of a tile, though its pixel needs ink. Then it grows toward the
// middle.
inline fn not_empty(from: u32, to: u32, end: u32) -> (u32, u32) {
  if from < to { (from, to) } else if to > end / 2 { (to - 1, to) } else { (to, to + 1) }
}

// A block of pixels that one segment fills, with nothing hidden, and that are all cut up alike.
// Most blocks are so, and their tiles can be worked out in vectors.
data Even { segment: Int, slices: Int, cuts: Int }

// All that it looks at only rises or falls on one side of the axis, so the two ends speak for the
// rest.
fn even_block(profile: Profile, x: F64, y: F64, firsts: [Int]) -> Even? {
  end = x + F64(block_width)
  if x < 0.0 < end { return none }

  (inner, outer) = (min(x.abs(), end.abs()), max(x.abs(), end.abs()))
  index = try firsts.get(whole(inner))
  segment = profile.segments[index]
  if (try profile.extent(segment, inner)).0 > y
      or (try profile.extent(segment, outer)).1 < y + 1.0 {
    return none
  }

  (top, bottom) = (profile.ring_at(segment, inner, y), profile.ring_at(segment, outer, y + 1.0))
  (narrowest, shadow) =
    (min(segment.radius_at(top), segment.radius_at(bottom)), segment.most_shadow(top))
  if outer + 1.0 >= narrowest * max(1.0 - shadow * shadow, 0.0).sqrt() { return none }

  even = even_at(profile, index, inner, y)
  if even == even_at(profile, index, outer, y) { even } else { none }
}

inline fn even_at(profile: Profile, index: Int, distance: F64, y: F64) -> Even {
  segment = profile.segments[index]
  height = profile.ring_at(segment, distance, y + 1.0) - profile.ring_at(segment, distance, y)
  Even {
    segment: index,
    slices: slices_for(slope_of(profile, segment, distance, y)),
    cuts: cuts_for(segment, height),
  }
}

// This adds what `add_pixel` would for each of the block's pixels.
simd fn add_even_block(profile: Profile, even: Even, x: F64, y: F64, edit tiles: List<Tile>) {
  (segment, width, per_cut) =
    (profile.segments[even.segment], 1.0 / F64(even.slices), 1.0 / F64(even.cuts))
  for group in 0..even.slices * even.cuts {
    var lefts = [u32(0); block_width], rights = [u32(0); block_width]
    var ones = [u32(0); block_width], others = [u32(0); block_width]
    for k in 0..block_width {
      number = F64(group * block_width) + F64(k)
      slice = ((number + 0.5) * per_cut).floor()
      left = x + slice * width
      distance = (left + width / 2.0).abs()
      first = profile.ring_at(segment, distance, y)
      step = (profile.ring_at(segment, distance, y + 1.0) - first) * per_cut
      top = first + (number - slice * F64(even.cuts)) * step
      (from, to) = sines_of(segment, left, left + width, top, step)
      (lefts[k], rights[k]) = (angles.of_sine(from), angles.of_sine(to))
      (ones[k], others[k]) =
        (depth_of(profile, segment, top), depth_of(profile, segment, top + step))
    }

    for k in 0..block_width {
      tiles.push(tile_between(lefts[k], rights[k], ones[k], others[k]))
    }
  }
}
