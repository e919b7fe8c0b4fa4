// The integer tables that say which pieces of the bottle's side a tilted camera sees in each pixel.
// They depend only on the bottle, so a whole batch shares them.
//
// A ring slopes across a pixel, so the pixel is cut into upright slices in which it's nearly level.
// What's in sight in a slice is then a rectangle of the label, for each segment of the side.
import math { tau }
import parallel
import ./angles { Angle, full_turn }
import ./bottle { subpixels }
import ./picture { Edge }
import ./profile { Profile, Segment, hair, whole }

// How far down the label a point is, in these parts of its length.
pub const full_depth = 1 << 30
pub type Depth = u32 where it <= full_depth

// A rectangle of the label that's all in sight.
pub data Tile { left: Angle, right: Angle, top: Depth, bottom: Depth }
  where left < right, top < bottom

// How much of a pixel the label's rings cover, in subpixels.
pub type Share = u16 where it <= subpixels

pub const block_width = 16

// One row of the photo, as far to each side as the label may reach.
pub data TiledRow {
  left: Edge,
  shares: List<Share>,
  starts: List<u32>,  // Where each pixel's tiles start, and then where the last one's end.
  tiles: List<Tile>,
  bounds: List<Tile?>,  // The rectangle around all of the tiles in each block of pixels.
} where shares.size > 0, starts.size == shares.size + 1

pub fn TiledRow.width(self) -> Int { @shares.size }
pub fn TiledRow.right(self) -> Int { @left + @width() }

// The tiles of some neighboring pixels. A pixel that the tables give a share has at least one.
pub inline fn TiledRow.tiles_in(self, from: Int, to: Int) -> [Tile] {
  @tiles[@starts[from]..@starts[to]]
}

pub data Tiling { profile: Profile, top: Edge, rows: List<TiledRow> }

pub fn Tiling.new(take profile: Profile) -> Tiling {
  (from, to) = (whole(profile.top), -whole(hair - profile.lowest))
  top = if profile.is_mirrored { -to } else { from }
  rows = parallel.filled_by(to - from, i => tile_row(profile, F64(profile.mirrored_row(top + i))))
  Tiling { profile, top, rows }
}

// The label covers none of a pixel that's outside the tables.
pub inline fn Tiling.share_at(self, x: Int, y: Int) -> Share {
  row = @rows.get(y - @top) else return 0
  row.shares.get(x - row.left) else 0
}

// A pixel that the label's outline may cross has this many slices.
const finest = 64

// Any other has enough that a ring rises by at most this much in each, up to a limit.
const most_rise = 0.5
const most_slices = 16

// A tile is cut into as many as this, until its sides are at most so far from upright in the photo.
const most_lean = 0.5
const most_cuts = 8

// `y` is the row's top edge.
fn tile_row(profile: Profile, y: F64) -> TiledRow {
  firsts = first_segments(profile, y)
  reach = min(F64(firsts.size), profile.widest - hair)
  (left, right) = (whole(profile.axis - reach), -whole(-profile.axis - reach))
  var shares = List<Share>(), starts: List<u32> = [0], tiles = List<Tile>()
  tiles.reserve(2 * (right - left))
  var left_slope = slope_at(profile, F64(left) - profile.axis, y, firsts)
  for column in left..right {
    x = F64(column) - profile.axis
    right_slope = slope_at(profile, x + 1.0, y, firsts)
    first = firsts[whole(max(max(x, -x - 1.0), 0.0))]
    count = if left_slope is some(one) and right_slope is some(other) {
      1 + (max(one, other) / most_rise).to_int_clamped(0, most_slices - 1)
    } else if is_above(profile, profile.segments[first], max(x + 1.0, -x), y) {
      0
    } else {
      finest
    }

    var area = 0.0
    width = 1.0 / F64(count)
    for k in 0..count {
      area += width * add_slice(profile, x + F64(k) * width, width, y, first, edit tiles)
    }

    shares.push(u16(whole(area * F64(subpixels) + 0.5)))
    starts.push(u32(tiles.size))
    left_slope = right_slope
  }

  tiles.shrink_to_fit()
  bounds = List.filled_by(shares.size.ceil_div(block_width), block => {
    around(tiles[starts[block * block_width]..starts[min((block + 1) * block_width, shares.size)]])
  })

  TiledRow { left, shares, starts, tiles, bounds }
}

fn around(tiles: [Tile]) -> Tile? {
  var bound = try tiles.first()
  for tile in tiles {
    bound = Tile {
      left: min(bound.left, tile.left),
      right: max(bound.right, tile.right),
      top: min(bound.top, tile.top),
      bottom: max(bound.bottom, tile.bottom),
    }
  }

  bound
}

// Returns the first segment that reaches down into the row, at each whole number of pixels from the
// axis, as far out as any does.
fn first_segments(profile: Profile, y: F64) -> List<Int> {
  var firsts = List<Int>()
  for index, segment in profile.segments {
    while profile.extent(segment, F64(firsts.size)) is some((_, to)) and to > y {
      distance = F64(firsts.size)
      start = if distance > segment.radius { segment.height_with(distance) } else { segment.top }
      if start >= y + 1.0 { return firsts }
      firsts.push(index)
    }
  }

  firsts
}

// Whether a pixel that's at most this far from the axis is wholly above the segment's top ring.
fn is_above(profile: Profile, segment: Segment, distance: F64, y: F64) -> Bool {
  profile.seen_at(segment, segment.top, distance) >= y + 1.0
}

// Returns how steep the rings are at the edge between two pixels, if they cover all of it.
inline fn slope_at(profile: Profile, x: F64, y: F64, firsts: [Int]) -> F64? {
  distance = x.abs()
  var covered = 0.0, slope = 0.0
  profile.each_sight(distance, y, y + 1.0, try firsts.get(whole(distance)), (index, from, to) => {
    covered += to - from
    nearness = profile.nearness(profile.segments[index], distance, from)
    slope = max(slope, profile.dip * distance / (nearness + hair))
  })

  if covered > 1.0 - hair { slope } else { none }
}

// Adds the tiles of a slice whose left edge is `x` from the axis. Returns how much of its height
// they cover.
inline fn add_slice(
  profile: Profile,
  x: F64,
  width: F64,
  y: F64,
  first: Int,
  edit tiles: List<Tile>,
) -> F64 {
  distance = (x + width / 2.0).abs()
  var covered = 0.0
  profile.each_sight(distance, y, y + 1.0, first, (index, from, to) => {
    covered += to - from
    segment = profile.segments[index]
    (top, bottom) =
      (profile.ring_at(segment, distance, from), profile.ring_at(segment, distance, to))
    count = 1 + (segment.flare.abs() * (bottom - top) / most_lean).to_int_clamped(0, most_cuts - 1)
    step = (bottom - top) / F64(count)
    for k in 0..count {
      tiles.push(tile_of(profile, index, x, x + width, top + F64(k) * step, step))
    }
  })

  covered
}

// `left` and `right` are from the axis, and the rings are those of one segment.
inline fn tile_of(
  profile: Profile,
  index: Int,
  left: F64,
  right: F64,
  top: F64,
  height: F64,
) -> Tile {
  segment = profile.segments[index]
  radius = segment.radius_at(top + height / 2.0)

  // On a taper, the middle of a thin slice passes more angles than any one ring has in the slice.
  middle = (left + right) / 2.0
  (at_top, at_bottom) = (middle / segment.radius_at(top), middle / segment.radius_at(top + height))
  var from = min(left / radius, min(at_top, at_bottom))
  var to = max(right / radius, max(at_top, at_bottom))

  // Those are sines. A sliver that's too thin for a slice of its own goes with the one beside it.
  sliver = 0.5 / F64(finest) / radius
  (outer, most) = (max(-from, to) + sliver, segment.most_shadow(top))
  if outer * outer >= 1.0 - most * most {
    shadow = profile.shadow_at(index, top)
    last = max(1.0 - shadow * shadow, 0.0).sqrt()
    from = if from - sliver <= -last { -last } else { min(from, last) }
    to = if to + sliver >= last { last } else { max(to, -last) }
  }

  (one, other) = (depth_of(profile, segment, top), depth_of(profile, segment, top + height))
  (start, end) = not_empty(angle_of(from), angle_of(to), full_turn / 2)
  (upper, lower) = not_empty(min(one, other), max(one, other), full_depth)
  Tile { left: u32(start), right: u32(end), top: u32(upper), bottom: u32(lower) }
}

inline fn angle_of(sine: F64) -> Int {
  whole(F64(full_turn / 4) + sine.asin() * (F64(full_turn) / tau) + 0.5)
}

pub inline fn depth_of(profile: Profile, segment: Segment, height: F64) -> Int {
  depth = whole(segment.depth_at(height) / profile.length * F64(full_depth) + 0.5)
  if profile.is_mirrored { full_depth - depth } else { depth }
}

// Rounding may leave nothing of a tile, though its pixel needs ink. Then it grows toward the
// middle.
inline fn not_empty(from: Int, to: Int, end: Int) -> (Int, Int) {
  if from < to { (from, to) } else if 2 * to > end { (to - 1, to) } else { (to, to + 1) }
}
