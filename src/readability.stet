// Finds the wording that a shopper couldn't read in the finished picture.
part proofs/readability

import math { pi, tau }
import ./angles { full_turn }
import ./bottle { Radius, subpixels }
import ./level/surface { Surface }
import ./picture { Side }
import ./row { Row }
import ./span { Span }
import ./tilted/profile { Profile, hair, whole }
import ./tilted/tiling { Tile, TiledRow, Tiling, block_width, full_depth }
import ./turn { Turn }
import ./wording { Mark }

pub type Percent = Int where 0 <= it <= 100

pub type Trouble = out_of_sight | squeezed(to: Percent) | on_backdrop

// Returns what's wrong with the wording, if any of it is narrower or lower than `limit` percent of
// its flat size.
pub fn check(
  mark: Mark,
  turn: Turn,
  surface: Surface,
  artwork_height: Side,
  limit: Percent,
) -> Trouble? {
  require mark.left + mark.width <= turn.girth

  // Whatever the limit, wording is called out of sight exactly when some of it is.
  claim (result is some(:out_of_sight)) == not is_between_horizons(mark, turn)
  claim if result is some(:squeezed(size)) { size < limit }
  claim result is not some(:on_backdrop)

  // Wording that's under the limit in any of its rows is reported, and other wording in sight
  // isn't.
  claim every row in surface.rows {
    if result is none and has_some_of(row, mark, surface.length, artwork_height) {
      is_at_least(limit, row, facing(mark, turn), surface.widest, 1e-6)
    }
  }

  // The size that's reported is the smallest that it has, rounded down.
  claim if result is some(:squeezed(size)) {
    (every row in surface.rows {
      if has_some_of(row, mark, surface.length, artwork_height) {
        is_at_least(size, row, facing(mark, turn), surface.widest, 1e-6)
      }
    })
      and any row in surface.rows {
        has_some_of(row, mark, surface.length, artwork_height)
          and not is_at_least(size + 1, row, facing(mark, turn), surface.widest, 0.0)
      }
  }

  // Whatever the bottle's shape, wording that the curve alone squeezes past the limit never passes.
  claim if result is none and mark.top < artwork_height {
    100.0 * facing(mark, turn) >= F64(limit) - 1e-3
  } by {
    if result is none and mark.top < artwork_height {
      no_row_widens_wording(mark, facing(mark, turn), surface, artwork_height, limit)
    }
  }

  if 2 * turn.reach(mark) >= turn.girth { return :out_of_sight }
  size = smallest_size(mark, facing(mark, turn), surface, artwork_height)
  if size < limit { :squeezed(size) } else { none }
}

// The horizons are a quarter turn to each side of the middle. The lengths are in quarter columns.
spec fn is_between_horizons(mark: Mark, turn: Turn) -> Bool {
  (left, right) = (4 * mark.left - 2 * turn.middle, 4 * (mark.left + mark.width) - 2 * turn.middle)
  [-4 * turn.girth, 0, 4 * turn.girth].any(
    lap => -turn.girth < left + lap and right + lap < turn.girth
  )
}

// Whether the photo's row and the wording overlap, each as a share of the label's height.
spec fn has_some_of(row: Row, mark: Mark, label_length: Int, artwork_height: Int) -> Bool {
  max(row.from * artwork_height, mark.top * label_length)
    < min(row.to * artwork_height, (mark.top + mark.height) * label_length)
}

// The curve narrows the wording most at its outer end. Returns the share of its width that's left.
fn facing(mark: Mark, turn: Turn) -> F64 { (pi * F64(turn.reach(mark)) / F64(turn.girth)).cos() }

fn smallest_size(mark: Mark, share: F64, surface: Surface, artwork_height: Side) -> Percent {
  require 0.0 <= share <= 1.0
  claim every row in surface.rows {
    if has_some_of(row, mark, surface.length, artwork_height) {
      result <= size_in(row, share, surface.widest)
    }
  }

  claim result == 100 or any row in surface.rows {
    has_some_of(row, mark, surface.length, artwork_height)
      and result == size_in(row, share, surface.widest)
  }

  var smallest: Percent = 100
  for row in surface.rows {
    if shows(row, mark, surface.length, artwork_height) {
      smallest = min(smallest, size_in(row, share, surface.widest))
    }
  }

  smallest
}

// A row that's narrower than the widest narrows the wording further, and a row that slopes away
// makes it lower. The size is rounded down.
fn size_in(row: Row, share: F64, widest: Radius) -> Int {
  require 0.0 <= share <= 1.0, row.radius <= widest
  claim result >= 0 and is_at_least(result, row, share, widest, 1e-6)
  claim not is_at_least(result + 1, row, share, widest, 0.0)

  // Without the nudge, a rounding error could take exactly 50% down to 49.
  width = 100.0 * (share * F64(row.radius) / F64(widest)) + 1e-9
  height = 100 * subpixels / (row.to - row.from)
  min(width.floor().to_int() else panic("a width is from 0 to 100"), height)
}

// Whether wording in this row is at least so many percent of both its flat width and its flat
// height.
spec fn is_at_least(percent: Int, row: Row, share: F64, widest: Radius, slack: F64) -> Bool {
  0 <= percent <= 100
    and F64(percent) <= 100.0 * share * F64(row.radius) / F64(widest) + slack
    and percent * (row.to - row.from) <= 100 * subpixels
}

fn shows(row: Row, mark: Mark, label_length: Size, artwork_height: Side) -> Bool {
  claim result == has_some_of(row, mark, label_length, artwork_height)

  row.to * artwork_height > mark.top * label_length
    and row.from * artwork_height < (mark.top + mark.height) * label_length
}

// This is `check` for a tilted camera, from which wording may also be hidden.
pub fn check_tilted(
  mark: Mark,
  turn: Turn,
  profile: Profile,
  artwork_height: Side,
  limit: Percent,
) -> Trouble? {
  require mark.left + mark.width <= turn.girth

  // Whatever the limit, wording is called out of sight exactly when some of it is past a horizon or
  // hidden.
  claim (result is some(:out_of_sight))
    == (not is_between_horizons(mark, turn)
      or any piece in pieces_of(mark, turn, profile, artwork_height) { piece.is_hidden })
  claim result is not some(:on_backdrop)

  // Other wording is reported exactly when some of it is under the limit, with its smallest size.
  claim if result is none {
    every piece in pieces_of(mark, turn, profile, artwork_height) { piece.size >= limit }
  }

  claim if result is some(:squeezed(size)) {
    pieces = pieces_of(mark, turn, profile, artwork_height)
    size < limit
      and (every piece in pieces { piece.size >= size })
      and any piece in pieces { piece.size == size }
  }

  pieces = pieces_of(mark, turn, profile, artwork_height)
  if 2 * turn.reach(mark) >= turn.girth or pieces.any(piece => piece.is_hidden) {
    return :out_of_sight
  }

  smallest = pieces.min_by(piece => piece.size) else panic("the segments share out the label")
  if smallest.size < limit { :squeezed(smallest.size) } else { none }
}

// The part of some wording that's on one segment of the side. Its size is rounded down.
data Piece { is_hidden: Bool, size: Percent }

fn pieces_of(mark: Mark, turn: Turn, profile: Profile, artwork_height: Side) -> List<Piece> {
  row = profile.length / F64(artwork_height)
  above = if profile.is_mirrored { artwork_height - mark.top - mark.height } else { mark.top }
  (from, to) = (F64(above) * row, F64(above + mark.height) * row)
  inner_reach = max(turn.reach(mark) - 2 * mark.width, 0)
  (outer, inner) = (facing(mark, turn), (pi * F64(inner_reach) / F64(turn.girth)).cos())
  var pieces = List<Piece>()
  for i, segment in profile.segments {
    (top, bottom) = (segment.height_at(from), segment.height_at(to))
    if bottom - top < hair { continue }

    width = outer * min(segment.radius_at(top), segment.radius_at(bottom)) / profile.widest

    // Where the side leans away from the camera, it's lowest nearest to the middle.
    lean = segment.flare * profile.dip
    height = (1.0 + min(lean * outer, lean * inner)) / segment.slant
    pieces.push(Piece {
      is_hidden: outer <= profile.shadow_at(i, top),
      size: (100.0 * min(width, height) + hair).to_int_clamped(0, 100),
    })
  }

  pieces
}

// Whether any of the wording is in a pixel that's outside its row's body.
pub fn is_on_backdrop(
  mark: Mark,
  turn: Turn,
  surface: Surface,
  bodies: [Span],
  artwork_height: Side,
) -> Bool {
  require bodies.size == surface.rows.size
  claim result == any i, row in surface.rows {
    has_some_of(row, mark, surface.length, artwork_height)
      and meets_backdrop(angles_of(mark, turn), row, bodies[i])
  }

  ends = angles_of(mark, turn)
  for i, row in surface.rows {
    if shows(row, mark, surface.length, artwork_height) and leaves_body(ends, row, bodies[i]) {
      return true
    }
  }

  false
}

spec fn meets_backdrop(ends: (Int, Int), row: Row, body: Span) -> Bool {
  any x in 0..row.width() {
    row.angles.all[x + 1] > ends.0 and row.angles.all[x] < ends.1 and not body.has(row.left + x)
  }
}

fn leaves_body(ends: (Int, Int), row: Row, body: Span) -> Bool {
  claim result == meets_backdrop(ends, row, body)

  first = max(row.angles.count_below(ends.0 + 1) - 1, 0)
  last = min(row.angles.count_below(ends.1), row.width()) - 1
  first <= last and not (body.has(row.left + first) and body.has(row.left + last))
}

// Returns how far the wording's two ends are from the left horizon, in an Angle's units. They're
// rounded outward.
fn angles_of(mark: Mark, turn: Turn) -> (Int, Int) {
  // Wording that's in sight is measured the short way around. The lengths are in quarter columns.
  claim every lap in -1..=1 {
    left = 4 * (mark.left + lap * turn.girth) - 2 * turn.middle + turn.girth
    right = left + 4 * mark.width
    if 0 < left and right < 2 * turn.girth {
      result.0 == (left * (full_turn / 4)).floor_div(turn.girth)
        and result.1 == (right * (full_turn / 4)).ceil_div(turn.girth)
    }
  }

  apart = 2 * mark.left - turn.middle
  lap = if apart > turn.girth { -turn.girth } else if apart < -turn.girth { turn.girth } else { 0 }
  left = 2 * apart + 4 * lap + turn.girth
  right = left + 4 * mark.width
  ((left * (full_turn / 4)).floor_div(turn.girth), (right * (full_turn / 4)).ceil_div(turn.girth))
}

// This is `is_on_backdrop` for a tilted camera, and wording that's all in sight.
pub fn is_on_backdrop_tilted(
  mark: Mark,
  turn: Turn,
  tiling: Tiling,
  bodies: [Span],
  artwork_height: Side,
) -> Bool {
  require bodies.size == tiling.rows.size

  (left, right) = angles_of(mark, turn)
  box = Tile {
    left: u32(left),
    right: u32(right),
    top: u32(mark.top * full_depth / artwork_height),
    bottom: u32(((mark.top + mark.height) * full_depth).ceil_div(artwork_height)),
  }

  // A box that's much smaller than a pixel may slip between the tiles, so its middle is tried too.
  (x, y) = middle_of(box, tiling.profile)
  for i, row in tiling.rows {
    if tiling.top + i == y and not bodies[i].has(x) { return true }

    (from, to) = (bodies[i].from - row.left, bodies[i].to - row.left)
    if is_in_pixels(box, row, 0, min(from, row.width()))
        or is_in_pixels(box, row, max(to, 0), row.width()) {
      return true
    }
  }

  false
}

// Returns the column and the row of the photo that the middle of a box is in.
fn middle_of(box: Tile, profile: Profile) -> (Int, Int) {
  share = F64(box.top + box.bottom) / F64(2 * full_depth)
  depth = profile.length * if profile.is_mirrored { 1.0 - share } else { share }
  segment = profile.segments[profile.segments.partition_point(above => above.depth <= depth) - 1]
  height = segment.height_at(depth)
  across = -segment.radius_at(height) * (tau * F64(box.left + box.right) / F64(2 * full_turn)).cos()
  (
    whole(profile.axis + across),
    profile.mirrored_row(whole(profile.seen_at(segment, height, across))),
  )
}

fn is_in_pixels(box: Tile, row: TiledRow, from: Int, to: Int) -> Bool {
  var x = from
  while x < to {
    end = min((x + 1).round_up(block_width), to)
    if row.bounds[x / block_width] is some(bound)
        and bound.overlaps(box)
        and row.tiles_in(x, end).any(tile => tile.overlaps(box)) {
      return true
    }

    x = end
  }

  false
}
