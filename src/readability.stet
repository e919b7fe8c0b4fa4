// Finds the wording that a shopper couldn't read in the finished picture.
part proofs/readability

import math { pi }
import ./bottle { Radius, subpixels }
import ./picture { Side }
import ./profile { Profile, hair }
import ./surface { Row, Surface }
import ./turn { Turn }
import ./wording { Mark }

pub type Percent = Int where 0 <= it <= 100

pub type Trouble = out_of_sight | squeezed(to: Percent)

// Returns what's wrong with the wording, if any of it is narrower or lower than `limit` percent of
// its flat size.
pub fn check(
  mark: Mark,
  turn: Turn,
  surface: Surface,
  artwork_height: Side,
  limit: Percent,
) -> Trouble? {
  require mark.left + mark.width <= turn.girth

  // Whatever the limit, wording is called out of sight exactly when some of it is.
  claim (result is some(:out_of_sight)) == not is_between_horizons(mark, turn)
  claim if result is some(:squeezed(size)) { size < limit }

  // Wording that's under the limit in any of its rows is reported, and other wording in sight
  // isn't.
  claim every row in surface.rows {
    if result is none and has_some_of(row, mark, surface.length, artwork_height) {
      is_at_least(limit, row, facing(mark, turn), surface.widest, 1e-6)
    }
  }

  // The size that's reported is the smallest that it has, rounded down.
  claim if result is some(:squeezed(size)) {
    (every row in surface.rows {
      if has_some_of(row, mark, surface.length, artwork_height) {
        is_at_least(size, row, facing(mark, turn), surface.widest, 1e-6)
      }
    })
      and any row in surface.rows {
        has_some_of(row, mark, surface.length, artwork_height)
          and not is_at_least(size + 1, row, facing(mark, turn), surface.widest, 0.0)
      }
  }

  // Whatever the bottle's shape, wording that the curve alone squeezes past the limit never passes.
  claim if result is none and mark.top < artwork_height {
    100.0 * facing(mark, turn) >= F64(limit) - 1e-3
  } by {
    if result is none and mark.top < artwork_height {
      no_row_widens_wording(mark, facing(mark, turn), surface, artwork_height, limit)
    }
  }

  if 2 * turn.reach(mark) >= turn.girth { return :out_of_sight }
  size = smallest_size(mark, facing(mark, turn), surface, artwork_height)
  if size < limit { :squeezed(size) } else { none }
}

// The horizons are a quarter turn to each side of the middle. The lengths are in quarter columns.
spec fn is_between_horizons(mark: Mark, turn: Turn) -> Bool {
  (left, right) = (4 * mark.left - 2 * turn.middle, 4 * (mark.left + mark.width) - 2 * turn.middle)
  [-4 * turn.girth, 0, 4 * turn.girth].any(
    lap => -turn.girth < left + lap and right + lap < turn.girth
  )
}

// Whether the photo's row and the wording overlap, each as a share of the label's height.
spec fn has_some_of(row: Row, mark: Mark, label_length: Int, artwork_height: Int) -> Bool {
  max(row.from * artwork_height, mark.top * label_length)
    < min(row.to * artwork_height, (mark.top + mark.height) * label_length)
}

// The curve narrows the wording most at its outer end. Returns the share of its width that's left.
fn facing(mark: Mark, turn: Turn) -> F64 { (pi * F64(turn.reach(mark)) / F64(turn.girth)).cos() }

fn smallest_size(mark: Mark, share: F64, surface: Surface, artwork_height: Side) -> Percent {
  require 0.0 <= share <= 1.0
  claim every row in surface.rows {
    if has_some_of(row, mark, surface.length, artwork_height) {
      result <= size_in(row, share, surface.widest)
    }
  }

  claim result == 100 or any row in surface.rows {
    has_some_of(row, mark, surface.length, artwork_height)
      and result == size_in(row, share, surface.widest)
  }

  var smallest: Percent = 100
  for row in surface.rows {
    if shows(row, mark, surface.length, artwork_height) {
      smallest = min(smallest, size_in(row, share, surface.widest))
    }
  }

  smallest
}

// A row that's narrower than the widest narrows the wording further, and a row that slopes away
// makes it lower. The size is rounded down.
fn size_in(row: Row, share: F64, widest: Radius) -> Int {
  require 0.0 <= share <= 1.0, row.radius <= widest
  claim result >= 0 and is_at_least(result, row, share, widest, 1e-6)
  claim not is_at_least(result + 1, row, share, widest, 0.0)

  // Without the nudge, a rounding error could take exactly 50% down to 49.
  width = 100.0 * (share * F64(row.radius) / F64(widest)) + 1e-9
  height = 100 * subpixels / (row.to - row.from)
  min(width.floor().to_int() else panic("a width is from 0 to 100"), height)
}

// Whether wording in this row is at least so many percent of both its flat width and its flat
// height.
spec fn is_at_least(percent: Int, row: Row, share: F64, widest: Radius, slack: F64) -> Bool {
  0 <= percent <= 100
    and F64(percent) <= 100.0 * share * F64(row.radius) / F64(widest) + slack
    and percent * (row.to - row.from) <= 100 * subpixels
}

fn shows(row: Row, mark: Mark, label_length: Size, artwork_height: Side) -> Bool {
  claim result == has_some_of(row, mark, label_length, artwork_height)

  row.to * artwork_height > mark.top * label_length
    and row.from * artwork_height < (mark.top + mark.height) * label_length
}

// This is `check` for a tilted camera, from which wording may also be hidden.
pub fn check_tilted(
  mark: Mark,
  turn: Turn,
  profile: Profile,
  artwork_height: Side,
  limit: Percent,
) -> Trouble? {
  require mark.left + mark.width <= turn.girth

  // Whatever the limit, wording is called out of sight exactly when some of it is past a horizon or
  // hidden.
  claim (result is some(:out_of_sight))
    == (not is_between_horizons(mark, turn)
      or any piece in pieces_of(mark, turn, profile, artwork_height) { piece.is_hidden })

  // Other wording is reported exactly when some of it is under the limit, with its smallest size.
  claim if result is none {
    every piece in pieces_of(mark, turn, profile, artwork_height) { piece.size >= limit }
  }

  claim if result is some(:squeezed(size)) {
    pieces = pieces_of(mark, turn, profile, artwork_height)
    size < limit
      and (every piece in pieces { piece.size >= size })
      and any piece in pieces { piece.size == size }
  }

  pieces = pieces_of(mark, turn, profile, artwork_height)
  if 2 * turn.reach(mark) >= turn.girth or pieces.any(piece => piece.is_hidden) {
    return :out_of_sight
  }

  smallest = pieces.min_by(piece => piece.size) else panic("the segments share out the label")
  if smallest.size < limit { :squeezed(smallest.size) } else { none }
}

// The part of some wording that's on one segment of the side. Its size is rounded down.
data Piece { is_hidden: Bool, size: Percent }

fn pieces_of(mark: Mark, turn: Turn, profile: Profile, artwork_height: Side) -> List<Piece> {
  row = profile.length / F64(artwork_height)
  above = if profile.is_mirrored { artwork_height - mark.top - mark.height } else { mark.top }
  (from, to) = (F64(above) * row, F64(above + mark.height) * row)
  inner_reach = max(turn.reach(mark) - 2 * mark.width, 0)
  (outer, inner) = (facing(mark, turn), (pi * F64(inner_reach) / F64(turn.girth)).cos())
  var pieces = List<Piece>()
  for i, segment in profile.segments {
    (top, bottom) = (segment.height_at(from), segment.height_at(to))
    if bottom - top < hair { continue }

    width = outer * min(segment.radius_at(top), segment.radius_at(bottom)) / profile.widest

    // Where the side leans away from the camera, it's lowest nearest to the middle.
    lean = segment.flare * profile.dip
    height = (1.0 + min(lean * outer, lean * inner)) / segment.slant
    pieces.push(Piece {
      is_hidden: outer <= profile.shadow_at(i, top),
      size: (100.0 * min(width, height) + hair).to_int_clamped(0, 100),
    })
  }

  pieces
}
