// Checks wording for a level camera: first its size, and then whether it's on a cut-out's backdrop.
part proofs/readability

import ../bottle { Radius, subpixels }
import ../picture { Side }
import ../readability { Percent, Trouble, angles_of, facing, is_between_horizons }
import ../row { Row }
import ../span { Span }
import ../turn { Turn }
import ../wording { Mark }
import ./surface { Surface }

// Returns what's wrong with the wording, if any of it is narrower or lower than `limit` percent of
// its flat size.
pub fn check(
  mark: Mark,
  turn: Turn,
  surface: Surface,
  artwork_height: Side,
  limit: Percent,
) -> Trouble? {
  require mark.left + mark.width <= turn.girth

  // Whatever the limit, wording is called out of sight exactly when some of it is.
  claim (result is some(:out_of_sight)) == not is_between_horizons(mark, turn)
  claim if result is some(:squeezed(size)) { size < limit }
  claim result is not some(:on_backdrop)

  // Wording that's under the limit in any of its rows is reported, and other wording in sight
  // isn't.
  claim every row in surface.rows {
    if result is none and has_some_of(row, mark, surface.length, artwork_height) {
      is_at_least(limit, row, facing(mark, turn), surface.widest, 1e-6)
    }
  }

  // The size that's reported is the smallest that it has, rounded down.
  claim if result is some(:squeezed(size)) {
    (every row in surface.rows {
      if has_some_of(row, mark, surface.length, artwork_height) {
        is_at_least(size, row, facing(mark, turn), surface.widest, 1e-6)
      }
    })
      and any row in surface.rows {
        has_some_of(row, mark, surface.length, artwork_height)
          and not is_at_least(size + 1, row, facing(mark, turn), surface.widest, 0.0)
      }
  }

  // Whatever the bottle's shape, wording that the curve alone squeezes past the limit never passes.
  claim if result is none and mark.top < artwork_height {
    100.0 * facing(mark, turn) >= F64(limit) - 1e-3
  } by {
    if result is none and mark.top < artwork_height {
      no_row_widens_wording(mark, facing(mark, turn), surface, artwork_height, limit)
    }
  }

  if 2 * turn.reach(mark) >= turn.girth { return :out_of_sight }
  size = smallest_size(mark, facing(mark, turn), surface, artwork_height)
  if size < limit { :squeezed(size) } else { none }
}

fn smallest_size(mark: Mark, share: F64, surface: Surface, artwork_height: Side) -> Percent {
  require 0.0 <= share <= 1.0
  claim every row in surface.rows {
    if has_some_of(row, mark, surface.length, artwork_height) {
      result <= size_in(row, share, surface.widest)
    }
  }

  claim result == 100 or any row in surface.rows {
    has_some_of(row, mark, surface.length, artwork_height)
      and result == size_in(row, share, surface.widest)
  }

  var smallest: Percent = 100
  for row in surface.rows {
    if shows(row, mark, surface.length, artwork_height) {
      smallest = min(smallest, size_in(row, share, surface.widest))
    }
  }

  smallest
}

// A row that's narrower than the widest narrows the wording further, and a row that slopes away
// makes it lower. The size is rounded down.
fn size_in(row: Row, share: F64, widest: Radius) -> Int {
  require 0.0 <= share <= 1.0, row.radius <= widest
  claim result >= 0 and is_at_least(result, row, share, widest, 1e-6)
  claim not is_at_least(result + 1, row, share, widest, 0.0)

  // Without the nudge, a rounding error could take exactly 50% down to 49.
  width = 100.0 * (share * F64(row.radius) / F64(widest)) + 1e-9
  height = 100 * subpixels / (row.to - row.from)
  min(width.floor().to_int() else panic("a width is from 0 to 100"), height)
}

// Whether wording in this row is at least so many percent of both its flat width and its flat
// height.
spec fn is_at_least(percent: Int, row: Row, share: F64, widest: Radius, slack: F64) -> Bool {
  0 <= percent <= 100
    and F64(percent) <= 100.0 * share * F64(row.radius) / F64(widest) + slack
    and percent * (row.to - row.from) <= 100 * subpixels
}

// Whether any of the wording is in a pixel that's outside its row's body.
pub fn is_on_backdrop(
  mark: Mark,
  turn: Turn,
  surface: Surface,
  bodies: [Span],
  artwork_height: Side,
) -> Bool {
  require bodies.size == surface.rows.size
  claim result == any i, row in surface.rows {
    has_some_of(row, mark, surface.length, artwork_height)
      and meets_backdrop(angles_of(mark, turn), row, bodies[i])
  }

  ends = angles_of(mark, turn)
  for i, row in surface.rows {
    if shows(row, mark, surface.length, artwork_height) and leaves_body(ends, row, bodies[i]) {
      return true
    }
  }

  false
}

spec fn meets_backdrop(ends: (Int, Int), row: Row, body: Span) -> Bool {
  any x in 0..row.width() {
    row.angles.all[x + 1] > ends.0 and row.angles.all[x] < ends.1 and not body.has(row.left + x)
  }
}

fn leaves_body(ends: (Int, Int), row: Row, body: Span) -> Bool {
  claim result == meets_backdrop(ends, row, body)

  first = max(row.angles.count_below(ends.0 + 1) - 1, 0)
  last = min(row.angles.count_below(ends.1), row.width()) - 1
  first <= last and not (body.has(row.left + first) and body.has(row.left + last))
}

// Whether the photo's row and the wording overlap, each as a share of the label's height.
spec fn has_some_of(row: Row, mark: Mark, label_length: Int, artwork_height: Int) -> Bool {
  max(row.from * artwork_height, mark.top * label_length)
    < min(row.to * artwork_height, (mark.top + mark.height) * label_length)
}

fn shows(row: Row, mark: Mark, label_length: Size, artwork_height: Side) -> Bool {
  claim result == has_some_of(row, mark, label_length, artwork_height)

  row.to * artwork_height > mark.top * label_length
    and row.from * artwork_height < (mark.top + mark.height) * label_length
}
