// Finds the wording that a shopper couldn't read in the finished picture.
import math { pi }
import ./bottle { subpixels }
import ./picture { Side }
import ./surface { Row, Surface }
import ./turn { Turn }
import ./wording { Mark }

pub type Percent = Int where 0 <= it <= 100

pub type Trouble = out_of_sight | squeezed(to: Percent)

// Returns what's wrong with the wording, if any of it is narrower or lower than `limit` percent of
// its flat size.
pub fn check(
  mark: Mark,
  turn: Turn,
  surface: Surface,
  artwork_height: Side,
  limit: Percent,
) -> Trouble? {
  require mark.left + mark.width <= turn.girth

  // Whatever the limit, wording is called out of sight exactly when some of it is.
  claim (result is some(:out_of_sight)) == not is_between_horizons(mark, turn)
  claim if result is some(:squeezed(size)) { size < limit }

  if 2 * turn.reach(mark) >= turn.girth { return :out_of_sight }
  size = smallest_size(mark, turn, surface, artwork_height)
  if size < limit { :squeezed(size) } else { none }
}

// The horizons are a quarter turn to each side of the middle. The lengths are in quarter columns.
spec fn is_between_horizons(mark: Mark, turn: Turn) -> Bool {
  (left, right) = (4 * mark.left - 2 * turn.middle, 4 * (mark.left + mark.width) - 2 * turn.middle)
  [-4 * turn.girth, 0, 4 * turn.girth].any(
    lap => -turn.girth < left + lap and right + lap < turn.girth
  )
}

// The curve narrows the wording most at its outer end. A row that's narrower than the widest
// narrows it further, and a row that slopes away makes it lower.
fn smallest_size(mark: Mark, turn: Turn, surface: Surface, artwork_height: Side) -> Percent {
  facing = (pi * F64(turn.reach(mark)) / F64(turn.girth)).cos()
  var smallest = 1.0
  for row in surface.rows {
    if not shows(row, mark, surface.length, artwork_height) { continue }
    width = facing * F64(row.radius) / F64(surface.widest)
    height = F64(subpixels) / F64(row.to - row.from)
    smallest = min(smallest, min(width, height))
  }

  // Without the nudge, a rounding error could take exactly 50% down to 49.
  (100.0 * smallest + 1e-9).floor().to_int() else panic("a size is from 0 to 1")
}

fn shows(row: Row, mark: Mark, label_length: Size, artwork_height: Side) -> Bool {
  row.to * artwork_height > mark.top * label_length
    and row.from * artwork_height < (mark.top + mark.height) * label_length
}
