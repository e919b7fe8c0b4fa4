// What can keep a shopper from reading some wording, and how far round the bottle that wording is.
// The checks themselves are in level/readability.stet and tilted/readability.stet.
import math { pi }
import ./angles { full_turn }
import ./turn { Turn }
import ./wording { Mark }

pub type Percent = Int where 0 <= it <= 100

pub type Trouble = out_of_sight | squeezed(to: Percent) | on_backdrop

// The horizons are a quarter turn to each side of the middle. The lengths are in quarter columns.
pub spec fn is_between_horizons(mark: Mark, turn: Turn) -> Bool {
  (left, right) = (4 * mark.left - 2 * turn.middle, 4 * (mark.left + mark.width) - 2 * turn.middle)
  [-4 * turn.girth, 0, 4 * turn.girth].any(
    lap => -turn.girth < left + lap and right + lap < turn.girth
  )
}

// The curve narrows the wording most at its outer end. Returns the share of its width that's left.
pub fn facing(mark: Mark, turn: Turn) -> F64 {
  (pi * F64(turn.reach(mark)) / F64(turn.girth)).cos()
}

// Returns how far the wording's two ends are from the left horizon, in an Angle's units. They're
// rounded outward.
pub fn angles_of(mark: Mark, turn: Turn) -> (Int, Int) {
  // Wording that's in sight is measured the short way around. The lengths are in quarter columns.
  claim every lap in -1..=1 {
    left = 4 * (mark.left + lap * turn.girth) - 2 * turn.middle + turn.girth
    right = left + 4 * mark.width
    if 0 < left and right < 2 * turn.girth {
      result.0 == (left * (full_turn / 4)).floor_div(turn.girth)
        and result.1 == (right * (full_turn / 4)).ceil_div(turn.girth)
    }
  }

  apart = 2 * mark.left - turn.middle
  lap = if apart > turn.girth { -turn.girth } else if apart < -turn.girth { turn.girth } else { 0 }
  left = 2 * apart + 4 * lap + turn.girth
  right = left + 4 * mark.width
  ((left * (full_turn / 4)).floor_div(turn.girth), (right * (full_turn / 4)).ceil_div(turn.girth))
}
