// Turns a label so that its wording is in the middle of the bottle.
import ./lines { Mistake }
import ./picture { Side }
import ./wording { Mark }

// The number of artwork columns that go once around the bottle. The most is that of the highest
// artwork, on a label that's one pixel high, around the widest bottle.
pub type Girth = Int where 1 <= it <= 1 << 35

pub data Turn {
  girth: Girth,
  outer_width: Side,  // Any columns after these are tucked under the label's left end.
  middle: Size,       // The point that faces the camera, in half columns from the left end.
} where outer_width <= girth, middle < 2 * girth

// Centers the shortest stretch of the label that holds all of the wording. On a label that goes
// most of the way around, that may cross the seam. With no wording, it centers the artwork.
pub fn Turn.new(marks: [Mark], artwork_width: Side, girth: Girth) -> Turn fails Mistake {
  claim fails == marks.any(mark => mark.left + mark.width > min(artwork_width, girth))
  claim if succeeds {
    result.girth == girth and result.outer_width == min(artwork_width, girth)
  }

  claim if succeeds and marks.size > 0 {
    any first in marks {
      result.middle == (2 * first.left + stretch_from(first.left, marks, girth)) % (2 * girth)
        and every other in marks {
          stretch_from(first.left, marks, girth) <= stretch_from(other.left, marks, girth)
        }
    }
  }

  outer_width = min(artwork_width, girth)
  if marks.first_where(mark => mark.left + mark.width > outer_width) is some(buried) {
    fail Mistake {
      message: "\"{buried.name}\" is under the seam, since only {girth} columns go around the bottle",
    }
  }

  first = marks.min_by(mark => stretch_from(mark.left, marks, girth))
    else return Turn { girth, outer_width, middle: outer_width }
  middle = 2 * first.left + stretch_from(first.left, marks, girth)
  Turn { girth, outer_width, middle: middle % (2 * girth) }
}

// Returns how many columns it takes to pass all of the wording, going right from `start`.
fn stretch_from(start: Int, marks: [Mark], girth: Girth) -> Int {
  claim every mark in marks { columns_to_pass(mark, start, girth) <= result }
  claim result == 0 or any mark in marks { columns_to_pass(mark, start, girth) == result }

  var longest = 0
  for mark in marks {
    lap = if mark.left < start { girth } else { 0 }
    longest = max(longest, lap + mark.left + mark.width - start)
  }

  longest
}

spec fn columns_to_pass(mark: Mark, start: Int, girth: Int) -> Int {
  if mark.left >= start {
    mark.left - start + mark.width
  } else {
    girth - start + mark.left + mark.width
  }
}

// Returns how far the mark's outer end is from the middle of the bottle, in half columns.
pub fn Turn.reach(self, mark: Mark) -> Int {
  // For a mark that's in sight, that's its farther end, going the short way around.
  claim every lap in -1..=1 {
    left = 2 * (mark.left + lap * @girth) - @middle
    farther = max(left.abs(), (left + 2 * mark.width).abs())
    if 2 * farther < @girth and mark.left + mark.width <= @girth { result == farther }
  }

  apart = (2 * mark.left + mark.width - @middle).abs()
  min(apart, 2 * @girth - apart) + mark.width
}
