// One ring of the bottle, as a level camera sees it in a row of the photo. A tilted camera's rings
// are straightened into rows too, to measure their light.
import ./angles { Angles }
import ./bottle { Radius, subpixels }
import ./picture { Edge }
import ./span { Span }

// How much of a pixel the bottle covers, in subpixels.
pub type Coverage = Int where 1 <= it <= subpixels

// It runs from the bottle's left horizon to its right.
pub data Row {
  left: Edge,  // The first column that the bottle reaches into.
  angles: Angles,
  first_coverage: Coverage,
  last_coverage: Coverage,
  radius: Radius,
  from: Size,  // How far down the bottle's side the row starts, from the label's top.
  to: Size,    // This is more than a pixel further if the side slopes.
} where from < to

pub fn Row.width(self) -> Int { @angles.count - 1 }
pub fn Row.right(self) -> Int { @left + @width() }
pub fn Row.columns(self) -> Span { Span { from: @left, to: @right() } }

// How far into the first pixel the left horizon is, in subpixels.
pub fn Row.inset(self) -> Int { subpixels - @first_coverage }

pub inline fn Row.coverage(self, x: Int) -> Coverage {
  if x == 0 { @first_coverage } else if x == @width() - 1 { @last_coverage } else { subpixels }
}

// Whether the row's first and last pixels hold these two horizons, and are covered as far as them.
pub spec fn Row.spans(self, left: Int, right: Int) -> Bool {
  (@left + 1) * subpixels - @first_coverage == left
    and (@right() - 1) * subpixels + @last_coverage == right
}

pub fn map_row(axis: Int, radius: Radius, from: Size, to: Size) -> Row {
  require radius <= axis
  claim (result.from, result.to) == (from, to)
  claim result.radius == radius and result.spans(axis - radius, axis + radius)

  left = (axis - radius) / subpixels
  right = (axis + radius).ceil_div(subpixels)
  Row {
    left,
    angles: Angles(left * subpixels - axis, right - left + 1, radius),
    first_coverage: (left + 1) * subpixels - (axis - radius),
    last_coverage: axis + radius - (right - 1) * subpixels,
    radius,
    from,
    to,
  }
}
