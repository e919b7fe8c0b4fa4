// The integer tables that say where each of the label's pixels is on the bottle. They depend only
// on the bottle, so a whole batch shares them.
import math { tau }
import parallel
import ../bottle { Bottle, Radius, subpixels }
import ../fit { below_photo, outside_photo }
import ../lines { Mistake }
import ../picture { Edge, Side }
import ../row { Row, map_row }

pub type Surface {
  pub readonly top: Edge,
  pub readonly rows: List<Row>,
  pub readonly widest: Radius,
  pub readonly length: Size where it > 0,  // The label's height, measured along the bottle's side.
}
  // The rows share out the label's height, and none is wider than the widest.
  claim @rows.last()?.to == @length and every i, row in @rows {
    row.radius <= @widest and row.from == if i == 0 { 0 } else { @rows[i - 1].to }
  }

pub fn Surface.new(bottle: Bottle, photo_width: Side, photo_height: Side) -> Surface fails Mistake {
  claim if succeeds {
    result.top == bottle.top and result.bottom() == bottle.bottom <= photo_height
  }

  // A row has exactly the columns that the bottle reaches into, halfway down that row.
  claim if succeeds {
    every i, row in result.rows {
      row.radius == bottle.radius_at((bottle.top + i) * subpixels + subpixels / 2)
        and row.spans(bottle.axis - row.radius, bottle.axis + row.radius)
        and row.right() <= photo_width
    }
  }

  // Sizes are measured against a radius that the label really has.
  claim if succeeds {
    any row in result.rows { row.radius == result.widest }
  }

  if bottle.bottom > photo_height { fail below_photo(photo_height) }

  count = bottle.bottom - bottle.top
  radii = List.filled_by(count, i => bottle.radius_at((bottle.top + i) * subpixels + subpixels / 2))
  widest = radii.max() else panic("a label has a row")
  if widest > bottle.axis or bottle.axis + widest > photo_width * subpixels {
    fail outside_photo(photo_width)
  }

  depths = depths_along_side(bottle)
  rows = parallel.filled_by(count, i => map_row(bottle.axis, radii[i], depths[i], depths[i + 1]))
  Surface { top: bottle.top, rows, widest, length: depths[count] }
}

pub fn Surface.bottom(self) -> Int { @top + @rows.size }

// Returns the distance from the label's top to each row's top, and then to the label's bottom.
fn depths_along_side(bottle: Bottle) -> List<Size> {
  claim result.size == 1 + bottle.bottom - bottle.top and result[0] == 0

  var depths: List<Size> = [0], depth = 0
  for y in bottle.top..bottle.bottom {
    flare = bottle.radius_at((y + 1) * subpixels) - bottle.radius_at(y * subpixels)
    depth += (subpixels * subpixels + flare * flare).isqrt()
    depths.push(depth)
  }

  depths
}

// Returns how many columns would go once around the bottle, in artwork with this many rows. The
// artwork is as high as the label, and has its true proportions where the bottle is widest.
pub fn Surface.girth(self, artwork_height: Side) -> Int {
  columns = tau * F64(@widest) * F64(artwork_height) / F64(@length)
  columns.ceil().to_int() else panic("all three numbers are positive and bounded")
}
