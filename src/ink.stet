// Averages the artwork that falls in each pixel of the photo.
//
// A pixel covers a rectangle of the artwork, which is much wider near a horizon. The rectangles of
// one row share their top and bottom, so the artwork's rows between those are first blended into
// one. Running totals of that then give each average in the same time, however wide it is.
import ./front { Front, Patch }
import ./light
import ./picture { Picture, Pixel, alpha }
import ./surface { Angle, Row, turn_bits }

// The light that a piece of label reflects in red, green and blue, and then its opacity, all from 0
// to `light.full`. The colors are already multiplied by the opacity.
pub type Ink = [u16; 4]

// An angle times the girth is a position in 2^22ths of a column, with no rounding.
const column_bits = turn_bits

// The weights of the rows that are blended add up to 2^16.
const weight_bits = 16

// The same four numbers as an Ink, times 255, and added up over some columns or rows.
type Sums = [u64; 4]

// Returns the average ink in each of the row's pixels.
pub fn average(front: Front, row: Row, label_length: Size) -> List<Ink> {
  var areas = List<Sums>.filled(row.width(), [0; 4])
  for patch in front.patches {
    var totals = List<Sums>.filled(patch.picture.width + 1, [0; 4])
    blend_rows(patch.picture, row, label_length, edit totals[1..])
    accumulate(edit totals)
    add_areas(totals, patch.offset * (1 << (column_bits - 2)), row.angles, front.girth, edit areas)
  }

  var inks = List<Ink>.filled(row.width(), [0; 4])
  divide(areas, row.angles, front.girth, edit inks)
  inks
}

// Adds up the artwork's rows that the photo's row covers, each weighted by how much of it is
// covered.
fn blend_rows(artwork: Picture, row: Row, label_length: Size, edit blended: [Sums]) {
  // In these units, a row of the artwork is `label_length` high.
  (from, to) = (row.from * artwork.height, row.to * artwork.height)

  // Rounding the running total, and not each weight, makes the weights add up exactly.
  var given = 0
  for y in from / label_length..to.ceil_div(label_length) {
    due = ((min((y + 1) * label_length, to) - from) << weight_bits) / (to - from)
    add_row(artwork.row(y), due - given, edit blended)
    given = due
  }
}

simd fn add_row(pixels: [Pixel], weight: Int, edit blended: [Sums]) {
  require blended.size == pixels.size, 0 <= weight <= 1 << weight_bits

  for x, pixel in pixels {
    share = u64(weight * Int(pixel[alpha]))
    for k in 0..3 { blended[x][k] += share * u64(light.from_srgb(pixel[k])) }
    blended[x][alpha] += share * light.full
  }
}

// Replaces each blended column with the total of it and those before it.
simd fn accumulate(edit columns: [Sums]) {
  var total = [u64(0); 4]
  for edit column in columns {
    for k in 0..4 { total[k] += column[k] >> weight_bits }
    column = total
  }
}

// Adds the ink between each pixel's two edges. The patch begins at `start` from the left horizon.
simd fn add_areas(totals: [Sums], start: Int, angles: [Angle], girth: Int, edit areas: [Sums]) {
  require angles.size == areas.size + 1

  var before = ink_before(totals, Int(angles[0]) * girth - start)
  for x in 0..areas.size {
    after = ink_before(totals, Int(angles[x + 1]) * girth - start)
    for k in 0..4 { areas[x][k] += after[k] - before[k] }
    before = after
  }
}

// Returns all the ink to the left of a position, which may be on the bare bottle beside the patch.
inline fn ink_before(totals: [Sums], position: Int) -> Sums {
  columns = totals.size - 1
  inside = position.clamp(0, columns << column_bits)
  column = min(inside >> column_bits, columns - 1)
  part = u64(inside - (column << column_bits))
  var sums = [u64(0); 4]
  for k in 0..4 {
    sums[k] =
      (totals[column][k] << column_bits) + (totals[column + 1][k] - totals[column][k]) * part
  }

  sums
}

simd fn divide(areas: [Sums], angles: [Angle], girth: Int, edit inks: [Ink]) {
  require angles.size == areas.size + 1, inks.size == areas.size

  for x, area in areas {
    whole = u64(angles[x + 1] - angles[x]) * u64(girth) * 255
    for k in 0..4 { inks[x][k] = u16((area[k] + whole / 2) / whole) }
  }
}
