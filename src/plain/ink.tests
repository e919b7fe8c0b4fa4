// The plain version of ../level/averaging.stet, which averages every pixel in the same way.
import ../angles { Angle, full_turn }
import ../light
import ../picture { Pixel, alpha }
import ../png/pictures { Picture }
import ../row { Row }
import ../turn { Girth }
import ./front { Front }

// The light that a piece of label reflects in red, green and blue, and then its opacity, all from 0
// to `light.full`. The colors are already multiplied by the opacity.
pub type Ink = [u16; 4]

// A column is this wide in the units of a position, so a position is just an angle times the girth.
const column = full_turn

// The four numbers of an Ink, added up over some columns. As floats they're one vector with no
// guards, and have far more precision than an Ink needs.
type Sums = [F64; 4]

// Returns the average ink in each of the row's pixels.
pub fn average(front: Front, row: Row, label_length: Size) -> List<Ink> {
  angles = List<Angle>.filled_by(row.angles.count, edge => u32(row.angles.at(edge)))
  var areas = List<Sums>.filled(row.width(), [0.0; 4])
  for patch in front.patches {
    var totals = List<Sums>.filled(patch.picture.width + 1, [0.0; 4])
    blend_rows(patch.picture, row, label_length, edit totals[1..])
    accumulate(edit totals)
    add_areas(totals, patch.offset * (column / 4), angles, front.girth, edit areas)
  }

  var inks = List<Ink>.filled(row.width(), [0; 4])
  divide(areas, angles, front.girth, edit inks)
  inks
}

// Adds up the artwork's rows that the photo's row covers, each weighted by how much of it is
// covered.
fn blend_rows(artwork: Picture, row: Row, label_length: Size, edit blended: [Sums]) {
  // In these units, a row of the artwork is `label_length` high.
  (from, to) = (row.from * artwork.height, row.to * artwork.height)
  for y in from / label_length..to.ceil_div(label_length) {
    covered = min((y + 1) * label_length, to) - max(y * label_length, from)
    add_row(artwork.row(y), F64(covered) / F64(to - from), edit blended)
  }
}

const lights: [F64; 256] = lights_as_floats()

fn lights_as_floats() -> [F64; 256] {
  var floats = [0.0; 256]
  for code in 0..256 { floats[code] = F64(light.from_srgb(u8(code))) }
  floats
}

fn add_row(pixels: [Pixel], weight: F64, edit blended: [Sums]) {
  require blended.size == pixels.size

  for x, pixel in pixels {
    share = weight / 255.0 * F64(pixel[alpha])
    opaque = [lights[pixel[0]], lights[pixel[1]], lights[pixel[2]], F64(light.full)]
    var sums = blended[x]
    for k in 0..4 { sums[k] += share * opaque[k] }
    blended[x] = sums
  }
}

// Replaces each blended column with the total of it and those before it.
fn accumulate(edit columns: [Sums]) {
  var total = [0.0; 4]
  for edit sums in columns {
    for k in 0..4 { total[k] += sums[k] }
    sums = total
  }
}

// Adds the ink between each pixel's two edges. The patch begins at `start` from the left horizon.
fn add_areas(totals: [Sums], start: Int, angles: [Angle], girth: Girth, edit areas: [Sums]) {
  require totals.size >= 2, angles.size == areas.size + 1

  var before = ink_before(totals, Int(angles[0]) * girth - start)
  for x in 0..areas.size {
    after = ink_before(totals, Int(angles[x + 1]) * girth - start)
    for k in 0..4 { areas[x][k] += after[k] - before[k] }
    before = after
  }
}

// Returns all the ink to the left of a position, which may be on the bare bottle beside the patch.
fn ink_before(totals: [Sums], position: Int) -> Sums {
  require totals.size >= 2

  inside = position.clamp(0, (totals.size - 1) * column)
  whole = min(inside / column, totals.size - 2)
  part = F64(inside - whole * column) / F64(column)
  (left, right) = (totals[whole], totals[whole + 1])
  var sums = [0.0; 4]
  for k in 0..4 { sums[k] = left[k] + (right[k] - left[k]) * part }
  sums
}

fn divide(areas: [Sums], angles: [Angle], girth: Girth, edit inks: [Ink]) {
  require angles.size == areas.size + 1, inks.size == areas.size

  for x, area in areas {
    per_column = F64(column) / F64((Int(angles[x + 1]) - Int(angles[x])) * girth)
    var ink = [u16(0); 4]
    for k in 0..4 {
      ink[k] = u16((area[k] * per_column + 0.5).to_int_clamped(0, light.full))
    }

    inks[x] = ink
  }
}
