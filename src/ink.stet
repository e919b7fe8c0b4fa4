// Averages the artwork that falls in each pixel of the photo.
//
// A pixel covers a rectangle of the artwork, which is much wider near a horizon. The rectangles of
// one row share their top and bottom, so the artwork's rows between those are first blended into
// one. Most pixels then lie inside a stretch of one color, and just take that. Running totals give
// the average for the rest.
import ./angles { full_turn }
import ./front { Front, Patch, Run }
import ./light
import ./picture { Pixel, alpha }
import ./row { Row }
import ./turn { Girth }

// The light that a piece of label reflects in red, green and blue, and then its opacity, all from 0
// to `light.full`. The colors are already multiplied by the opacity.
pub type Ink = [u16; 4]

pub const no_ink: Ink = [0; 4]

// Pixels of the photo that have the same ink, from the end of the stroke before them.
pub data Stroke { end: u16, ink: Ink }

// Whether the strokes go from left to right, and end with a row of this many pixels.
pub spec fn fill_a_row(strokes: [Stroke], width: Int) -> Bool {
  strokes.size > 0
    and strokes[strokes.size - 1].end == width
    and strokes[0].end > 0
    and every i in 1..strokes.size { strokes[i - 1].end < strokes[i].end }
}

// The ink of the stroke that a pixel is in.
pub spec fn at(strokes: [Stroke], x: Int) -> Ink {
  if strokes.find_where(stroke => x < stroke.end) is some(i) { strokes[i].ink } else { no_ink }
}

// A column is this wide in the units of a position, so a position is just an angle times the girth.
pub const column = full_turn

// The four numbers of an Ink, added up over some columns. As floats they're one vector with no
// guards, and have far more precision than an Ink needs.
pub type Sums = [F64; 4]

// Columns that all blend to the same sums, from the end of the blend before them.
data Blend {
  sums: Sums,
  end: u16,
  color: Pixel,   // Its color in the top row.
  is_pure: Bool,  // Whether the other rows have that color too.
}

// Pixels that are all inside one color, or beside the label.
data Flat { from: Int, to: Int, ink: Ink }

// The angles at the two edges of a pixel that isn't in a flat.
data Mixed { left: u32, right: u32 }

// Whether a pixel of the bottle is wholly to one side or the other of each patch.
pub spec fn is_beside_label(front: Front, row: Row, x: Int) -> Bool {
  0 <= x < row.width() and every patch in front.patches { is_beside(patch, front.girth, row, x) }
}

// The lengths are in quarter columns, times `full_turn`.
spec fn is_beside(patch: Patch, girth: Int, row: Row, x: Int) -> Bool {
  4 * row.angles.all[x + 1] * girth <= patch.offset * full_turn
    or 4 * row.angles.all[x] * girth >= (patch.offset + 4 * patch.width) * full_turn
}

// Returns the average ink in each of the row's pixels.
pub fn average(front: Front, row: Row, label_length: Size) -> List<Stroke> {
  claim fill_a_row(result, row.width())

  // The bottle is bare beside a short label, and between the two ends of one.
  claim every x in 0..row.width() {
    if is_beside_label(front, row, x) { at(result, x) == no_ink }
  }

  blended = front.patches.map(patch => blend_rows(patch, row, label_length))
  flats = find_flats(front, blended, row)

  mixed = mixed_pixels(flats, row)
  var areas = List<Sums>.filled(mixed.size, [0.0; 4])
  for i, patch in front.patches {
    add_areas(blended[i], start_of(patch), front.girth, mixed, edit areas)
  }

  strokes_of(flats, mixed, areas, front.girth)
}

// A patch's position, from the left horizon.
pub fn start_of(patch: Patch) -> Int { patch.offset * (column / 4) }

// Adds up the artwork's rows that the photo's row covers, each weighted by how much of it is
// covered.
fn blend_rows(patch: Patch, row: Row, label_length: Size) -> List<Blend> {
  // In these units, a row of the artwork is `label_length` high.
  (from, to) = (row.from * patch.rows.size, row.to * patch.rows.size)
  var blends = List<Blend>()
  for y in from / label_length..to.ceil_div(label_length) {
    covered = min((y + 1) * label_length, to) - max(y * label_length, from)
    blends = with_row(blends, patch.rows[y], F64(covered) / F64(to - from))
  }

  blends
}

const lights: [F64; 256] = lights_as_floats()

fn lights_as_floats() -> [F64; 256] {
  var floats = [0.0; 256]
  for code in 0..256 { floats[code] = F64(light.from_srgb(u8(code))) }
  floats
}

// There are no blends before the top row.
simd fn with_row(blends: [Blend], runs: [Run], weight: F64) -> List<Blend> {
  if blends.is_empty() {
    return runs.map(run => {
      Blend {
        sums: plus([0.0; 4], run.color, weight),
        end: run.end,
        color: run.color,
        is_pure: true,
      }
    })
  }

  var merged = List<Blend>(), i = 0, j = 0
  merged.reserve(blends.size + runs.size)
  while i < blends.size {
    (blend, run) = (blends[i], runs[j])
    end = min(blend.end, run.end)
    is_pure = blend.is_pure & (blend.color == run.color)
    merged.push(Blend {
      sums: plus(blend.sums, run.color, weight),
      end,
      color: blend.color,
      is_pure,
    })

    i += Int(blend.end == end)
    j += Int(run.end == end)
  }

  merged
}

inline fn plus(sums: Sums, pixel: Pixel, weight: F64) -> Sums {
  plus_levels(sums, pixel, weight / 255.0)
}

// The weight is for each level of the pixel's opacity.
pub inline fn plus_levels(sums: Sums, pixel: Pixel, weight: F64) -> Sums {
  share = weight * F64(pixel[alpha])
  opaque = [lights[pixel[0]], lights[pixel[1]], lights[pixel[2]], F64(light.full)]
  var total = sums
  for k in 0..4 { total[k] += share * opaque[k] }
  total
}

// The running totals would give the same. Before it's rounded, this is a number of 255ths, which is
// never within their error of a half.
pub fn of_color(color: Pixel) -> Ink {
  var ink = no_ink
  for k in 0..4 {
    opaque = if k == alpha { light.full } else { Int(light.from_srgb(color[k])) }
    ink[k] = u16((opaque * Int(color[alpha]) + 127) / 255)
  }

  ink
}

pub inline fn of_sums(sums: Sums, scale: F64) -> Ink {
  var ink = no_ink
  for k in 0..4 {
    ink[k] = u16((sums[k] * scale + 0.5).to_int_clamped(0, light.full))
  }

  ink
}

// Returns the flats from left to right. The last reaches the row's end, even if it's empty.
fn find_flats(front: Front, blended: [List<Blend>], row: Row) -> List<Flat> {
  claim result.last() == Flat { from: row.width(), to: row.width(), ink: no_ink }
  claim every x in 0..row.width() {
    if is_beside_label(front, row, x) { is_bare(result, x) }
  }

  // A stretch with fewer columns has only a pixel or two, and isn't worth looking for.
  shortest = front.girth / row.width()
  var flats = List<Flat>(), bare_from = 0
  for i, patch in front.patches {
    invariant every x in 0..row.width() {
      if is_beside_label(front, row, x) {
        is_bare(flats, x) or row.angles.all[x] * front.girth >= bare_from
      }
    }

    start = start_of(patch)
    add_flat(edit flats, row, front.girth, bare_from, start, no_ink)
    var from = 0
    for blend in blended[i] {
      to = Int(blend.end)
      if blend.is_pure & (to - from > shortest) {
        ink = of_color(blend.color)
        add_flat(edit flats, row, front.girth, start + from * column, start + to * column, ink)
      }

      from = to
    }

    bare_from = start + patch.width * column
  }

  add_flat(edit flats, row, front.girth, bare_from, front.girth * (full_turn / 2), no_ink)
  flats.push(Flat { from: row.width(), to: row.width(), ink: no_ink })
  flats
}

spec fn is_bare(flats: [Flat], x: Int) -> Bool {
  any flat in flats { flat.from <= x < flat.to and flat.ink == no_ink }
}

// Adds the pixels that are wholly between two positions, if there are any.
inline fn add_flat(
  edit flats: List<Flat>,
  row: Row,
  girth: Girth,
  left: Int,
  right: Int,
  ink: Ink,
) {
  claim (old flats).is_prefix_of(flats)
  claim every x in 0..row.width() {
    if left <= row.angles.all[x] * girth and row.angles.all[x + 1] * girth <= right {
      flats.last() is some(flat) and flat.from <= x < flat.to and flat.ink == ink
    }
  }

  from = row.angles.count_below(left.ceil_div(girth))
  to = row.angles.count_below(right.floor_div(girth) + 1) - 1
  if from < to { flats.push(Flat { from, to, ink }) }
}

simd fn mixed_pixels(flats: [Flat], row: Row) -> List<Mixed> {
  var mixed = List<Mixed>(), done = 0
  for flat in flats {
    var left = u32(row.angles.at(done))
    for x in done..flat.from {
      right = u32(row.angles.at(x + 1))
      mixed.push(Mixed { left, right })
      left = right
    }

    done = flat.to
  }

  mixed
}

// Adds the ink between each pixel's two edges. The patch begins at `start` from the left horizon.
simd fn add_areas(blends: [Blend], start: Int, girth: Girth, mixed: [Mixed], edit areas: [Sums]) {
  require blends.size > 0, areas.size == mixed.size

  last = mixed.last() else return
  needed = ((Int(last.right) * girth - start) / column + 1).clamp(1, blends[blends.size - 1].end)
  totals = running_totals(blends, needed)
  var before = [0.0; 4], edge = -1
  for i, pixel in mixed {
    if pixel.left != edge { before = ink_before(totals, Int(pixel.left) * girth - start) }
    edge = pixel.right
    after = ink_before(totals, Int(pixel.right) * girth - start)
    for k in 0..4 { areas[i][k] += after[k] - before[k] }
    before = after
  }
}

// Returns the total before each of the first `count` columns, and after the last. Multiplying by a
// blend's length would round differently, and so move an average that's exactly a half.
inline fn running_totals(blends: [Blend], count: Int) -> List<Sums> {
  var totals = List<Sums>(), total = [0.0; 4]
  totals.reserve(count + 1)
  totals.push(total)
  for blend in blends {
    for _ in totals.size..=min(Int(blend.end), count) {
      for k in 0..4 { total[k] += blend.sums[k] }
      totals.push(total)
    }
  }

  totals
}

// Returns all the ink to the left of a position, which may be on the bare bottle beside the patch.
inline fn ink_before(totals: [Sums], position: Int) -> Sums {
  require totals.size >= 2

  inside = position.clamp(0, (totals.size - 1) * column)
  whole = min(inside / column, totals.size - 2)
  part = F64(inside - whole * column) / F64(column)
  (left, right) = (totals[whole], totals[whole + 1])
  var sums = [0.0; 4]
  for k in 0..4 { sums[k] = left[k] + (right[k] - left[k]) * part }
  sums
}

simd fn strokes_of(flats: [Flat], mixed: [Mixed], areas: [Sums], girth: Girth) -> List<Stroke> {
  require areas.size == mixed.size, are_in_order(flats)
  claim if flats.last() is some(last) and last.to > 0 { fill_a_row(result, last.to) }
  claim every flat in flats, x in flat.from..flat.to { at(result, x) == flat.ink }

  var strokes = List<Stroke>(), done = 0, next = 0
  strokes.reserve(flats.size + areas.size)
  for i, flat in flats {
    invariant done == if i == 0 { 0 } else { flats[i - 1].to }
    invariant every j in 0..i { flats[j].to <= done and has_stroke(strokes, flats[j]) }

    spec earlier = strokes
    for x in done..flat.from {
      invariant earlier.is_prefix_of(strokes)
      invariant if x == 0 { strokes.is_empty() } else { fill_a_row(strokes, x) }

      (pixel, area) = (mixed[next], areas[next])
      per_column = F64(column) / F64((Int(pixel.right) - Int(pixel.left)) * girth)
      strokes.push(Stroke { end: u16(x + 1), ink: of_sums(area, per_column) })
      next += 1
    }

    if flat.from < flat.to { strokes.push(Stroke { end: u16(flat.to), ink: flat.ink }) }
    done = flat.to
  }

  prove every j in 0..strokes.size {
    every i in 0..j { strokes[i].end < strokes[j].end }
  }

  strokes
}

// This rests on the order of the patches and their runs, and is checked for each row.
fn are_in_order(flats: [Flat]) -> Bool {
  every i, flat in flats {
    (if i == 0 { 0 } else { flats[i - 1].to }) <= flat.from <= flat.to
  }
}

spec fn has_stroke(strokes: [Stroke], flat: Flat) -> Bool {
  flat.from == flat.to or any i, stroke in strokes {
    (if i == 0 { 0 } else { Int(strokes[i - 1].end) }) == flat.from
      and stroke.end == flat.to
      and stroke.ink == flat.ink
  }
}
