// Averages the artwork that falls in each pixel of a level camera's photo.
//
// A pixel covers a rectangle of the artwork, which is much wider near a horizon. The rectangles of
// one row share their top and bottom, so the artwork's rows between those are first blended into
// one. Most pixels then lie inside a stretch of one color, and just take that. Running totals give
// the average for the rest.
import ../angles { full_turn }
import ../front { Front, Patch, Run }
import ../ink { Ink, Stroke, Sums, column, no_ink, of_color }
import ../picture { Pixel }
import ../row { Row }
import ../turn { Girth }

// Columns that all blend to the same sums, from the end of the blend before them.
data Blend {
  sums: Sums,
  end: u16,
  color: Pixel,   // Its color in the top row.
  is_pure: Bool,  // Whether the other rows have that color too.
}

// Pixels that are all inside one color, or beside the label.
data Flat { from: Int, to: Int, ink: Ink }

// The angles at the two edges of a pixel that isn't in a flat.
data Mixed { left: u32, right: u32 }

// Whether a pixel of the bottle is wholly to one side or the other of each patch.
pub spec fn is_beside_label(front: Front, row: Row, x: Int) -> Bool {
  0 <= x < row.width() and every patch in front.patches { is_beside(patch, front.girth, row, x) }
}

// The lengths are in quarter columns, times `full_turn`.
spec fn is_beside(patch: Patch, girth: Int, row: Row, x: Int) -> Bool {
  4 * row.angles.all[x + 1] * girth <= patch.offset * full_turn
    or 4 * row.angles.all[x] * girth >= (patch.offset + 4 * patch.width) * full_turn
}

// Returns the average ink in each of the row's pixels.
pub fn average(front: Front, row: Row, label_length: Size) -> List<Stroke> {
  claim ink.fill_a_row(result, row.width())

  // The bottle is bare beside a short label, and between the two ends of one.
  claim every x in 0..row.width() {
    if is_beside_label(front, row, x) { ink.at(result, x) == no_ink }
  }

  blended = front.patches.map(patch => blend_rows(patch, row, label_length))
  flats = find_flats(front, blended, row)

  mixed = mixed_pixels(flats, row)
  var areas = List<Sums>.filled(mixed.size, [0.0; 4])
  for i, patch in front.patches {
    add_areas(blended[i], ink.start_of(patch), front.girth, mixed, edit areas)
  }

  strokes_of(flats, mixed, areas, front.girth)
}

// Adds up the artwork's rows that the photo's row covers, each weighted by how much of it is
// covered.
fn blend_rows(patch: Patch, row: Row, label_length: Size) -> List<Blend> {
  // In these units, a row of the artwork is `label_length` high.
  (from, to) = (row.from * patch.rows.size, row.to * patch.rows.size)
  var blends = List<Blend>()
  for y in from / label_length..to.ceil_div(label_length) {
    covered = min((y + 1) * label_length, to) - max(y * label_length, from)
    blends = with_row(blends, patch.rows[y], F64(covered) / F64(to - from))
  }

  blends
}

// There are no blends before the top row.
simd fn with_row(blends: [Blend], runs: [Run], weight: F64) -> List<Blend> {
  if blends.is_empty() {
    return runs.map(run => {
      Blend {
        sums: plus([0.0; 4], run.color, weight),
        end: run.end,
        color: run.color,
        is_pure: true,
      }
    })
  }

  var merged = List<Blend>(), i = 0, j = 0
  merged.reserve(blends.size + runs.size)
  while i < blends.size {
    (blend, run) = (blends[i], runs[j])
    end = min(blend.end, run.end)
    is_pure = blend.is_pure & (blend.color == run.color)
    merged.push(Blend {
      sums: plus(blend.sums, run.color, weight),
      end,
      color: blend.color,
      is_pure,
    })

    i += Int(blend.end == end)
    j += Int(run.end == end)
  }

  merged
}

inline fn plus(sums: Sums, pixel: Pixel, weight: F64) -> Sums {
  ink.plus_levels(sums, pixel, weight / 255.0)
}

// Returns the flats from left to right. The last reaches the row's end, even if it's empty.
fn find_flats(front: Front, blended: [List<Blend>], row: Row) -> List<Flat> {
  claim result.last() == Flat { from: row.width(), to: row.width(), ink: no_ink }
  claim every x in 0..row.width() {
    if is_beside_label(front, row, x) { is_bare(result, x) }
  }

  // A stretch with fewer columns has only a pixel or two, and isn't worth looking for.
  shortest = front.girth / row.width()
  var flats = List<Flat>(), bare_from = 0
  for i, patch in front.patches {
    invariant every x in 0..row.width() {
      if is_beside_label(front, row, x) {
        is_bare(flats, x) or row.angles.all[x] * front.girth >= bare_from
      }
    }

    start = ink.start_of(patch)
    add_flat(edit flats, row, front.girth, bare_from, start, no_ink)
    var from = 0
    for blend in blended[i] {
      to = Int(blend.end)
      if blend.is_pure & (to - from > shortest) {
        ink = of_color(blend.color)
        add_flat(edit flats, row, front.girth, start + from * column, start + to * column, ink)
      }

      from = to
    }

    bare_from = start + patch.width * column
  }

  add_flat(edit flats, row, front.girth, bare_from, front.girth * (full_turn / 2), no_ink)
  flats.push(Flat { from: row.width(), to: row.width(), ink: no_ink })
  flats
}

spec fn is_bare(flats: [Flat], x: Int) -> Bool {
  any flat in flats { flat.from <= x < flat.to and flat.ink == no_ink }
}

// Adds the pixels that are wholly between two positions, if there are any.
inline fn add_flat(
  edit flats: List<Flat>,
  row: Row,
  girth: Girth,
  left: Int,
  right: Int,
  ink: Ink,
) {
  claim (old flats).is_prefix_of(flats)
  claim every x in 0..row.width() {
    if left <= row.angles.all[x] * girth and row.angles.all[x + 1] * girth <= right {
      flats.last() is some(flat) and flat.from <= x < flat.to and flat.ink == ink
    }
  }

  from = row.angles.count_below(left.ceil_div(girth))
  to = row.angles.count_below(right.floor_div(girth) + 1) - 1
  if from < to { flats.push(Flat { from, to, ink }) }
}

simd fn mixed_pixels(flats: [Flat], row: Row) -> List<Mixed> {
  var mixed = List<Mixed>(), done = 0
  for flat in flats {
    var left = u32(row.angles.at(done))
    for x in done..flat.from {
      right = u32(row.angles.at(x + 1))
      mixed.push(Mixed { left, right })
      left = right
    }

    done = flat.to
  }

  mixed
}

// Adds the ink between each pixel's two edges. The patch begins at `start` from the left horizon.
simd fn add_areas(blends: [Blend], start: Int, girth: Girth, mixed: [Mixed], edit areas: [Sums]) {
  require blends.size > 0, areas.size == mixed.size

  last = mixed.last() else return
  needed = ((Int(last.right) * girth - start) / column + 1).clamp(1, blends[blends.size - 1].end)
  totals = running_totals(blends, needed)
  var before = [0.0; 4], edge = -1
  for i, pixel in mixed {
    if pixel.left != edge { before = ink_before(totals, Int(pixel.left) * girth - start) }
    edge = pixel.right
    after = ink_before(totals, Int(pixel.right) * girth - start)
    for k in 0..4 { areas[i][k] += after[k] - before[k] }
    before = after
  }
}

// Returns the total before each of the first `count` columns, and after the last. Multiplying by a
// blend's length would round differently, and so move an average that's exactly a half.
inline fn running_totals(blends: [Blend], count: Int) -> List<Sums> {
  var totals = List<Sums>(), total = [0.0; 4]
  totals.reserve(count + 1)
  totals.push(total)
  for blend in blends {
    for _ in totals.size..=min(Int(blend.end), count) {
      for k in 0..4 { total[k] += blend.sums[k] }
      totals.push(total)
    }
  }

  totals
}

// Returns all the ink to the left of a position, which may be on the bare bottle beside the patch.
inline fn ink_before(totals: [Sums], position: Int) -> Sums {
  require totals.size >= 2

  inside = position.clamp(0, (totals.size - 1) * column)
  whole = min(inside / column, totals.size - 2)
  part = F64(inside - whole * column) / F64(column)
  (left, right) = (totals[whole], totals[whole + 1])
  var sums = [0.0; 4]
  for k in 0..4 { sums[k] = left[k] + (right[k] - left[k]) * part }
  sums
}

simd fn strokes_of(flats: [Flat], mixed: [Mixed], areas: [Sums], girth: Girth) -> List<Stroke> {
  require areas.size == mixed.size, are_in_order(flats)
  claim if flats.last() is some(last) and last.to > 0 { ink.fill_a_row(result, last.to) }
  claim every flat in flats, x in flat.from..flat.to { ink.at(result, x) == flat.ink }

  var strokes = List<Stroke>(), done = 0, next = 0
  strokes.reserve(flats.size + areas.size)
  for i, flat in flats {
    invariant done == if i == 0 { 0 } else { flats[i - 1].to }
    invariant every j in 0..i { flats[j].to <= done and has_stroke(strokes, flats[j]) }

    spec earlier = strokes
    for x in done..flat.from {
      invariant earlier.is_prefix_of(strokes)
      invariant if x == 0 { strokes.is_empty() } else { ink.fill_a_row(strokes, x) }

      (pixel, area) = (mixed[next], areas[next])
      per_column = F64(column) / F64((Int(pixel.right) - Int(pixel.left)) * girth)
      strokes.push(Stroke { end: u16(x + 1), ink: ink.of_sums(area, per_column) })
      next += 1
    }

    if flat.from < flat.to { strokes.push(Stroke { end: u16(flat.to), ink: flat.ink }) }
    done = flat.to
  }

  prove every j in 0..strokes.size {
    every i in 0..j { strokes[i].end < strokes[j].end }
  }

  strokes
}

// This rests on the order of the patches and their runs, and is checked for each row.
fn are_in_order(flats: [Flat]) -> Bool {
  every i, flat in flats {
    (if i == 0 { 0 } else { flats[i - 1].to }) <= flat.from <= flat.to
  }
}

spec fn has_stroke(strokes: [Stroke], flat: Flat) -> Bool {
  flat.from == flat.to or any i, stroke in strokes {
    (if i == 0 { 0 } else { Int(strokes[i - 1].end) }) == flat.from
      and stroke.end == flat.to
      and stroke.ink == flat.ink
  }
}
