// Averages the artwork that falls in each pixel of the photo.
//
// A pixel covers a rectangle of the artwork, which is much wider near a horizon. The rectangles of
// one row share their top and bottom, so the artwork's rows between those are first blended into
// one. Most pixels then lie inside a stretch of one color, and just take that. Running totals give
// the average for the rest.
import ./angles { full_turn }
import ./front { Front, Patch, Run }
import ./light
import ./picture { Pixel, alpha }
import ./surface { Row }
import ./turn { Girth }

// The light that a piece of label reflects in red, green and blue, and then its opacity, all from 0
// to `light.full`. The colors are already multiplied by the opacity.
pub type Ink = [u16; 4]

pub const no_ink: Ink = [0; 4]

// Pixels of the photo that have the same ink, from the end of the stroke before them.
pub data Stroke { end: u16, ink: Ink }

// A column is this wide in the units of a position, so a position is just an angle times the girth.
const column = full_turn

// The four numbers of an Ink, added up over some columns. As floats they're one vector with no
// guards, and have far more precision than an Ink needs.
type Sums = [F64; 4]

// Columns that all blend to the same sums, from the end of the blend before them.
data Blend {
  sums: Sums,
  end: u16,
  color: Pixel,   // Its color in the top row.
  is_pure: Bool,  // Whether the other rows have that color too.
}

// Pixels that are all inside one color, or beside the label.
data Flat { from: Int, to: Int, ink: Ink }

// Returns the average ink in each of the row's pixels.
pub fn average(front: Front, row: Row, label_length: Size) -> List<Stroke> {
  blended = front.patches.map(patch => blend_rows(patch, row, label_length))
  flats = find_flats(front, blended, row)

  var mixed = List<u16>(), done = 0
  for flat in flats {
    for x in done..flat.from { mixed.push(u16(x)) }
    done = flat.to
  }

  var areas = List<Sums>.filled(mixed.size, [0.0; 4])
  for i, patch in front.patches {
    add_areas(blended[i], start_of(patch), row, front.girth, mixed, edit areas)
  }

  strokes_of(flats, areas, row, front.girth)
}

// A patch's position, from the left horizon.
fn start_of(patch: Patch) -> Int { patch.offset * (column / 4) }

// Adds up the artwork's rows that the photo's row covers, each weighted by how much of it is
// covered.
fn blend_rows(patch: Patch, row: Row, label_length: Size) -> List<Blend> {
  // In these units, a row of the artwork is `label_length` high.
  (from, to) = (row.from * patch.rows.size, row.to * patch.rows.size)
  var blends = List<Blend>()
  for y in from / label_length..to.ceil_div(label_length) {
    covered = min((y + 1) * label_length, to) - max(y * label_length, from)
    blends = with_row(blends, patch.rows[y], F64(covered) / F64(to - from))
  }

  blends
}

const lights: [F64; 256] = lights_as_floats()

fn lights_as_floats() -> [F64; 256] {
  var floats = [0.0; 256]
  for code in 0..256 { floats[code] = F64(light.from_srgb(u8(code))) }
  floats
}

// There are no blends before the top row.
simd fn with_row(blends: [Blend], runs: [Run], weight: F64) -> List<Blend> {
  if blends.is_empty() {
    return runs.map(run => {
      Blend {
        sums: plus([0.0; 4], run.color, weight),
        end: run.end,
        color: run.color,
        is_pure: true,
      }
    })
  }

  var merged = List<Blend>(), i = 0, j = 0
  merged.reserve(blends.size + runs.size)
  while i < blends.size {
    (blend, run) = (blends[i], runs[j])
    end = min(blend.end, run.end)
    is_pure = blend.is_pure & (blend.color == run.color)
    merged.push(Blend {
      sums: plus(blend.sums, run.color, weight),
      end,
      color: blend.color,
      is_pure,
    })

    i += Int(blend.end == end)
    j += Int(run.end == end)
  }

  merged
}

inline fn plus(sums: Sums, pixel: Pixel, weight: F64) -> Sums {
  share = weight / 255.0 * F64(pixel[alpha])
  opaque = [lights[pixel[0]], lights[pixel[1]], lights[pixel[2]], F64(light.full)]
  var total = sums
  for k in 0..4 { total[k] += share * opaque[k] }
  total
}

// The running totals would give the same. Before it's rounded, this is a number of 255ths, which is
// never within their error of a half.
pub fn of_color(color: Pixel) -> Ink {
  var ink = no_ink
  for k in 0..4 {
    opaque = if k == alpha { light.full } else { Int(light.from_srgb(color[k])) }
    ink[k] = u16((opaque * Int(color[alpha]) + 127) / 255)
  }

  ink
}

// Returns the flats from left to right. The last reaches the row's end, even if it's empty.
fn find_flats(front: Front, blended: [List<Blend>], row: Row) -> List<Flat> {
  // A stretch with fewer columns has only a pixel or two, and isn't worth looking for.
  shortest = front.girth / row.width()
  var flats = List<Flat>(), bare_from = 0
  for i, patch in front.patches {
    start = start_of(patch)
    add_flat(edit flats, row, front.girth, bare_from, start, no_ink)
    var from = 0
    for blend in blended[i] {
      to = Int(blend.end)
      if blend.is_pure & (to - from > shortest) {
        ink = of_color(blend.color)
        add_flat(edit flats, row, front.girth, start + from * column, start + to * column, ink)
      }

      from = to
    }

    bare_from = start + patch.width * column
  }

  add_flat(edit flats, row, front.girth, bare_from, front.girth * (full_turn / 2), no_ink)
  flats.push(Flat { from: row.width(), to: row.width(), ink: no_ink })
  flats
}

// Adds the pixels that are wholly between two positions, if there are any.
inline fn add_flat(
  edit flats: List<Flat>,
  row: Row,
  girth: Girth,
  left: Int,
  right: Int,
  ink: Ink,
) {
  from = row.angles.count_below(left.ceil_div(girth))
  to = row.angles.count_below(right.floor_div(girth) + 1) - 1
  if from < to { flats.push(Flat { from, to, ink }) }
}

// The total of a patch's first `columns` columns, and which blend has the next.
data Tally { total: Sums = [0.0; 4], columns: Int = 0, next: Int = 0 }

// Adds the ink between the two edges of each mixed pixel.
simd fn add_areas(
  blends: [Blend],
  start: Int,
  row: Row,
  girth: Girth,
  mixed: [u16],
  edit areas: [Sums],
) {
  require blends.size > 0, areas.size == mixed.size

  width = Int(blends[blends.size - 1].end)
  var tally = Tally {}, before = [0.0; 4], edge = -1
  for i, x in mixed {
    if x != edge {
      before = tally.ink_before(blends, width, row.angles.at(x) * girth - start)
    }

    edge = Int(x) + 1
    after = tally.ink_before(blends, width, row.angles.at(edge) * girth - start)
    for k in 0..4 { areas[i][k] += after[k] - before[k] }
    before = after
  }
}

// Returns all the ink to the left of a position, which may be on the bare bottle beside the patch.
// Positions have to come from left to right.
inline fn Tally.ink_before(edit self, blends: [Blend], width: Int, position: Int) -> Sums {
  inside = position.clamp(0, width * column)
  whole = min(inside / column, width - 1)
  var left = @total
  while @columns < whole {
    blend = blends[@next]
    stop = min(Int(blend.end), whole)

    // Multiplying would round differently, and so move an average that's exactly a half.
    for _ in @columns..stop {
      for k in 0..4 { left[k] += blend.sums[k] }
    }

    @columns = stop
    @next += Int(stop == blend.end)
  }

  @total = left
  (part, added) = (F64(inside - whole * column) / F64(column), blends[@next].sums)
  var sums = [0.0; 4]
  for k in 0..4 { sums[k] = left[k] + ((left[k] + added[k]) - left[k]) * part }
  sums
}

// `areas` is for the pixels between the flats.
simd fn strokes_of(flats: [Flat], areas: [Sums], row: Row, girth: Girth) -> List<Stroke> {
  var strokes = List<Stroke>(), done = 0, next = 0
  strokes.reserve(flats.size + areas.size)
  for flat in flats {
    for x in done..flat.from {
      per_column = F64(column) / F64((row.angles.at(x + 1) - row.angles.at(x)) * girth)
      area = areas[next]
      var ink = no_ink
      for k in 0..4 {
        ink[k] = u16((area[k] * per_column + 0.5).to_int_clamped(0, light.full))
      }

      strokes.push(Stroke { end: u16(x + 1), ink })
      next += 1
    }

    if flat.from < flat.to { strokes.push(Stroke { end: u16(flat.to), ink: flat.ink }) }
    done = flat.to
  }

  strokes
}
