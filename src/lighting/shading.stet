// Turns the bottle's matte light into the label's shades, which are smoothed down its side.
import parallel
import ../bottle { subpixels }
import ../light { Light }
import ../row { Row }

// Shading is averaged over this many rows to each side. Otherwise the grain of a dark bottle would
// be magnified into stripes on a pale label.
const smoothing_rows = 6

// A black bottle says little about its shading, so this much light is added to what's compared.
const faint = light.full / 100

// The label has its own colors where the bottle is this bright, among its matte pixels.
const fully_lit_percentile = 90

// Returns the shade at each pixel of each row, given its matte light.
pub fn shades(rows: [Row], mattes: [List<Light>]) -> List<List<Light>> {
  shades_against(mattes.map(row => row[..]), rows, mattes)
}

// The same, where `seen` is a fair sample of the matte light that's in the photo.
pub fn shades_against(seen: [[Light]], rows: [Row], mattes: [List<Light>]) -> List<List<Light>> {
  require seen.size > 0, mattes.size == rows.size

  fully_lit = fully_lit_brightness(seen)
  var shade_of = List.filled(light.full + 1, u16(light.full))
  for matte in 0..fully_lit {
    shade_of[matte] = u16((matte + faint) * light.full / (fully_lit + faint))
  }

  parallel.filled_by(rows.size, i => smooth_mattes(rows, mattes, i).map(matte => shade_of[matte]))
}

// Averages each of a row's mattes with those that are at the same angle in the rows nearby.
simd fn smooth_mattes(rows: [Row], mattes: [List<Light>], index: Int) -> List<Light> {
  row = rows[index]
  (from, to) = (max(index - smoothing_rows, 0), min(index + smoothing_rows + 1, rows.size))
  var totals = List.filled(row.width(), u32(0))
  for near in from..to {
    // These are positions in the other row, in 65,536ths of a pixel.
    step = (rows[near].radius << 16) / row.radius
    first = (rows[near].inset() << 16) + (subpixels / 2 - row.inset()) * step
    add_stretched(mattes[near], first / subpixels, step, edit totals)
  }

  // Dividing by a constant is far quicker, and nearly every row has all of its neighbors.
  if to - from == 2 * smoothing_rows + 1 {
    totals.map(total => u16.wrap(total / (2 * smoothing_rows + 1)))
  } else {
    totals.map(total => u16(total / u32(to - from)))
  }
}

// The middle of a pixel that a horizon crosses may be off the bottle, and then takes the row's end.
inline fn add_stretched(mattes: [Light], first: Int, step: Int, edit totals: [u32]) {
  require mattes.size > 0

  // The rows' widths are usually so close that long stretches line up pixel for pixel.
  drift = step - (1 << 16)
  var x = 0
  while x < totals.size {
    position = first + x * step
    (source, within) = (position >> 16, position & 0xffff)
    if drift.abs() < 1 << 12 and 0 <= source < mattes.size {
      slack = if drift > 0 { 0xffff - within } else { within }
      lined_up = if drift == 0 { totals.size } else { slack / drift.abs() + 1 }
      count = min(lined_up, min(totals.size - x, mattes.size - source))
      add_each(mattes[source..source + count], edit totals[x..x + count])
      x += count
    } else {
      totals[x] += u32(mattes[source.clamp(0, mattes.size - 1)])
      x += 1
    }
  }
}

inline fn add_each(mattes: [Light], edit totals: [u32]) {
  require totals.size == mattes.size

  for x in 0..totals.size { totals[x] += u32(mattes[x]) }
}

fn fully_lit_brightness(rows: [[Light]]) -> Int {
  counts = parallel.fold(
    rows.size,
    min(rows.size.ceil_div(256), 4),
    List.filled(light.full + 1, u32(0)),
    (edit counts, i) => {
      for matte in rows[i] { counts[matte] += 1 }
    },
    (edit counts, take more) => {
      for matte, count in more { counts[matte] += count }
    },
  )

  var wanted = (rows.sum(row => row.size) * fully_lit_percentile).ceil_div(100)
  for brightness, count in counts {
    wanted -= count
    if wanted <= 0 { return brightness }
  }

  panic("the counts add up to all of the pixels")
}
