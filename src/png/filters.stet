// PNG's row filters, which store each byte as its difference from a guess (RFC 2083, section 6).
import masks

// The cases are in the order of their numbers in a file.
pub type Filter = unfiltered | sub | up | average | paeth

// Turns a filtered row back into its bytes. `step` is the number of bytes in a pixel, or 1 if a
// pixel has less than a byte.
pub fn undo(filter: Filter, step: Int, above: [u8], edit row: [u8]) {
  require above.size == row.size

  match step {
    1 => undo_pixels<1>(filter, above, edit row)
    2 => undo_pixels<2>(filter, above, edit row)
    3 => undo_pixels<3>(filter, above, edit row)
    4 => undo_pixels<4>(filter, above, edit row)
    6 => undo_pixels<6>(filter, above, edit row)
    8 => undo_pixels<8>(filter, above, edit row)
    else => panic("no kind of PNG has pixels of this size")
  }
}

simd fn undo_pixels<step>(filter: Filter, above: [u8], edit row: [u8]) {
  require above.size == row.size

  match filter {
    :unfiltered => {}
    :sub => undo_sub<step>(above, edit row)
    :up => for i in 0..row.size { row[i] = row[i] +% above[i] }
    :average => _ = add_guesses<step>(above, edit row, 0, false, average)
    :paeth => undo_paeth<step>(above, edit row)
  }
}

// Zeros repeat the pixel before them.
inline fn undo_sub<step>(above: [u8], edit row: [u8]) {
  require above.size == row.size

  var at = 0
  while at < row.size {
    at = add_guesses<step>(above, edit row, at, true, (left, _, _) => left)
    end = at + leading_zeros(row[at..]).round_down(step)
    start = at - step
    while at < end {
      count = min(at - start, end - at)
      row.copy_items(start, at, count)
      at += count
    }
  }
}

// After a pixel that's the same as the one above it, zeros repeat the row above.
inline fn undo_paeth<step>(above: [u8], edit row: [u8]) {
  require above.size == row.size

  var at = 0
  while at < row.size {
    at = add_guesses<step>(above, edit row, at, true, paeth)
    if row[at - step..at] == above[at - step..at] {
      at += copy_over_zeros(above[at..], edit row[at..], step)
    }
  }
}

// Replaces the row's first whole pixels of zeros with those above, and returns their size.
inline fn copy_over_zeros(above: [u8], edit row: [u8], step: Int) -> Size {
  require above.size == row.size, 1 <= step <= 8

  size = leading_zeros(row).round_down(step)
  if size + 64 > row.size {
    row[..size].copy_from(above[..size])
    return size
  }

  // Most runs are short, and a call to copy one would take longer than this.
  var at: Size = 0
  while at + 64 <= size {
    row[at..at + 64].copy_from(above[at..at + 64])
    at += 64
  }

  var last = [u8(0); 64]
  (upper, lower, count) = (above[at..at + 64], row[at..at + 64], u8(size - at))
  for k in 0..64 {
    last[k] = if u8(k) < count { upper[k] } else { lower[k] }
  }

  row[at..at + 64].copy_from(last)
  size
}

// Returns how many zeros the bytes begin with.
pub inline fn leading_zeros(bytes: [u8]) -> Size {
  var at: Size = 0
  while at + 64 <= bytes.size {
    others = masks.bitmask_x64(k => bytes[at + k] != 0)
    if others != 0 { return at + masks.first_set_bit(others) }
    at += 64
  }

  while at < bytes.size and bytes[at] == 0 { at += 1 }
  at
}

// Undoes the filter of each line but the first, which has the row above them. Returns false if a
// line has no such filter.
pub fn undo_lines(step: Int, line_size: Int, edit lines: [u8]) -> Bool {
  require 1 <= step < line_size, lines.size % line_size == 0

  var at = line_size
  while at < lines.size {
    filter = Filter.all.get(lines[at]) else return false
    end = at + rows_together * line_size
    if step is 3 | 4
        and line_size > 16 * step
        and end <= lines.size
        and are_paeth(lines[at..end], line_size) {
      edit rows = lines[at - line_size..end]
      if step == 3 { undo_paeth_rows<3>(edit rows) } else { undo_paeth_rows<4>(edit rows) }
      at = end
    } else {
      undo(filter, step, lines[at - line_size + 1..at], edit lines[at + 1..at + line_size])
      at += line_size
    }
  }

  true
}

const rows_together = 4

fn are_paeth(lines: [u8], line_size: Int) -> Bool {
  lines.chunks(line_size).all(line => line[0] == Int(Filter.paeth))
}

// Undoes four lines of a photo at once, below a line that's done. Each row stays a pixel behind the
// one above it, so that what it needs of that row has only just been worked out.
simd fn undo_paeth_rows<step>(edit lines: [u8]) {
  size = lines.size / (1 + rows_together)
  width = size / step
  for row in 1..=rows_together {
    undo_paeth_at<step>(edit lines, size, row, 0, rows_together + 1 - row)
  }

  // Each row has four lanes. Its next pixel is this far after the last row's.
  stride = size - step
  var left: [Wide; 16] = [0; 16], corner: [Wide; 16] = [0; 16]
  first = 1 + (rows_together - 1) * step
  (lefts, corners) = (pixels_at(lines, first + size, stride), pixels_at(lines, first, stride))
  for k in 0..16 { left[k] = i16(lefts[k]) }
  for k in 0..16 { corner[k] = i16(corners[k]) }

  for x in rows_together..width - 1 {
    at = 1 + x * step
    (filtered, top) = (pixels_at(lines, at + size, stride), lines[at..at + 16])
    var up: [Wide; 16] = [0; 16], undone = [u8(0); 16]
    for k in 0..16 {
      up[k] = if k < 4 { i16(top[k]) } else { left[(k + 12) % 16] }
    }

    for k in 0..16 {
      left[k] = (i16(filtered[k]) + paeth(left[k], up[k], corner[k])) & 255
    }

    for k in 0..16 { undone[k] = u8(left[k]) }
    for row in 0..rows_together {
      store_pixel<step>(edit lines, at + size + row * stride, u64(undone.load_le32(4 * row)))
    }

    corner = up
  }

  for row in 1..=rows_together {
    undo_paeth_at<step>(edit lines, size, row, width - row, width)
  }
}

inline fn pixels_at(lines: [u8], at: Int, stride: Int) -> [u8; 16] {
  var words = [u32(0); rows_together], bytes = [u8(0); 16]
  for row in 0..rows_together { words[row] = lines.load_le32(at + row * stride) }
  for row in 0..rows_together { bytes.store_le32(4 * row, words[row]) }
  bytes
}

// Undoes a few of one line's pixels, at the ends where the rows are out of step.
fn undo_paeth_at<step>(edit lines: [u8], size: Int, row: Int, from: Int, to: Int) {
  start = row * size + 1
  for i in start + from * step..start + to * step {
    (left, corner) = if i < start + step {
      (u8(0), u8(0))
    } else {
      (lines[i - step], lines[i - size - step])
    }

    lines[i] = lines[i] +% u8(paeth(i16(left), i16(lines[i - size]), i16(corner)))
  }
}

inline fn store_pixel<step>(edit row: [u8], at: Int, pixel: u64) {
  require 0 <= at, at + step <= row.size

  for k in 0..step by 2 {
    bytes = pixel >> (8 * k)
    if k + 2 <= step {
      row.store_le16(at + k, u16.wrap(bytes))
    } else {
      row[at + k] = u8.wrap(bytes)
    }
  }
}

// A byte, in a lane that has room for sums and differences.
type Wide = i16 where 0 <= it <= 255

// Undoes at least the pixel at `from`, and returns where it stopped. Each pixel depends on the one
// before it, so that one is kept in a vector, whose spare lanes work on whatever comes next.
inline fn add_guesses<step>(
  above: [u8],
  edit row: [u8],
  from: Size,
  stops_at_zeros: Bool,
  guess: fn(Wide, Wide, Wide) -> Wide,
) -> Size {
  require above.size == row.size, from + step <= row.size

  var left: [Wide; 8] = [0; 8], corner: [Wide; 8] = [0; 8], at = from
  if from >= step {
    for k in 0..step {
      (left[k], corner[k]) = (i16(row[from - step + k]), i16(above[from - step + k]))
    }
  }

  while at + 16 <= row.size {
    var up: [Wide; 8] = [0; 8], filtered: [Wide; 8] = [0; 8], undone = [u8(0); 8]
    for k in 0..8 { up[k] = i16(above[at + k]) }
    for k in 0..8 { filtered[k] = i16(row[at + k]) }
    for k in 0..8 {
      left[k] = (filtered[k] + guess(left[k], up[k], corner[k])) & 255
    }

    for k in 0..8 { undone[k] = u8(left[k]) }
    store_pixel<step>(edit row, at, undone.load_le64(0))
    corner = up
    at += step
    if stops_at_zeros and row.load_le64(at) == 0 { return at }
  }

  while at < row.size {
    for i in at..at + step {
      (before, diagonal) = if at == 0 { (u8(0), u8(0)) } else { (row[i - step], above[i - step]) }
      row[i] = row[i] +% u8(guess(i16(before), i16(above[i]), i16(diagonal)))
    }

    at += step
  }

  at
}

inline fn average(left: Wide, up: Wide, _corner: Wide) -> Wide { (left + up) >> 1 }

// Returns whichever neighbor is nearest to `left + up - corner`, in few steps that wait for `left`.
inline fn paeth(left: Wide, up: Wide, corner: Wide) -> Wide {
  claim result == paeth_as_specified(left, up, corner)

  (low, high) = (min(left, up), max(left, up))
  threshold = (3 * corner - up) - left

  // Both tests pass only if all three are equal.
  rise = if threshold > low { 0 } else { high - corner }
  fall = if high > threshold { 0 } else { low - corner }
  corner + rise + fall
}

spec fn paeth_as_specified(a: Int, b: Int, c: Int) -> Int {
  p = a + b - c
  (pa, pb, pc) = ((p - a).abs(), (p - b).abs(), (p - c).abs())
  if pa <= pb and pa <= pc { a } else if pb <= pc { b } else { c }
}

// A row's line in a file, as the standard defines it: its filter, and then its filtered bytes.
pub spec fn line_of(filter: Filter, step: Int, above: [u8], row: [u8]) -> [u8] {
  claim result.size == 1 + row.size and result[0] == Int(filter)
  claim every i, byte in row {
    result[1 + i] == u8.wrap(byte - guess_for(filter, step, above, row, i))
  }

  [u8(Int(filter))]
    + range_list(0, row.size).map(i => u8.wrap(row[i] - guess_for(filter, step, above, row, i)))
}

spec fn guess_for(filter: Filter, step: Int, above: [u8], row: [u8], i: Int) -> Int {
  (left, up, corner) =
    (Int(row.get(i - step) else 0), Int(above.get(i) else 0), Int(above.get(i - step) else 0))
  match filter {
    :unfiltered => 0
    :sub => left
    :up => up
    :average => (left + up) / 2
    :paeth => paeth_as_specified(left, up, corner)
  }
}

// Writes a row's filter and then its filtered bytes.
pub simd fn apply(filter: Filter, step: Int, above: [u8], row: [u8], edit line: [u8]) {
  require 1 <= step <= row.size, above.size == row.size, line.size == 1 + row.size
  claim line == line_of(filter, step, above, row)

  line[0] = u8(Int(filter))
  edit filtered = line[1..]
  match filter {
    :unfiltered => filtered.copy_from(row)
    :sub => subtract_guesses(step, above, row, edit filtered, (left, _, _) => left)
    :up => subtract_above(above, row, edit filtered)
    :average => subtract_guesses(step, above, row, edit filtered, average)
    :paeth => subtract_guesses(step, above, row, edit filtered, paeth)
  }
}

pub simd fn subtract_above(above: [u8], row: [u8], edit filtered: [u8]) {
  require above.size == row.size, filtered.size == row.size
  claim every i, byte in row { filtered[i] == byte -% above[i] }

  for i in 0..row.size { filtered[i] = row[i] -% above[i] }
}

inline fn subtract_guesses(
  step: Int,
  above: [u8],
  row: [u8],
  edit filtered: [u8],
  guess: fn(Wide, Wide, Wide) -> Wide,
) {
  require 1 <= step <= row.size, above.size == row.size, filtered.size == row.size
  claim every i, byte in row {
    (left, corner) = if i < step { (u8(0), u8(0)) } else { (row[i - step], above[i - step]) }
    filtered[i] == byte -% u8(guess(i16(left), i16(above[i]), i16(corner)))
  }

  for i in 0..step { filtered[i] = row[i] -% u8(guess(0, i16(above[i]), 0)) }
  for i in 0..row.size - step {
    filtered[i + step] =
      row[i + step] -% u8(guess(i16(row[i]), i16(above[i + step]), i16(above[i])))
  }
}

// Returns the filter that leaves this row in the fewest bits. For grain that's usually the average.
pub fn best(step: Int, above: [u8], row: [u8]) -> Filter {
  var line = List.filled(1 + row.size, u8(0))
  choices: [Filter; 5] = [:paeth, :up, :sub, :average, :unfiltered]
  choices.min_by(filter => {
    apply(filter, step, above, row, edit line)
    var counts = [0; 256]
    for byte in line[1..] { counts[byte] += 1 }
    counts.sum(count => if count == 0 {
      0.0
    } else {
      F64(count) * (F64(row.size) / F64(count)).ln()
    })
  }) else panic("there are five")
}
