// PNG's row filters, which store each byte as its difference from a guess (RFC 2083, section 6).

// The cases are in the order of their numbers in a file.
pub type Filter = unfiltered | sub | up | average | paeth

// Turns a filtered row back into its bytes. `step` is the number of bytes in a pixel, or 1 if a
// pixel has less than a byte.
pub fn undo(filter: Filter, step: Int, above: [u8], edit row: [u8]) {
  require above.size == row.size

  match step {
    1 => undo_pixels<1>(filter, above, edit row)
    2 => undo_pixels<2>(filter, above, edit row)
    3 => undo_pixels<3>(filter, above, edit row)
    4 => undo_pixels<4>(filter, above, edit row)
    6 => undo_pixels<6>(filter, above, edit row)
    8 => undo_pixels<8>(filter, above, edit row)
    else => panic("no kind of PNG has pixels of this size")
  }
}

fn undo_pixels<step>(filter: Filter, above: [u8], edit row: [u8]) {
  require above.size == row.size

  match filter {
    :unfiltered => {}
    :sub => add_guesses<step>(above, edit row, (left, _, _) => left)
    :up => for i in 0..row.size { row[i] = row[i] +% above[i] }
    :average => add_guesses<step>(above, edit row, (left, up, _) => u8((Int(left) + Int(up)) / 2))
    :paeth => add_guesses<step>(above, edit row, paeth)
  }
}

// Each pixel depends on the one before it, so that one is kept in registers.
inline fn add_guesses<step>(above: [u8], edit row: [u8], guess: fn(u8, u8, u8) -> u8) {
  require above.size == row.size

  var left = [u8(0); step], corner = [u8(0); step], at: Size = 0
  while at + step <= row.size {
    for k in 0..step {
      left[k] = row[at + k] +% guess(left[k], above[at + k], corner[k])
      corner[k] = above[at + k]
      row[at + k] = left[k]
    }

    at += step
  }
}

// Returns whichever neighbor is nearest to `left + up - corner`.
inline fn paeth(left: u8, up: u8, corner: u8) -> u8 {
  claim result == paeth_as_specified(left, up, corner)

  down = i16(up) - i16(corner)
  across = i16(left) - i16(corner)
  from_corner = (down + across).abs()
  other = if across.abs() <= from_corner { up } else { corner }
  if down.abs() <= min(across.abs(), from_corner) { left } else { other }
}

spec fn paeth_as_specified(a: Int, b: Int, c: Int) -> Int {
  p = a + b - c
  (pa, pb, pc) = ((p - a).abs(), (p - b).abs(), (p - c).abs())
  if pa <= pb and pa <= pc { a } else if pb <= pc { b } else { c }
}

// Writes a row's filter and then its filtered bytes. A row with nothing above it is filtered so
// that it reads the same whatever is put there later.
pub simd fn apply(step: Int, above: [u8]?, row: [u8], edit line: [u8]) {
  require 1 <= step <= row.size, line.size == 1 + row.size

  edit filtered = line[1..]
  if above is some(upper) {
    for i in 0..step { filtered[i] = row[i] -% upper[i] }
    subtract_paeth(upper, row, step, edit filtered[step..])
    line[0] = u8(Int(Filter.paeth))
  } else {
    filtered[..step].copy_from(row[..step])
    for i in step..row.size { filtered[i] = row[i] -% row[i - step] }
    line[0] = u8(Int(Filter.sub))
  }
}

inline fn subtract_paeth(above: [u8], row: [u8], step: Int, edit filtered: [u8]) {
  require above.size == row.size, 1 <= step <= row.size, filtered.size == row.size - step

  for i in 0..filtered.size {
    filtered[i] = row[i + step] -% paeth(row[i], above[i + step], above[i])
  }
}
