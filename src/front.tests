import ./png/pictures { Picture }
import ./samples

// Returns each patch's offset and columns, for artwork in which a pixel's red is its column.
fn seen(width: Int, girth: Girth, middle: Size) -> List<(Int, List<u8>)> {
  pixels = List<Pixel>.filled_by(2 * width, i => [u8(i % width), 0, 0, 255])
  turn = Turn { girth, outer_width: min(width, girth), middle }
  samples.front_of(Picture { width, height: 2, pixels }, turn).patches
    .map(patch => { (patch.offset, patch.rows[1].map(run => run.color[0])) })
}

test "half of a full wrap is in view" { expect seen(8, 8, 8) == [(0, [2, 3, 4, 5])] }

test "a column that a horizon crosses is in view" {
  expect seen(8, 8, 7) == [(-2, [1, 2, 3, 4, 5])]
}

test "a short label starts some way from the horizon" { expect seen(2, 40, 2) == [(36, [0, 1])] }

test "the label's other end is in view across the seam" {
  expect seen(11, 12, 2) == [(0, [10]), (8, [0, 1, 2, 3])]
  expect seen(11, 12, 22) == [(0, [8, 9, 10]), (16, [0, 1])]
}

test "an overlap is tucked under the left end" {
  expect seen(10, 8, 14) == [(0, [5, 6, 7]), (12, [0])]
}

test "a run of one color ends wherever the color does" {
  (length, clear) = (each(1..40), [u8(0); 4])
  pixels = List.filled_by(40, x => if x < length { [0, 0, 0, 1] } else { clear })
  expect runs_of(pixels)
    == [Run { end: u16(length), color: [0, 0, 0, 1] }, Run { end: 40, color: clear }]
}

test "the commonest color is found, wherever it is" {
  (ground, from) = ([u8(9); 4], each(0..8))
  pixels = List.filled_by(16, x => if from <= x < from + 9 { ground } else { [u8(x % 2); 4] })
  turn = Turn { girth: 40, outer_width: 16, middle: 16 }
  expect samples.front_of(Picture { width: 16, height: 1, pixels }, turn).commonest_color()
    == ground
}
