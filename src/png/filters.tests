import random

fn undone(filter: Filter, step: Int, above: [u8], filtered: [u8]) -> List<u8> {
  var row = copy filtered
  undo(filter, step, above, edit row)
  row
}

test undone {
  :unfiltered, 1, [9, 9, 9], [1, 2, 3]      => [1, 2, 3]
  :sub, 1, [9, 9, 9], [1, 2, 255]           => [1, 3, 2]
  :sub, 2, [9, 9, 9, 9], [1, 2, 3, 4]       => [1, 2, 4, 6]
  :up, 1, [9, 8, 7], [1, 2, 255]            => [10, 10, 6]
  :average, 1, [255, 255, 0], [100, 0, 1]   => [227, 241, 121]
  :paeth, 1, [10, 50, 52, 0], [1, 40, 0, 0] => [11, 90, 90, 52]
}

fn plain_guess(filter: Filter, left: Int, up: Int, corner: Int) -> Int {
  match filter {
    :unfiltered => 0
    :sub => left
    :up => up
    :average => (left + up) / 2
    :paeth =>
      [left, up, corner].min_by(near => (left + up - corner - near).abs()) else panic("three")
  }
}

fn plain_undone(filter: Filter, step: Int, above: [u8], filtered: [u8]) -> List<u8> {
  var row = copy filtered
  for i in 0..row.size {
    (left, corner) = if i < step { (u8(0), u8(0)) } else { (row[i - step], above[i - step]) }
    row[i] = u8.wrap(row[i] + plain_guess(filter, left, above[i], corner))
  }

  row
}

// From all noise to nearly all zeros.
fn sparse_noise(size: Int, edit rng: random.Rng) -> List<u8> {
  rarity = 1 << rng.below(8)
  List.filled_by(size, _ => if rng.below(rarity) == 0 { u8(rng.below(256)) } else { 0 })
}

test "each filter is undone as the standard says, with or without runs of zeros" (seed: Int) {
  var rng = random.new(seed)
  for step in [1, 2, 3, 4, 6, 8] {
    size = step * (1 + rng.below(100))
    (above, filtered) = (sparse_noise(size, edit rng), sparse_noise(size, edit rng))
    for filter in Filter.all {
      expect undone(filter, step, above, filtered) == plain_undone(filter, step, above, filtered)
    }
  }
}

test "lines are undone the same, whether or not four of Paeth come together" (seed: Int) {
  var rng = random.new(seed)
  step = each(2, 3, 4)
  size = step * (1 + rng.below(60))
  var above = sparse_noise(size, edit rng)
  var lines = [u8(0)] + above, expected = copy lines
  for _ in 0..rng.below(15) {
    filter = if rng.below(5) > 0 { Filter.paeth } else { Filter.all[rng.below(5)] }
    filtered = sparse_noise(size, edit rng)
    above = plain_undone(filter, step, above, filtered)
    lines.extend([u8(Int(filter))] + filtered)
    expected.extend([u8(Int(filter))] + above)
  }

  expect undo_lines(step, 1 + size, edit lines) and lines == expected
}

test "each filter that's applied can be undone" (seed: Int, filter: Filter) {
  var rng = random.new(seed)
  step = each(3, 4)
  size = step * (1 + rng.below(100))
  (above, row) = (sparse_noise(size, edit rng), sparse_noise(size, edit rng))
  var line = List.filled(1 + size, u8(0))
  apply(filter, step, above, row, edit line)
  expect plain_undone(Filter.all[line[0]], step, above, line[1..]) == row
}

test "the best filter for grain on a slope is the average, and for a repeated row it's Paeth" {
  var rng = random.new(1)
  [above, row] = [0, 1].map(
    _ => List.filled_by(3000, i => u8(i / 20 + rng.below(5) + rng.below(5)))
  ) else panic("there are two")
  expect best(3, above, row) == :average and best(3, row, row) == :paeth
}
