fn undone(filter: Filter, step: Int, above: [u8], filtered: [u8]) -> List<u8> {
  var row = copy filtered
  undo(filter, step, above, edit row)
  row
}

test undone {
  :unfiltered, 1, [9, 9, 9], [1, 2, 3]      => [1, 2, 3]
  :sub, 1, [9, 9, 9], [1, 2, 255]           => [1, 3, 2]
  :sub, 2, [9, 9, 9, 9], [1, 2, 3, 4]       => [1, 2, 4, 6]
  :up, 1, [9, 8, 7], [1, 2, 255]            => [10, 10, 6]
  :average, 1, [255, 255, 0], [100, 0, 1]   => [227, 241, 121]
  :paeth, 1, [10, 50, 52, 0], [1, 40, 0, 0] => [11, 90, 90, 52]
}
