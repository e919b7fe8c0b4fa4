// Returns a row's table, and the angles that it should hold.
fn table_and_plain(radius: Radius, slack: u8) -> (Angles, List<Angle>) {
  fitting = max(min(radius, 32_767 * subpixels), subpixels)
  first = -fitting - Int(slack)
  count = (fitting - first).ceil_div(subpixels) + 1
  (
    Angles(first, count, fitting),
    List.filled_by(count, i => angle_at(first + i * subpixels, fitting)),
  )
}

test "the table has exactly the angles that asin gives" (radius: Radius, shift: u8, slack: u8) {
  (table, plain) = table_and_plain(max(radius >> (Int(shift) % 16), subpixels), slack)
  expect List.filled_by(table.count, edge => table.at(edge)) == plain.map(angle => Int(angle))
}

test "it finds each angle, and those between" (radius: Radius, shift: u8, slack: u8) {
  (table, plain) = table_and_plain(max(radius >> (Int(shift) % 16), subpixels), slack)
  for edge, angle in plain {
    expect table.count_below(angle) == edge and table.count_below(angle + 1) == edge + 1
  }

  for angle in -sector..=full_turn by sector / 2 {
    expect table.count_below(angle) == plain.partition_point(other => other < angle)
  }
}

test "the series is far closer than the doubt, even where it's worst" {
  sum = List.filled_by(terms, n => series[n] * 0.5.powi(2 * n + 1)).sum()
  expect (sum - F64(full_turn) / 12.0).abs() < doubt / 20.0
}
