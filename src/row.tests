test "the angles rise from one horizon to the other" (radius: bottle.Radius, slack: u8) {
  // A bottle that goes outside the widest photo is refused before its rows are mapped.
  fitting = max((radius - Int(slack)) / 2, bottle.subpixels)
  row = map_row(fitting + Int(slack), fitting, 0, bottle.subpixels)
  expect row.angles.at(0) == 0 and row.angles.at(row.width()) == angles.full_turn / 2
  expect every x in 0..row.width() { row.angles.at(x) < row.angles.at(x + 1) }
  expect List.filled_by(row.width(), x => Int(row.coverage(x))).sum() == 2 * fitting
}
