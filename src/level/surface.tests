import ../angles { full_turn }

fn surface_of(text: Str, width: Side = 100) -> Surface { Surface(bottle.parse(text), width, 100) }

test "half of the radius is 30 degrees from the middle" {
  row = surface_of("axis 10\nradius 0 2\nradius 1 2\nlabel 0 1").rows[0]
  expect (row.left, row.right()) == (8, 12)
  expect List.filled_by(row.angles.count, x => (row.angles.at(x) * 360 + full_turn / 2) / full_turn)
    == [0, 60, 90, 120, 180]
}

test "a horizon may cross a pixel" {
  row = surface_of("axis 10.25\nradius 0 1.5\nradius 1 1.5\nlabel 0 1").rows[0]
  expect (row.left, row.right()) == (8, 12)
  expect List.filled_by(4, x => row.coverage(x)) == [64, 256, 256, 192]
}

test "a sloping side is longer than it is high" {
  surface = surface_of("axis 50\nradius 10 40\nradius 50 10\nlabel 10 50")
  expect surface.length == 50 * subpixels  // The sides of a right triangle are 30, 40 and 50.
  expect (surface.top, surface.bottom()) == (10, 50)
  expect surface.girth(100) == 498  // 2 * pi * 39.625 pixels, with two columns for each.
}

test "the label has to be inside the photo" {
  expect surface_of("axis 50\nradius 0 50\nradius 100 50\nlabel 0 100") succeeds
  expect surface_of("axis 49.9\nradius 0 50\nradius 100 50\nlabel 0 100") fails Mistake { .. }
  expect surface_of("axis 50.1\nradius 0 50\nradius 100 50\nlabel 0 100") fails Mistake { .. }
  expect surface_of("axis 50\nradius 0 50\nradius 101 50\nlabel 0 101") fails Mistake { .. }
}
