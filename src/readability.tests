import ./bottle

const cylinder = "radius 0 50\nradius 100 50"

// The artwork is 100 rows high and has a column for each degree, with column 180 in the middle.
fn trouble(radii: Str, box: (Int, Int, Int, Int), limit: Percent) -> Trouble? {
  surface = Surface(bottle.parse("axis 200\nlabel 0 100\n{radii}"), 400, 100)
  (left, top, width, height) = box
  turn = Turn { girth: 360, outer_width: 360, middle: 360 }
  check(Mark { name: "words", left, top, width, height }, turn, surface, 100, limit)
}

test "60 degrees from the middle, wording is half as wide" {
  expect trouble(cylinder, (120, 0, 120, 9), 50) is none
  expect trouble(cylinder, (120, 0, 120, 9), 51) == :squeezed(50)
  expect trouble(cylinder, (119, 0, 9, 9), 50) == :squeezed(48)
  expect trouble(cylinder, (232, 0, 9, 9), 50) == :squeezed(48)
}

test "wording that reaches a horizon is reported whatever the limit" {
  expect trouble(cylinder, (91, 0, 178, 9), 0) is none
  expect trouble(cylinder, (each(0, 80, 90, 261, 300), 0, 9, 9), 0) == :out_of_sight
}

test "wording is narrower at the narrow end of a jar" {
  jar = "radius 0 50\nradius 100 20"
  expect trouble(jar, (175, 0, 10, 10), 90) is none
  expect trouble(jar, (175, 90, 10, 10), 50) == :squeezed(40)
}

test "wording on a steep shoulder is lower" {
  // The top 5 rows of the photo are 13 pixels long, and so show 12 rows of the artwork.
  shoulder = "radius 0 138\nradius 5 150\nradius 100 150"
  expect trouble(shoulder, (175, 11, 10, 10), 50) == :squeezed(38)
  expect trouble(shoulder, (175, 13, 10, 10), 99) is none
}
