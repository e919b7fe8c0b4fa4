const jar = "axis 50.5\nradius 40 20\nradius 0 30\nradius 20 40\nlabel 10 40"

test "the radius is interpolated between heights, which may come in any order" {
  bottle = parse(jar)
  expect (bottle.axis, bottle.top, bottle.bottom) == (50 * 256 + 128, 10, 40)
  expect [10, 20, 25, 40].map(y => bottle.radius_at(y * 256) / 256) == [35, 40, 35, 20]
}

fn complaint(text: Str) -> Text {
  _ = parse(text) catch mistake { return "{mistake}" }
  "none"
}

test complaint {
  ""                                    => "there's no `label TOP BOTTOM` line"
  "label 0 9\nradius 0 5\nradius 9 5"   => "there's no `axis X` line"
  "label 0 9\nradius 0.5 5\nradius 9 5" => "a radius is needed at or above the label's top"
  "label 0 9\nradius 0 5\nradius 8.9 5" => "a radius is needed at or below the label's bottom"
  "axis 1\naxis 1"                      => "line 2: there's already an axis"
  "label 1 2\nlabel 1 2"                => "line 2: there's already a label"
  "radius 1 2\n\nradius 1.0 3"          => "line 3: there's already a radius at this height"
  "radius 1 0.9"                        => "line 1: a radius has to be at least 1 pixel"
  "axis"                                => "line 1: expected `axis X`, `radius Y RADIUS`, `label TOP BOTTOM` or `tilt DEGREES`"
}

test "a number that's out of range is refused" {
  word = each("-1", "65536", "1e999", "nan", "wide")
  expect complaint("axis {word}") == "line 1: expected a number from 0 to 65535"
  expect complaint("label 0 {word}").starts_with("line 1: expected two whole numbers")
  expect complaint("label 5 5").starts_with("line 1: expected two whole numbers")
}

test "a tilt may have decimals, and the camera is level without one" {
  expect parse(jar).tilt == 0.0
  (word, degrees) = each(("-45", -45.0), ("0", 0.0), ("12.5", 12.5), ("+45.0", 45.0))
  expect parse("tilt {word}\n{jar}").tilt == degrees
}

test "any other tilt is refused, and so is a second" {
  value = each("45.001", "-45.5", "nan", "inf", "1e999", "steep", "15°", "", "15 degrees")
  expect complaint("tilt {value}") == "line 1: a tilt has to be from -45 to 45 degrees"
  expect complaint("tilt 0\ntilt {value}") == "line 2: there's already a tilt"
}

test "the bends under the label run from its top to its bottom" {
  expect parse(jar).bends_under_label() == [(10.0, 35.0), (20.0, 40.0), (40.0, 20.0)]
  expect parse("axis 9\nradius 1 2\nradius 5 3\nlabel 1 2").bends_under_label()
    == [(1.0, 2.0), (2.0, 2.25)]
}
