import random
import ../bottle
import ../rays { Jar, Point }

// The artwork is 100 rows high and has a column for each degree, with column 180 in the middle.
fn trouble(radii: Str, tilt: Int, box: (Int, Int, Int, Int), limit: Percent) -> Trouble? {
  profile = Profile(bottle.parse("axis 200\nlabel 100 200\ntilt {tilt}\n{radii}"))
  (left, top, width, height) = box
  turn = Turn { girth: 360, outer_width: 360, middle: 360 }
  check(Mark { name: "words", left, top, width, height }, turn, profile, 100, limit)
}

test "a tilt lowers the wording on a straight side, and leaves its width" {
  (straight, tilt) = ("radius 100 50\nradius 200 50", each(45, -45))
  expect trouble(straight, tilt, (175, 0, 10, 100), 70) is none
  expect trouble(straight, tilt, (175, 0, 10, 100), 71) == :squeezed(70)
  expect trouble(straight, tilt, (120, 0, 120, 9), 51) == :squeezed(50)
  expect trouble(straight, tilt, (91, 0, 178, 9), 0) is none
  expect trouble(straight, tilt, (90, 0, 9, 9), 0) == :out_of_sight
}

test "wording under a ledge is hidden from above, and not from below" {
  ledge = "radius 100 100\nradius 130 100\nradius 131 80\nradius 200 80"
  expect trouble(ledge, 30, (175, 42, 10, 5), 0) == :out_of_sight
  expect trouble(ledge, 30, (175, 52, 10, 5), 0) is none
  expect trouble(ledge, 30, (175, 52, 70, 5), 0) == :out_of_sight
  expect trouble(ledge, -30, (175, 42, 70, 5), 0) is none
}

// Tries points all over the box, and returns the least share of its size that any has, or none if a
// ray misses one.
fn traced_size(mark: Mark, turn: Turn, jar: Jar, artwork_height: Int) -> F64? {
  top = jar.height_at(F64(mark.top) / F64(artwork_height)) + 1e-6
  bottom = jar.height_at(F64(mark.top + mark.height) / F64(artwork_height)) - 1e-6
  bends = jar.rings.flat_map(ring => [ring.height - 1e-6, ring.height + 1e-6].list())
  heights = List.filled_by(9, i => top + (bottom - top) * F64(i) / 8.0)
    + bends.filter(height => top < height < bottom)
  var smallest = 1.0
  for half in 2 * mark.left..=2 * (mark.left + mark.width) {
    halves = (half - turn.middle + turn.girth).floor_mod(2 * turn.girth) - turn.girth
    if 2 * halves.abs() >= turn.girth { return none }

    angle = pi * F64(halves) / F64(turn.girth)
    for height in heights {
      if not jar.shows(Point { height, angle }) { return none }

      (flare, level) = (jar.flare(height), jar.tilt.to_radians().cos())
      high =
        (1.0 + flare * jar.sine() * angle.cos()) / (flare * flare + 1.0 / (level * level)).sqrt()
      smallest = min(smallest, min(high, angle.cos() * jar.radius(height) / jar.widest()))
    }
  }

  smallest
}

test "at any tilt, wording is reported just as rays find it" (seed: Int) {
  var rng = random.new(seed)
  jar = rays.any_jar(edit rng)
  profile = Profile(jar.measured())
  (girth, artwork_height) = (1 + rng.below(200), 1 + rng.below(60))
  for _ in 0..10 {
    (left, top) = (rng.below(girth), rng.below(artwork_height))
    width = 1 + (rng.below(girth - left) >> rng.below(4))
    height = 1 + (rng.below(artwork_height - top) >> rng.below(4))
    mark = Mark { name: "words", left, top, width, height }
    middle = (2 * left + width + rng.below(girth + 1) - girth / 2).floor_mod(2 * girth)
    turn = Turn { girth, outer_width: girth, middle }
    share = traced_size(mark, turn, jar, artwork_height) else {
      expect check(mark, turn, profile, artwork_height, rng.below(101)) == :out_of_sight
      continue
    }

    // The points are just inside the box, so they may be a little larger than its corner is.
    size = match check(mark, turn, profile, artwork_height, 100) {
      some(:squeezed(to)) => to
      some(:out_of_sight) | some(:on_backdrop) => panic("it's in sight")
      none => 100
    }

    expect F64(size) - 1e-6 <= 100.0 * share < F64(size) + 1.01
    expect check(mark, turn, profile, artwork_height, size) is none
    if size < 100 {
      expect check(mark, turn, profile, artwork_height, size + 1) == :squeezed(size)
    }
  }
}
