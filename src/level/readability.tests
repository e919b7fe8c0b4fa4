import math { pi }
import random

const cylinder = "radius 0 50\nradius 100 50"

// The artwork is 100 rows high and has a column for each degree, with column 180 in the middle.
fn trouble(radii: Str, box: (Int, Int, Int, Int), limit: Percent) -> Trouble? {
  surface = Surface(bottle.parse("axis 200\nlabel 0 100\n{radii}"), 400, 100)
  (left, top, width, height) = box
  turn = Turn { girth: 360, outer_width: 360, middle: 360 }
  check(Mark { name: "words", left, top, width, height }, turn, surface, 100, limit)
}

test "60 degrees from the middle, wording is half as wide" {
  expect trouble(cylinder, (120, 0, 120, 9), 50) is none
  expect trouble(cylinder, (120, 0, 120, 9), 51) == :squeezed(50)
  expect trouble(cylinder, (119, 0, 9, 9), 50) == :squeezed(48)
  expect trouble(cylinder, (232, 0, 9, 9), 50) == :squeezed(48)
}

test "wording that reaches a horizon is reported whatever the limit" {
  expect trouble(cylinder, (91, 0, 178, 9), 0) is none
  expect trouble(cylinder, (each(0, 80, 90, 261, 300), 0, 9, 9), 0) == :out_of_sight
}

test "wording is narrower at the narrow end of a jar" {
  jar = "radius 0 50\nradius 100 20"
  expect trouble(jar, (175, 0, 10, 10), 90) is none
  expect trouble(jar, (175, 90, 10, 10), 50) == :squeezed(40)
}

test "wording on a steep shoulder is lower" {
  // The top 5 rows of the photo are 13 pixels long, and so show 12 rows of the artwork.
  shoulder = "radius 0 138\nradius 5 150\nradius 100 150"
  expect trouble(shoulder, (175, 11, 10, 10), 50) == :squeezed(38)
  expect trouble(shoulder, (175, 13, 10, 10), 99) is none
}

// This follows the wording itself around the bottle in floats, and uses none of the tables. It
// returns the least share of its size that any of it has, or none if some is out of sight.
fn plain_size(mark: Mark, turn: Turn, radii: [F64], artwork_height: Int) -> F64? {
  var narrowest = 1.0
  for point in 2 * mark.left..=2 * (mark.left + mark.width) {
    halves = (point - turn.middle).floor_mod(2 * turn.girth)
    if turn.girth <= 2 * halves <= 3 * turn.girth { return none }

    // How far a tiny step along the label moves across the photo.
    (angle, step) = (pi * F64(halves) / F64(turn.girth), 1e-4)
    narrowest = min(narrowest, ((angle + step).sin() - (angle - step).sin()) / (2.0 * step))
  }

  middles = List.filled_by(radii.size - 1, y => (radii[y] + radii[y + 1]) / 2.0)
  slants = List.filled_by(radii.size - 1, y => (radii[y + 1] - radii[y]).hypot(1.0))
  (widest, scale) = (middles.max() else panic("there's a row"), F64(artwork_height) / slants.sum())
  var smallest = 1.0, top = 0.0
  for y, slant in slants {
    bottom = top + slant * scale
    if min(bottom, F64(mark.top + mark.height)) - max(top, F64(mark.top)) > 1e-9 {
      smallest = min(smallest, min(narrowest * middles[y] / widest, 1.0 / slant))
    }

    top = bottom
  }

  smallest
}

// These slopes make whole numbers of subpixels, so both versions see the same bottle.
const flares = [0.0, 0.0, 0.0, 0.75, -0.75, 1.875, -1.875, 3.9375, -3.9375]

test "on any jar, the size that's reported is the one that geometry gives" (seed: Int) {
  var rng = random.new(seed), radii: List<F64> = [F64(90 + rng.below(20))]
  rows = 1 + rng.below(20)
  while radii.size <= rows {
    flare = flares[rng.below(flares.size)]
    for _ in 0..=rng.below(rows + 1 - radii.size) { radii.push(radii[radii.size - 1] + flare) }
  }

  lines = List.filled_by(radii.size, y => "radius {y} {radii[y]}").join("\n")
  surface = Surface(bottle.parse("axis 200\nlabel 0 {rows}\n{lines}"), 400, rows)
  (girth, artwork_height) = (1 + rng.below(1 << rng.below(11)), 1 + rng.below(60))
  for _ in 0..20 {
    (left, top) = (rng.below(girth), rng.below(artwork_height))
    width = 1 + (rng.below(girth - left) >> rng.below(4))
    mark = Mark { name: "words", left, top, width, height: 1 + rng.below(artwork_height - top) }
    middle = (2 * left + width + rng.below(girth + 1) - girth / 2).floor_mod(2 * girth)
    turn = Turn { girth, outer_width: girth, middle }
    share = plain_size(mark, turn, radii, artwork_height) else {
      expect check(mark, turn, surface, artwork_height, rng.below(101)) == :out_of_sight
      continue
    }

    size = (100.0 * share + 1e-6).to_int_clamped(0, 100)
    expect check(mark, turn, surface, artwork_height, rng.below(size + 1)) is none
    expect check(mark, turn, surface, artwork_height, size) is none
    if size < 100 {
      expect check(mark, turn, surface, artwork_height, size + 1) == :squeezed(size)
      expect check(mark, turn, surface, artwork_height, 100) == :squeezed(size)
    }
  }
}
