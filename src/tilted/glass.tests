import random
import ../cutout { body_of }
import ../picture { Pixel }
import ../png/pictures { Picture }
import ../rays { Jar, narrowed, photo_of, photo_side }
import ../samples { gray }
import ../site { Site }
import ./tiling { tiling_of }

// Returns the pixels that the label would cover, and that are taken for backdrop.
fn backdrop_of(tiling: Tiling, picture: Picture) -> Set<(Int, Int)> {
  (site, count) = (Site.tilted(tiling), tiling.rows.size)
  lines = List.filled_by(count, i => samples.bytes_of(picture.row(tiling.top + i), 4))
  rows = List.filled_by(count, i => lines[i][4 * tiling.rows[i].left..4 * tiling.rows[i].right()])
  var kept = copy tiling, bodies = List.filled_by(count, i => body_of(lines[i], 4, site.outline(i)))
  remove_backdrop(edit kept, edit bodies, TiledPhoto { rows, samples: 4 })
  var found = Set<(Int, Int)>()
  for i, row in tiling.rows {
    for x, share in kept.rows[i].shares {
      if share != row.shares[x] { found.add((row.left + x, tiling.top + i)) }
    }
  }

  found
}

const clear: Pixel = [255, 0, 0, 0]

// A straight or tapered jar, and the same one as it goes on above and below its label.
fn any_cone(edit rng: random.Rng) -> (Jar, Jar) {
  (radius, flare) = (30.0 + 5.0 * rng.float(), F64(rng.below(2) * (rng.below(9) - 4)) / 8.0)
  (axis, tilt) = (58.0 + F64(rng.below(64)) / 16.0, F64(rng.below(900) - 450) / 10.0 + 0.05)
  [label, whole_jar] = [20.0, 55.0].map(half => {
    rings = [-half, half].map(y => rays.Ring { height: 60.0 + y, radius: radius + flare * y })
    Jar { axis, tilt, rings }
  }) else panic("there are two")

  (label, whole_jar)
}

fn is_on(jar: Jar, x: Int, y: Int) -> Bool { jar.hit(F64(x) + 0.5, F64(y) + 0.5) is not none }

test "a radius that's a little too large leaves no rim on a cut-out" (seed: Int) {
  set_time_limit(120s)
  var rng = random.new(seed)
  (label, whole_jar) = any_cone(edit rng)
  (tiling, real) = (tiling_of(label), narrowed(whole_jar, F64(rng.below(12)) / 4.0))
  photo = photo_of((x, y) => if is_on(real, x, y) { gray(200) } else { clear })
  backdrop = backdrop_of(tiling, photo)
  for y in 0..photo_side {
    for x in 0..photo_side {
      expect backdrop.has((x, y)) == (tiling.share_at(x, y) > 0 and photo.row(y)[x] == clear)
    }
  }
}

test "fully transparent glass inside a thin wall isn't backdrop" (seed: Int) {
  set_time_limit(120s)
  var rng = random.new(seed)
  (label, whole_jar) = any_cone(edit rng)
  outer = narrowed(whole_jar, F64(rng.below(12)) / 4.0)
  inner = narrowed(outer, 3.0)
  photo = photo_of((x, y) => if is_on(outer, x, y) and not is_on(inner, x, y) {
    gray(200)
  } else {
    clear
  })

  // In the column where a ring meets the wall, nothing says which side a pixel is on.
  glass = narrowed(inner, 1.5)
  expect backdrop_of(tiling_of(label), photo).all(((x, y)) => not is_on(glass, x, y))
}

test "glass that's seen under a ledge isn't backdrop, though its rings' ends are hidden" {
  rings = [(30.0, 45.0), (45.0, 45.0), (46.0, 30.0), (90.0, 30.0)].map(
    ((height, radius)) => rays.Ring { height, radius }
  )
  jar = Jar { axis: 60.0, tilt: 30.0, rings }
  inner = narrowed(jar, 3.0)
  photo = photo_of((x, y) => {
    is_wall = is_on(jar, x, y) and (x < 19 or x > 100 or y > 50 and not is_on(inner, x, y))
    if is_wall { gray(200) } else { clear }
  })

  expect backdrop_of(tiling_of(jar), photo).all(((x, y)) => not is_on(inner, x, y))
}

// It's from column 20 to 100, and row 40 to 80.
fn cylinder(tilt: F64) -> Jar {
  Jar { axis: 60.0, tilt, rings: [40.0, 80.0].map(height => rays.Ring { height, radius: 40.0 }) }
}

test "clear glass goes on where the label dips, though the walls end or spread out" {
  (tiling, spread) = (tiling_of(cylinder(each(30.0, -30.0))), each(1, 100))
  photo = photo_of((x, y) => {
    from_edge = min(x - 20, 99 - x) + spread * max(max(40 - y, y - 79), 0)
    if 0 <= from_edge < 3 { gray(200) } else { clear }
  })

  expect backdrop_of(tiling, photo).is_empty()
}

test "a gap in a wall takes just those rows of the photo out of the label" {
  tiling = tiling_of(cylinder(each(30.0, -30.0)))
  photo = photo_of((x, y) => if x == 99 or x == 20 and y != 55 { gray(200) } else { clear })
  row = List.filled_by(99, x => (x, 55))
  expect backdrop_of(tiling, photo) == Set.of(row.filter(((x, y)) => tiling.share_at(x, y) > 0))
}

test "things that stand beside a cut-out aren't taken for its walls" {
  tiling = tiling_of(cylinder(each(30.0, -30.0)))
  photo = photo_of((x, _) => if 0 <= min(x - 20, 99 - x) < 2 { clear } else { gray(200) })
  backdrop = backdrop_of(tiling, photo)
  for x in [20, 21, 98, 99] {
    for y in 0..photo_side { expect backdrop.has((x, y)) == (tiling.share_at(x, y) > 0) }
  }
}
