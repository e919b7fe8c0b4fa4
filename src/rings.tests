import random
import ./png/pictures { Picture }
import ./rays { Jar, narrowed, photo_side }
import ./samples

fn tiling_of(jar: Jar) -> Tiling { Tiling(Profile(jar.measured(), photo_side, photo_side)) }

fn photo_of(color: fn(Int, Int) -> Pixel) -> Picture {
  pixels = List.filled_by(photo_side * photo_side, i => color(i % photo_side, i / photo_side))
  Picture { width: photo_side, height: photo_side, pixels }
}

fn gray(level: Int) -> Pixel { [u8(level), u8(level), u8(level), 255] }

fn rows_of(tiling: Tiling, picture: Picture) -> List<List<u8>> {
  List.filled_by(tiling.rows.size, i => {
    samples.bytes_of(picture.row(tiling.top + i)[tiling.rows[i].left..tiling.rows[i].right()], 4)
  })
}

data LitPixel { x: Int, y: Int, shade: Light, shine: [Light; 3] }

// Returns the light at each of the label's pixels.
fn light_on(tiling: Tiling, picture: Picture) -> List<LitPixel> {
  rows = rows_of(tiling, picture)
  borrowed = rows.map(row => row[..])
  rings = Rings(tiling, Photo { rows: borrowed, samples: 4 })
  var pixels = List<LitPixel>()
  for i, row in tiling.rows {
    lit = rings.light_row(tiling, i, rows[i], 4)
    for x, shade in lit.shades {
      shine = lit.glints.first_where(glint => glint.x == x)?.shine else lighting.no_shine
      if row.shares[x] > 0 {
        pixels.push(LitPixel { x: row.left + x, y: tiling.top + i, shade, shine })
      }
    }
  }

  pixels
}

test "on any jar, no pixel outside the label changes its light" (seed: Int) {
  set_time_limit(120s)
  var rng = random.new(seed)
  tiling = tiling_of(rays.any_jar(edit rng))
  photo = samples.any_photo(photo_side, photo_side, edit rng)
  other = photo_of((x, y) => {
    if tiling.share_at(x, y) > 0 { photo.row(y)[x] } else { samples.any_pixel(edit rng) }
  })

  expect light_on(tiling, photo) == light_on(tiling, other)
}

// A spot is narrower than a quarter of even the narrowest ring.
test "on any jar, a highlight shines just where it was photographed" (seed: Int) {
  set_time_limit(120s)
  var rng = random.new(seed)
  jar = rays.any_jar(edit rng)
  (tiling, left, top) = (tiling_of(jar), 25 + rng.below(70), 20 + rng.below(70))
  photo =
    photo_of((x, y) => gray(if left <= x < left + 3 and top <= y < top + 9 { 200 } else { 100 }))
  for pixel in light_on(tiling, photo) {
    is_bright = photo.row(pixel.y)[pixel.x] == gray(200)
    if not is_bright { expect pixel.shine.all(level => light.to_srgb(level) <= 100) }
    if tiling.share_at(pixel.x, pixel.y) < subpixels { continue }
    if not is_bright { expect pixel.shine == lighting.no_shine }

    // A ring that barely shows may have nothing else in sight to compare the spot with.
    if is_bright and jar.rings.size == 2 and jar.flare(jar.top()).abs() < 0.7 {
      expect light.to_srgb(pixel.shine[0]) == 177
    }
  }
}

fn cylinder(tilt: F64) -> Jar {
  rings: List<rays.Ring> = [
    rays.Ring { height: 40.0, radius: 50.0 },
    rays.Ring { height: 80.0, radius: 50.0 },
  ]
  Jar { axis: 60.0, tilt, rings }
}

test "a liquid's level that follows a ring only shades the label" {
  (jar, level) = (cylinder(each(30.0, -45.0, 7.0)), each(60.0, 60.3, 60.5))
  photo = photo_of((x, y) => {
    gray(
      if jar.hit(F64(x) + 0.5, F64(y) + 0.5) is some(point) and point.height > level {
        100
      } else {
        200
      }
    )
  })

  for pixel in light_on(tiling_of(jar), photo) {
    expect pixel.shine == lighting.no_shine
    point = jar.hit(F64(pixel.x) + 0.5, F64(pixel.y) + 0.5) else continue
    if point.height < level - 9.0 { expect pixel.shade == light.full }
    if point.height > level + 9.0 { expect Int(pixel.shade) * 100 / light.full == 23 }
  }
}

test "a cylinder with upright stripes is lit as it is for a level camera" (seed: Int) {
  set_time_limit(120s)
  var rng = random.new(seed)

  // The stripes are wide, since a ring has no whole pixel in its last few columns.
  stripes = List.filled_by(12, _ => samples.any_pixel(edit rng, is_opaque: true))
  photo = photo_of((x, _) => stripes[x / 10])
  level =
    samples.lits_of(photo, surface.Surface(cylinder(0.0).measured(), photo_side, photo_side))[20]
  for pixel in light_on(tiling_of(cylinder(F64(rng.below(900) - 450) / 10.0 + 0.05)), photo) {
    expect pixel.shade == level.shades[pixel.x - 10]
    expect pixel.shine
      == (level.glints.first_where(glint => glint.x == pixel.x - 10)?.shine else lighting.no_shine)
  }
}

// Returns the pixels that the label would cover, and that are taken for backdrop.
fn backdrop_of(tiling: Tiling, picture: Picture) -> Set<(Int, Int)> {
  rows = rows_of(tiling, picture)
  borrowed = rows.map(row => row[..])
  rings = Rings(tiling, Photo { rows: borrowed, samples: 4 })
  var found = Set<(Int, Int)>()
  for i, row in tiling.rows {
    for x, share in rings.without_backdrop(tiling, i, rows[i], 4) {
      if share != row.shares[x] { found.add((row.left + x, tiling.top + i)) }
    }
  }

  found
}

const clear: Pixel = [255, 0, 0, 0]

// A straight or tapered jar, and the same one as it goes on above and below its label.
fn any_cone(edit rng: random.Rng) -> (Jar, Jar) {
  (radius, flare) = (30.0 + 5.0 * rng.float(), F64(rng.below(2) * (rng.below(9) - 4)) / 8.0)
  (axis, tilt) = (58.0 + F64(rng.below(64)) / 16.0, F64(rng.below(900) - 450) / 10.0 + 0.05)
  [label, whole_jar] = [20.0, 55.0].map(half => {
    rings = [-half, half].map(y => rays.Ring { height: 60.0 + y, radius: radius + flare * y })
    Jar { axis, tilt, rings }
  }) else panic("there are two")

  (label, whole_jar)
}

fn is_on(jar: Jar, x: Int, y: Int) -> Bool { jar.hit(F64(x) + 0.5, F64(y) + 0.5) is not none }

test "a radius that's a little too large leaves no rim on a cut-out" (seed: Int) {
  set_time_limit(120s)
  var rng = random.new(seed)
  (label, whole_jar) = any_cone(edit rng)
  (tiling, real) = (tiling_of(label), narrowed(whole_jar, F64(rng.below(12)) / 4.0))
  photo = photo_of((x, y) => if is_on(real, x, y) { gray(200) } else { clear })
  backdrop = backdrop_of(tiling, photo)
  for y in 0..photo_side {
    for x in 0..photo_side {
      expect backdrop.has((x, y)) == (tiling.share_at(x, y) > 0 and photo.row(y)[x] == clear)
    }
  }
}

test "fully transparent glass inside a thin wall isn't backdrop" (seed: Int) {
  set_time_limit(120s)
  var rng = random.new(seed)
  (label, whole_jar) = any_cone(edit rng)
  outer = narrowed(whole_jar, F64(rng.below(12)) / 4.0)
  inner = narrowed(outer, 3.0)
  photo = photo_of((x, y) => if is_on(outer, x, y) and not is_on(inner, x, y) {
    gray(200)
  } else {
    clear
  })

  // In the column where a ring meets the wall, nothing says which side a pixel is on.
  glass = narrowed(inner, 1.5)
  expect backdrop_of(tiling_of(label), photo).all(((x, y)) => not is_on(glass, x, y))
}

test "glass that's seen under a ledge isn't backdrop, though its rings' ends are hidden" {
  rings = [(30.0, 45.0), (45.0, 45.0), (46.0, 30.0), (90.0, 30.0)].map(
    ((height, radius)) => rays.Ring { height, radius }
  )
  jar = Jar { axis: 60.0, tilt: 30.0, rings }
  inner = narrowed(jar, 3.0)
  photo = photo_of((x, y) => {
    is_wall = is_on(jar, x, y) and (x < 19 or x > 100 or y > 50 and not is_on(inner, x, y))
    if is_wall { gray(200) } else { clear }
  })

  expect backdrop_of(tiling_of(jar), photo).all(((x, y)) => not is_on(inner, x, y))
}
