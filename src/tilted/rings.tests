import random
import ../level/surface
import ../png/pictures { Picture }
import ../rays { Jar, photo_of, photo_side }
import ../samples { gray }
import ./tiling { full_depth, tiling_of }

fn rows_of(tiling: Tiling, picture: Picture) -> List<List<u8>> {
  List.filled_by(tiling.rows.size, i => {
    samples.bytes_of(picture.row(tiling.top + i)[tiling.rows[i].left..tiling.rows[i].right()], 4)
  })
}

data LitPixel { x: Int, y: Int, shade: Light, shine: [Light; 3] }

// Returns the light at each of the label's pixels.
fn light_on(tiling: Tiling, picture: Picture) -> List<LitPixel> {
  rows = rows_of(tiling, picture)
  borrowed = rows.map(row => row[..])
  rings = Rings(tiling, TiledPhoto { rows: borrowed, samples: 4 })
  var pixels = List<LitPixel>()
  for i, row in tiling.rows {
    lit = rings.light_row(tiling, i, rows[i], 4)
    for x, shade in lit.shades {
      shine = lit.glints.first_where(glint => glint.x == x)?.shine else lighting.no_shine
      if row.shares[x] > 0 {
        pixels.push(LitPixel { x: row.left + x, y: tiling.top + i, shade, shine })
      }
    }
  }

  pixels
}

test "on any jar, no pixel outside the label changes its light" (seed: Int) {
  set_time_limit(120s)
  var rng = random.new(seed)
  tiling = tiling_of(rays.any_jar(edit rng))
  photo = samples.any_photo(photo_side, photo_side, edit rng)
  other = photo_of((x, y) => {
    if tiling.share_at(x, y) > 0 { photo.row(y)[x] } else { samples.any_pixel(edit rng) }
  })

  expect light_on(tiling, photo) == light_on(tiling, other)
}

// A spot is narrower than a quarter of even the narrowest ring.
test "on any jar, a highlight shines just where it was photographed" (seed: Int) {
  set_time_limit(120s)
  var rng = random.new(seed)
  jar = rays.any_jar(edit rng)
  (tiling, left, top) = (tiling_of(jar), 25 + rng.below(70), 20 + rng.below(70))
  photo =
    photo_of((x, y) => gray(if left <= x < left + 3 and top <= y < top + 9 { 200 } else { 100 }))
  for pixel in light_on(tiling, photo) {
    is_bright = photo.row(pixel.y)[pixel.x] == gray(200)
    if not is_bright { expect pixel.shine.all(level => light.to_srgb(level) <= 100) }
    if tiling.share_at(pixel.x, pixel.y) < subpixels { continue }
    if not is_bright { expect pixel.shine == lighting.no_shine }

    // A ring that barely shows may have nothing else in sight to compare the spot with.
    if is_bright and jar.rings.size == 2 and jar.flare(jar.top()).abs() < 0.7 {
      expect light.to_srgb(pixel.shine[0]) == 177
    }
  }
}

// Its side is straight, with a bevel or a ledge at the end that's away from the camera. That's
// often so steep that it's barely in sight.
fn any_beveled_jar(edit rng: random.Rng) -> Jar {
  (tilt, height) = (F64(15 + rng.below(31)), F64(1 + rng.below(20)))
  cut = min((1.05 - rng.float().powi(2)) * height / tilt.to_radians().sin(), 30.0).round()
  rings = [(30.0, 40.0), (90.0 - height, 40.0), (90.0, 40.0 - cut)].map(((y, radius)) => rays.Ring {
    height: y,
    radius,
  })

  if rng.below(2) == 0 { return Jar { axis: 60.0, tilt, rings } }

  flipped = rings.reversed().map(ring => rays.Ring { ..ring, height: 120.0 - ring.height })
  Jar { axis: 60.0, tilt: -tilt, rings: flipped }
}

// The band is less than half as wide as the jar. It's upright, or narrows with the side.
test "on any beveled jar, a highlight within the limit leaves white paper nearly white" (
  seed: Int,
) {
  set_time_limit(120s)
  var rng = random.new(seed)
  (jar, width, narrows) = (any_beveled_jar(edit rng), 0.9 * rng.float(), rng.below(2) == 0)
  from = (1.8 - width) * rng.float() - 0.9
  photo = photo_of((x, y) => {
    sine = if narrows and jar.hit(F64(x) + 0.5, F64(y) + 0.5) is some(point) {
      point.angle.sin()
    } else {
      (F64(x) + 0.5 - jar.axis) / jar.widest()
    }

    gray(if from < sine < from + width { 200 } else { 60 })
  })

  for pixel in light_on(tiling_of(jar), photo) { expect light.to_srgb(pixel.shade) >= 230 }
}

// One stretch of the side is pale, however many rings it has and however little of them shows.
test "on any jar, a pale part that's well under a tenth of the label doesn't darken the rest" (
  seed: Int,
) {
  set_time_limit(120s)
  var rng = random.new(seed)
  jar = if rng.below(2) == 0 { rays.any_jar(edit rng) } else { any_beveled_jar(edit rng) }
  tiling = tiling_of(jar)
  for i in 1..jar.rings.size {
    [top, bottom] = [i - 1, i].map(k => {
      jar.depth(jar.rings[k].height) / jar.depth(jar.bottom()) * F64(full_depth)
    }) else panic("there are two")

    photo = photo_of((x, y) => {
      if tiling.share_at(x, y) == 0 { return gray(60) }
      row = tiling.rows[y - tiling.top]
      tiles = row.tiles_in(x - row.left, x - row.left + 1)
      gray(
        if tiles.any(tile => top < F64(tile.top + tile.bottom) / 2.0 < bottom) { 200 } else { 60 }
      )
    })

    pixels = light_on(tiling, photo)
    if 20 * pixels.count(pixel => photo.row(pixel.y)[pixel.x] == gray(200)) < pixels.size {
      for pixel in pixels { expect light.to_srgb(pixel.shade) >= 230 }
    }
  }
}

fn cylinder(tilt: F64) -> Jar {
  rings: List<rays.Ring> = [
    rays.Ring { height: 40.0, radius: 50.0 },
    rays.Ring { height: 80.0, radius: 50.0 },
  ]
  Jar { axis: 60.0, tilt, rings }
}

test "a liquid's level that follows a ring only shades the label" {
  (jar, level) = (cylinder(each(30.0, -45.0, 7.0)), each(60.0, 60.3, 60.5))
  photo = photo_of((x, y) => {
    gray(
      if jar.hit(F64(x) + 0.5, F64(y) + 0.5) is some(point) and point.height > level {
        100
      } else {
        200
      }
    )
  })

  for pixel in light_on(tiling_of(jar), photo) {
    expect pixel.shine == lighting.no_shine
    point = jar.hit(F64(pixel.x) + 0.5, F64(pixel.y) + 0.5) else continue
    if point.height < level - 9.0 { expect pixel.shade == light.full }
    if point.height > level + 9.0 { expect Int(pixel.shade) * 100 / light.full == 23 }
  }
}

test "a cylinder with upright stripes is lit as it is for a level camera" (seed: Int) {
  set_time_limit(120s)
  var rng = random.new(seed)

  // The stripes are wide, since a ring has no whole pixel in its last few columns.
  stripes = List.filled_by(12, _ => samples.any_pixel(edit rng, is_opaque: true))
  photo = photo_of((x, _) => stripes[x / 10])
  level =
    samples.lits_of(photo, surface.Surface(cylinder(0.0).measured(), photo_side, photo_side))[20]
  for pixel in light_on(tiling_of(cylinder(F64(rng.below(900) - 450) / 10.0 + 0.05)), photo) {
    expect pixel.shade == level.shades[pixel.x - 10]
    expect pixel.shine
      == (level.glints.first_where(glint => glint.x == pixel.x - 10)?.shine else lighting.no_shine)
  }
}
