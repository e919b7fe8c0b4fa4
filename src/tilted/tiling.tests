import random
import ../rays { Jar, Point, photo_side }

pub fn tiling_of(jar: Jar) -> Tiling { Tiling(jar.measured(), photo_side, photo_side) }

test "a ring dips in the middle, or rises if the camera looks up" {
  (tilt, rows, middle) = each((30, (60, 150), (110, 210)), (-30, (10, 150), (10, 110)))
  text = "axis 120\nradius 60 100\nradius 160 100\nlabel 60 160\ntilt {tilt}"
  tiling = Tiling(bottle.parse(text), 240, 240)
  expect (tiling.top, tiling.rows.size) == rows
  for y in 0..240 {
    expect tiling.share_at(120, y) == if middle.0 <= y < middle.1 { 256 } else { 0 }
  }
}

test "on any jar, a pixel's share is that of the rays that hit the label" (seed: Int) {
  set_time_limit(120s)
  var rng = random.new(seed)
  jar = rays.any_jar(edit rng)
  (tiling, x) = (tiling_of(jar), 15 + rng.below(90))
  for y in 0..photo_side {
    (share, hits) = (Int(tiling.share_at(x, y)), jar.hits_in(x, y, 16).size)
    expect (share - hits).abs() <= 12
  }
}

// `across` and `down` are shares of the tile's width and height.
fn point_in(tile: Tile, across: F64, down: F64, jar: Jar) -> Point {
  turns = (F64(tile.left) + across * F64(tile.right - tile.left)) / F64(full_turn) - 0.25
  depth = (F64(tile.top) + down * F64(tile.bottom - tile.top)) / F64(full_depth)
  Point { height: jar.height_at(depth), angle: turns * tau }
}

test "on any jar, each tile is in sight, and is where its pixel is" (seed: Int) {
  set_time_limit(120s)
  var rng = random.new(seed)
  jar = rays.any_jar(edit rng)
  tiling = tiling_of(jar)
  i = rng.below(tiling.rows.size)
  row = tiling.rows[i]
  for x, share in row.shares {
    if share > 0 { expect row.tiles_in(x, x + 1).size > 0 }
    for tile in row.tiles_in(x, x + 1) {
      (across, down) = jar.place(point_in(tile, 0.5, 0.5, jar))

      // On a taper a tile leans, and near a horizon its angles crowd toward its outer side.
      (top, bottom) = (point_in(tile, 0.5, 0.0, jar), point_in(tile, 0.5, 1.0, jar))
      lean = (jar.radius(top.height) - jar.radius(bottom.height)).abs()
      expect (across - F64(row.left + x) - 0.5).abs() < 0.51 + lean / 2.0
      expect (down - F64(tiling.top + i) - 0.5).abs() < 1.0

      // A smaller tile's corners are within the tables' rounding of its edges.
      if tile.right - tile.left < 100 or tile.bottom - tile.top < 10_000 { continue }
      for corner in 0..4 {
        expect jar.shows(
          point_in(tile, 0.02 + 0.96 * F64(corner % 2), 0.02 + 0.96 * F64(corner / 2), jar)
        )
      }
    }
  }
}

// The jar is enlarged, so that many of its blocks are even.
test "the shortcut for an even block gives the same tiles" (seed: Int) {
  set_time_limit(120s)
  var rng = random.new(seed)
  (small, scale) = (rays.any_jar(edit rng), F64(1 + rng.below(12)))
  rings =
    small.rings.map(ring => rays.Ring { height: scale * ring.height, radius: scale * ring.radius })
  profile = Profile(Jar { ..small, axis: scale * small.axis, rings }.measured())
  y = (profile.top + (profile.lowest - profile.top - 1.0) * rng.float()).floor()
  (quick, plain) = (tile_row(profile, y), tile_row(profile, y, takes_shortcuts: false))
  expect (quick.left, quick.shares, quick.starts) == (plain.left, plain.shares, plain.starts)
  for i, tile in quick.tiles {
    other = plain.tiles[i]
    for (a, b) in [
      (tile.left, other.left),
      (tile.right, other.right),
      (tile.top, other.top),
      (tile.bottom, other.bottom),
    ] {
      expect (Int(a) - Int(b)).abs() <= 1
    }
  }
}
