import math { tau }
import random
import ../angles { full_turn }
import ../light
import ../png/pictures { Picture }
import ../rays { Jar, Point }
import ../samples { decoded, overlap }
import ../turn { Turn }
import ./tiling { tiling_of }

fn inks_of(sampler: Sampler, front: Front, row: TiledRow) -> List<Ink> {
  var inks = List<Ink>()
  for stroke in sampler.average(front, row) { inks.grow_to(stroke.end, stroke.ink) }
  inks
}

// This goes through the artwork's own pixels in floats, with no front, runs or blocks.
fn plain_ink(artwork: Picture, turn: Turn, tiles: [Tile]) -> List<F64> {
  var sums = [0.0; 4], total = 0.0
  for tile in tiles {
    [left, right] = [tile.left, tile.right].map(angle => {
      F64(turn.middle) / 2.0 + (F64(angle) / F64(full_turn) - 0.25) * F64(turn.girth)
    }) else panic("there are two")

    scale = F64(artwork.height) / F64(full_depth)
    (top, bottom) = (F64(tile.top) * scale, F64(tile.bottom) * scale)
    total += (right - left) * (bottom - top)
    for y in top.to_int_clamped()..bottom.ceil().to_int_clamped(0, artwork.height) {
      for x in left.floor().to_int_clamped()..right.ceil().to_int_clamped() {
        pixel = artwork.row(y).get(x.floor_mod(turn.girth)) else continue
        area = overlap(F64(x), F64(x + 1), left, right) * overlap(F64(y), F64(y + 1), top, bottom)
        for k in 0..3 { sums[k] += area * F64(pixel[3]) / 255.0 * decoded(pixel[k]) }
        sums[3] += area * F64(pixel[3]) / 255.0
      }
    }
  }

  sums.map(sum => sum / total * F64(light.full))
}

test "every ink is the average of the artwork in its pixel's tiles" (seed: Int) {
  set_time_limit(120s)
  var rng = random.new(seed)
  jar = rays.any_jar(edit rng)
  height = 1 + rng.below(1 << rng.below(8))
  girth = jar.girth(height)
  artwork = samples.any_artwork(1 + rng.below(2 * girth), height, edit rng)
  turn = samples.any_turn(artwork, girth, edit rng)
  (front, tiling) = (samples.front_of(artwork, turn), tiling_of(jar))
  sampler = Sampler(front)
  for _ in 0..8 {
    row = tiling.rows[rng.below(tiling.rows.size)]
    for x, ink in inks_of(sampler, front, row) {
      if row.shares[x] == 0 { continue }
      for k, expected in plain_ink(artwork, turn, row.tiles_in(x, x + 1)) {
        expect (F64(ink[k]) - expected).abs() <= 1.01
      }
    }
  }
}

// The artwork is white where `is_white` says, and black elsewhere. It goes just once around, and
// its middle faces the camera. Returns the pixels that have any white in them.
fn whitened(jar: Jar, height: Int, is_white: fn(Int, Int) -> Bool) -> List<(Int, Int)> {
  girth = jar.girth(height)
  pixels = List<Pixel>.filled_by(girth * height, i => {
    if is_white(i % girth, i / girth) { [255; 4] } else { [0, 0, 0, 255] }
  })

  turn = Turn { girth, outer_width: girth, middle: girth }
  (front, tiling) =
    (samples.front_of(Picture { width: girth, height, pixels }, turn), tiling_of(jar))
  var found = List<(Int, Int)>()
  sampler = Sampler(front)
  for i, row in tiling.rows {
    for x, ink in inks_of(sampler, front, row) {
      if row.shares[x] > 0 and ink[0] > 0 { found.push((row.left + x, tiling.top + i)) }
    }
  }

  found
}

test "artwork that no ray reaches never shows" (seed: Int) {
  set_time_limit(120s)
  var rng = random.new(seed)
  (jar, height) = (rays.any_jar(edit rng), 10 + rng.below(50))
  girth = jar.girth(height)

  // Of a pixel's points at one height, the nearest to the middle is the last to be hidden.
  bends = jar.rings.flat_map(ring => [ring.height - 1e-6, ring.height + 1e-6].list())
  heights = List.filled_by(height, y => {
    top = jar.height_at(F64(y) / F64(height)) + 1e-6
    bottom = jar.height_at(F64(y + 1) / F64(height)) - 1e-6
    bends.filter(bend => top < bend < bottom) + [top, bottom]
  })

  shown = whitened(jar, height, (x, y) => {
    turns = max((F64(x) + 0.5 - F64(girth) / 2.0).abs() - 0.501, 0.0) / F64(girth)
    turns >= 0.25 or not heights[y].any(at => jar.shows(Point { height: at, angle: turns * tau }))
  })

  expect shown == []
}

// The artwork is about four times as fine as the photo.
test "a hairline shows wherever it's in sight, whichever way it runs" (seed: Int) {
  set_time_limit(120s)
  var rng = random.new(seed)
  (jar, height) = (rays.any_jar(edit rng), 160)
  girth = jar.girth(height)
  (line_x, line_y) = (girth / 4 + rng.below(girth / 2), rng.below(height))
  shown = whitened(jar, height, (x, y) => x == line_x or y == line_y)
  points = List.filled_by(height, y => (line_x, y)) + List.filled_by(girth, x => (x, line_y))
  for (x, y) in points {
    turns = (F64(x) + 0.5) / F64(girth) - 0.5
    point = Point { height: jar.height_at((F64(y) + 0.5) / F64(height)), angle: turns * tau }
    if turns.abs() >= 0.25 or not jar.shows(point) { continue }

    (across, down) = jar.place(point)
    expect shown.any(pixel => (F64(pixel.0) + 0.5 - across).hypot(F64(pixel.1) + 0.5 - down) < 2.0)
  }
}
