// Measures how the blank bottle is lit for a tilted camera, along its rings.
//
// A row of the photo may cross both the label and the lid. So the pixels along each ring are taken
// as a row for ./lighting, and each of the label's pixels is then compared with the ring that it's
// on.
import parallel
import ./bottle { subpixels }
import ./light { Light }
import ./lighting { Glint, Levels }
import ./picture { Pixel, Samples, pixel_at }
import ./profile { Profile, whole }
import ./surface { Row }
import ./tiling { Tile, Tiling, depth_of }

// The photo's pixels in each of a tiling's rows.
pub data Photo { rows: [[u8]], samples: Samples }

// The rings of one segment between two heights. They're about a pixel apart in the photo.
data Hoop { segment: Int, top: F64, bottom: F64 }

data Ring {
  depth: Int,  // Where the label's pixels start to be its own.
  left: Int,   // The column of its first pixel.
  pixels: List<Pixel>,
  floors: List<Levels>,
}

// The lists go from the label's top down. A ring's shades are for its whole width, from its
// `lefts`.
pub type Rings { rings: List<Ring>, lefts: List<Int>, shades: List<List<Light>> }

pub fn Rings.new(tiling: Tiling, photo: Photo) -> Rings {
  var measured = parallel.map(hoops_in_sight(tiling.profile), hoop => measure(hoop, tiling, photo))
  if tiling.profile.is_mirrored { measured.reverse() }

  var rings = List<Ring>(), rows = List<Row>(), mattes = List<List<Light>>()
  for found in take measured {
    (ring, row, matte) = take found else continue
    rings.push(ring)
    rows.push(row)
    mattes.push(matte)
  }

  shades = if rows.is_empty() { [] } else { lighting.shades(rows, mattes) }
  Rings { rings, lefts: rows.map(row => Int(row.left)), shades }
}

// If any of a ring is in sight, its middle is.
fn hoops_in_sight(profile: Profile) -> List<Hoop> {
  var hoops = List<Hoop>()
  profile.each_sight(0.0, profile.top, profile.lowest, 0, (index, from, to) => {
    segment = profile.segments[index]
    (top, bottom) = (profile.ring_at(segment, 0.0, from), profile.ring_at(segment, 0.0, to))
    count = max(whole(max(bottom - top, to - from) + 0.5), 1)
    step = (bottom - top) / F64(count)
    for k in 0..count {
      hoops.push(Hoop { segment: index, top: top + F64(k) * step, bottom: top + F64(k + 1) * step })
    }
  })

  hoops
}

// A pixel that a ring passes. It's filled if it has nothing but the label's rings in it.
data Sample { x: Int, y: Int, is_filled: Bool }

// Also returns the ring as a row, and the matte light all across that. It's none if too little of
// the ring is in sight.
fn measure(hoop: Hoop, tiling: Tiling, photo: Photo) -> (Ring, Row, List<Light>)? {
  (profile, segment) = (tiling.profile, tiling.profile.segments[hoop.segment])
  samples = samples_along(hoop, tiling)
  if samples.is_empty() { return none }

  // The pixels at its ends may have some of the background in them.
  from = samples.find_where(sample => sample.is_filled) else 0
  to = (samples.find_last_where(sample => sample.is_filled) else samples.size - 1) + 1
  var pixels = List<Pixel>()
  left = samples[from].x
  for sample in samples[from..to] {
    pixels.grow_to(sample.x + 1 - left, photo.at(tiling, sample.x, sample.y))
  }

  row = surface.map_row(
    in_subpixels(profile.axis),
    in_subpixels(segment.radius_at((hoop.top + hoop.bottom) / 2.0)),
    in_subpixels(segment.depth_at(hoop.top)),
    in_subpixels(segment.depth_at(hoop.bottom)) + 1,
  )
  (mattes, floors) = lighting.split_ring(pixels, row)
  depth = depth_of(profile, segment, if profile.is_mirrored { hoop.bottom } else { hoop.top })
  across = List.filled_by(row.width(), x => nearest(mattes, row.left + x - left))
  (Ring { depth, left, pixels, floors }, row, across)
}

fn in_subpixels(length: F64) -> Int { whole(length * F64(subpixels) + 0.5) }

inline fn nearest<T: Copy>(items: [T], index: Int) -> T { items[index.clamp(0, items.size - 1)] }

// Returns a pixel of the label from each column in which the hoop's middle ring is in sight.
fn samples_along(hoop: Hoop, tiling: Tiling) -> List<Sample> {
  (profile, height) = (tiling.profile, (hoop.top + hoop.bottom) / 2.0)
  (segment, shadow) = (profile.segments[hoop.segment], profile.shadow_at(hoop.segment, height))
  reach = segment.radius_at(height) * max(1.0 - shadow * shadow, 0.0).sqrt()
  var samples = List<Sample>()
  for x in whole(profile.axis - reach + 0.5)..whole(profile.axis + reach + 0.5) {
    distance = (F64(x) + 0.5 - profile.axis).abs()
    y = profile.mirrored_row(whole(profile.seen_at(segment, height, distance)))

    // A pixel that the label's top or bottom crosses may have some of the lid or the table in it.
    if [y, y + 1, y - 1].first_where(near => tiling.share_at(x, near) == subpixels)
        is some(filled) {
      samples.push(Sample { x, y: filled, is_filled: true })
    } else if tiling.share_at(x, y) > 0 {
      samples.push(Sample { x, y, is_filled: false })
    }
  }

  samples
}

inline fn Photo.at(self, tiling: Tiling, x: Int, y: Int) -> Pixel {
  pixel_at(@rows[y - tiling.top], @samples, x - tiling.rows[y - tiling.top].left)
}

// How one row of the photo is lit.
pub data RowLight { shades: List<Light>, glints: List<Glint> }

// `bytes` is the photo in the tiling's row `index`.
pub fn Rings.light_row(
  self,
  tiling: Tiling,
  index: Int,
  bytes: [u8],
  samples: Samples,
) -> RowLight {
  require bytes.size == samples * tiling.rows[index].width()
  claim lighting.are_true_to(result.glints, bytes, samples)

  // Nothing shines over full light. It's left so outside the label, and on one that's too thin to
  // have a ring.
  row = tiling.rows[index]
  var shades = List.filled(row.width(), u16(light.full))
  var floors = List<Levels>.filled(row.width(), [light.full; 4])
  var lit_as = copy bytes, own = 0
  for i, share in row.shares {
    if share == 0 or @rings.is_empty() { continue }

    x = row.left + i
    own = @ring_of(row.tiles_in(i, i + 1), own)
    shades[i] = nearest(@shades[own], x - @lefts[own])

    // Where the light changes from one ring to the next, as at a liquid's level, the ring between
    // passes pixels from both sides. The brighter ones mustn't be taken for streaks.
    var floor = [u16(0); 4]
    for ring in @around(own) {
      levels = nearest(ring.floors, x - ring.left)
      for k in 0..4 { floor[k] = max(floor[k], levels[k]) }
    }

    floors[i] = floor

    // As at a level camera's horizon, a pixel that's partly off the label is lit as its neighbor
    // is.
    if share < subpixels {
      neighbor = nearest(@rings[own].pixels, x - @rings[own].left)
      lit_as.chunk(i, samples).copy_from(neighbor[..samples])
    }
  }

  RowLight { shades, glints: lighting.glints_over(bytes, lit_as, samples, floors) }
}

// Returns which ring a pixel with these tiles is on. It's quick if that's near to `guess`.
inline fn Rings.ring_of(self, tiles: [Tile], guess: Int) -> Int {
  middle = tiles[tiles.size / 2]
  depth = (Int(middle.top) + Int(middle.bottom)) / 2
  var index = guess
  while index + 1 < @rings.size and @rings[index + 1].depth <= depth { index += 1 }
  while index > 0 and @rings[index].depth > depth { index -= 1 }
  index
}

// A ring, and the one on each side of it.
inline fn Rings.around(self, index: Int) -> [Ring] {
  @rings[max(index - 1, 0)..min(index + 2, @rings.size)]
}
