// Measures the blank bottle's light for a tilted camera, along its rings.
//
// A row of the photo may cross both the label and the lid. So the pixels along each ring are taken
// as a row for ../lighting, and each of the label's pixels is then compared with the ring that it's
// on.
import parallel
import ../bottle { subpixels }
import ../light { Light }
import ../lighting { Glint }
import ../lighting/planes { Levels }
import ../lighting/shading
import ../picture { Pixel, Samples }
import ../row { Row, map_row }
import ./profile { Profile, whole }
import ./tiled_photo { TiledPhoto }
import ./tiling { Tile, Tiling, depth_of }

// The rings of one segment between two heights, which are at most about a pixel apart.
data Hoop {
  segment: Int,
  top: F64,
  bottom: F64,
  thickness: F64,  // How high its middle is in the photo.
}

fn Hoop.middle(self) -> F64 { (@top + @bottom) / 2.0 }

data Ring {
  depth: Int,  // Where the label's pixels start to be its own.
  left: Int,   // The column of its first pixel.
  pixels: List<Pixel>,
  floors: List<Levels>,
  thickness: F64,
  hidden: Int,  // How many columns are out of sight at each end.
}

// The lists go from the label's top down. A ring's shades are for its whole width, from its
// `lefts`.
pub type Rings { rings: List<Ring>, lefts: List<Int>, shades: List<List<Light>> }

pub fn Rings.new(tiling: Tiling, photo: TiledPhoto) -> Rings {
  var measured = parallel.map(hoops_in_sight(tiling.profile), hoop => measure(hoop, tiling, photo))
  tiling.profile.put_in_label_order(edit measured)

  var rings = List<Ring>(), rows = List<Row>(), mattes = List<List<Light>>()
  for found in take measured {
    (ring, row, matte) = take found else continue
    rings.push(ring)
    rows.push(row)
    mattes.push(matte)
  }

  seen = fair_sample(rings, mattes)
  shades = if rows.is_empty() { [] } else { shading.shades_against(seen, rows, mattes) }
  Rings { rings, lefts: rows.map(row => Int(row.left)), shades }
}

// Returns the matte light in proportion to how much of the photo it covers. Where the side turns
// away, many rings crowd into a sliver, which one highlight may fill and so pass for a lit side.
fn fair_sample(rings: [Ring], mattes: [List<Light>]) -> List<[Light]> {
  thickest = rings.map(ring => ring.thickness).max() else return []
  var sample = List<[Light]>(), owed = thickest / 2.0
  for i, ring in rings {
    owed += ring.thickness
    if owed >= thickest {
      sample.push(mattes[i][ring.hidden..mattes[i].size - ring.hidden])
      owed -= thickest
    }
  }

  sample
}

// If any of a ring is in sight, its middle is.
fn hoops_in_sight(profile: Profile) -> List<Hoop> {
  var hoops = List<Hoop>()
  profile.each_sight(0.0, profile.top, profile.lowest, 0, (index, from, to) => {
    segment = profile.segments[index]
    (top, bottom) = (profile.ring_at(segment, 0.0, from), profile.ring_at(segment, 0.0, to))
    count = max(whole(max(bottom - top, to - from) + 0.5), 1)
    (step, thickness) = ((bottom - top) / F64(count), (to - from) / F64(count))
    for k in 0..count {
      hoops.push(Hoop {
        segment: index,
        top: top + F64(k) * step,
        bottom: top + F64(k + 1) * step,
        thickness,
      })
    }
  })

  hoops
}

// A pixel of the label that a ring passes.
data Sample { x: Int, y: Int }

// Also returns the ring as a row, and the matte light all across that. It's none if too little of
// the ring is in sight.
fn measure(hoop: Hoop, tiling: Tiling, photo: TiledPhoto) -> (Ring, Row, List<Light>)? {
  (profile, segment) = (tiling.profile, tiling.profile.segments[hoop.segment])
  samples = samples_along(hoop, tiling)
  if samples.is_empty() { return none }

  // Its ends are left off as far as they have no whole pixel of the bottle.
  from = samples.find_where(sample => filled_row(sample, tiling) is not none) else 0
  to = (samples.find_last_where(sample => filled_row(sample, tiling) is not none)
      else samples.size - 1)
    + 1
  var pixels = List<Pixel>()
  left = samples[from].x
  for sample in samples[from..to] {
    y = filled_row(sample, tiling) else sample.y
    pixels.grow_to(sample.x + 1 - left, photo.at(tiling, sample.x, y))
  }

  row = map_row(
    in_subpixels(profile.axis),
    in_subpixels(segment.radius_at(hoop.middle())),
    in_subpixels(segment.depth_at(hoop.top)),
    in_subpixels(segment.depth_at(hoop.bottom)) + 1,
  )
  (mattes, floors) = lighting.split_ring(pixels, row)
  depth = depth_of(profile, segment, profile.upper_end(hoop.top, hoop.bottom))
  across = List.filled_by(row.width(), x => nearest(mattes, row.left + x - left))
  hidden =
    whole(segment.radius_at(hoop.middle()) - profile.half_in_sight(hoop.segment, hoop.middle()))
  (Ring { depth, left, pixels, floors, thickness: hoop.thickness, hidden }, row, across)
}

fn in_subpixels(length: F64) -> Int { whole(length * F64(subpixels) + 0.5) }

inline fn nearest<T: Copy>(items: [T], index: Int) -> T { items[index.clamp(0, items.size - 1)] }

// Returns a pixel of the label from each column in which the hoop's middle ring is in sight.
fn samples_along(hoop: Hoop, tiling: Tiling) -> List<Sample> {
  (profile, height) = (tiling.profile, hoop.middle())
  (segment, reach) = (profile.segments[hoop.segment], profile.half_in_sight(hoop.segment, height))
  var samples = List<Sample>()
  for x in whole(profile.axis - reach + 0.5)..whole(profile.axis + reach + 0.5) {
    distance = (F64(x) + 0.5 - profile.axis).abs()
    y = profile.mirrored_row(whole(profile.seen_at(segment, height, distance)))

    if tiling.share_at(x, y) > 0 { samples.push(Sample { x, y }) }
  }

  samples
}

// A pixel that the label's edge crosses may have some of the lid or the background in it. So
// this returns the nearest one in its column that the label fills, if that's no further than the
// next.
inline fn filled_row(sample: Sample, tiling: Tiling) -> Int? {
  for y in [sample.y, sample.y + 1, sample.y - 1] {
    if tiling.share_at(sample.x, y) == subpixels { return y }
  }

  none
}

// How one row of the photo is lit.
pub data RowLight { shades: List<Light>, glints: List<Glint> }

// `bytes` is the photo in the tiling's row `index`.
pub fn Rings.light_row(
  self,
  tiling: Tiling,
  index: Int,
  bytes: [u8],
  samples: Samples,
) -> RowLight {
  require bytes.size == samples * tiling.rows[index].width()
  claim lighting.are_true_to(result.glints, bytes, samples)

  // Nothing shines over full light. It's left so outside the label, and on one that's too thin to
  // have a ring.
  row = tiling.rows[index]
  var shades = List.filled(row.width(), u16(light.full))
  var floors = List<Levels>.filled(row.width(), [light.full; 4])
  var lit_as = copy bytes, latest: Int? = none
  for i, share in row.shares {
    if share == 0 or @rings.is_empty() { continue }

    x = row.left + i
    own = @ring_of(row.tiles_in(i, i + 1), latest)
    latest = own
    shades[i] = nearest(@shades[own], x - @lefts[own])

    // Where the light changes from one ring to the next, as at a liquid's level, the ring between
    // passes pixels from both sides. The brighter ones mustn't be taken for streaks.
    var floor = [u16(0); 4]
    for ring in @around(own) {
      levels = nearest(ring.floors, x - ring.left)
      for k in 0..4 { floor[k] = max(floor[k], levels[k]) }
    }

    floors[i] = floor

    // As at a level camera's horizon, a pixel that's partly off the label is lit as its neighbor
    // is.
    if share < subpixels {
      neighbor = nearest(@rings[own].pixels, x - @rings[own].left)
      lit_as.chunk(i, samples).copy_from(neighbor[..samples])
    }
  }

  RowLight { shades, glints: lighting.glints_over(bytes, lit_as, samples, floors) }
}

// Returns which ring a pixel with these tiles is on. It's quicker if its neighbor's ring is known.
inline fn Rings.ring_of(self, tiles: [Tile], neighbor: Int?) -> Int {
  middle = tiles[tiles.size / 2]
  depth = (Int(middle.top) + Int(middle.bottom)) / 2
  var index = neighbor else max(@rings.partition_point(ring => ring.depth <= depth) - 1, 0)
  while index + 1 < @rings.size and @rings[index + 1].depth <= depth { index += 1 }
  while index > 0 and @rings[index].depth > depth { index -= 1 }
  index
}

// A ring, and the one on each side of it.
inline fn Rings.around(self, index: Int) -> [Ring] {
  @rings[max(index - 1, 0)..min(index + 2, @rings.size)]
}
