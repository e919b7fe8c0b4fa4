// Measures the blank bottle's light and a cut-out's backdrop for a tilted camera, along its rings.
//
// A row of the photo may cross both the label and the lid. So the pixels along each ring are taken
// as a row for ./lighting, and each of the label's pixels is then compared with the ring that it's
// on.
import parallel
import ./bottle { subpixels }
import ./light { Light }
import ./lighting { Glint, Levels }
import ./picture { Pixel, Samples, alpha, pixel_at }
import ./profile { Profile, hair, whole }
import ./surface { Row }
import ./tiling { Share, Tile, Tiling, depth_of }

// The photo's pixels in each of a tiling's rows.
pub data Photo { rows: [[u8]], samples: Samples }

// The rings of one segment between two heights. They're about a pixel apart in the photo.
data Hoop { segment: Int, top: F64, bottom: F64 }

fn Hoop.middle(self) -> F64 { (@top + @bottom) / 2.0 }

data Ring {
  depth: Int,  // Where the label's pixels start to be its own.
  left: Int,   // The column of its first pixel.
  pixels: List<Pixel>,
  floors: List<Levels>,
  // The columns where it leaves a cut-out's backdrop, from the left and the right.
  inside: (Int, Int),
}

// The lists go from the label's top down. A ring's shades are for its whole width, from its
// `lefts`.
pub type Rings { rings: List<Ring>, lefts: List<Int>, shades: List<List<Light>> }

pub fn Rings.new(tiling: Tiling, photo: Photo) -> Rings {
  var measured = parallel.map(hoops_in_sight(tiling.profile), hoop => measure(hoop, tiling, photo))
  if tiling.profile.is_mirrored { measured.reverse() }

  var rings = List<Ring>(), rows = List<Row>(), mattes = List<List<Light>>()
  for found in take measured {
    (ring, row, matte) = take found else continue
    rings.push(ring)
    rows.push(row)
    mattes.push(matte)
  }

  shades = if rows.is_empty() { [] } else { lighting.shades(rows, mattes) }
  Rings { rings, lefts: rows.map(row => Int(row.left)), shades }
}

// If any of a ring is in sight, its middle is.
fn hoops_in_sight(profile: Profile) -> List<Hoop> {
  var hoops = List<Hoop>()
  profile.each_sight(0.0, profile.top, profile.lowest, 0, (index, from, to) => {
    segment = profile.segments[index]
    (top, bottom) = (profile.ring_at(segment, 0.0, from), profile.ring_at(segment, 0.0, to))
    count = max(whole(max(bottom - top, to - from) + 0.5), 1)
    step = (bottom - top) / F64(count)
    for k in 0..count {
      hoops.push(Hoop { segment: index, top: top + F64(k) * step, bottom: top + F64(k + 1) * step })
    }
  })

  hoops
}

// A pixel of the label that a ring passes.
data Sample { x: Int, y: Int }

// Also returns the ring as a row, and the matte light all across that. It's none if too little of
// the ring is in sight.
fn measure(hoop: Hoop, tiling: Tiling, photo: Photo) -> (Ring, Row, List<Light>)? {
  (profile, segment) = (tiling.profile, tiling.profile.segments[hoop.segment])
  samples = samples_along(hoop, tiling)
  if samples.is_empty() { return none }

  // Its ends are left off as far as they have no whole pixel of the bottle.
  from = samples.find_where(sample => filled_row(sample, tiling) is not none) else 0
  to = (samples.find_last_where(sample => filled_row(sample, tiling) is not none)
      else samples.size - 1)
    + 1
  var pixels = List<Pixel>()
  left = samples[from].x
  for sample in samples[from..to] {
    y = filled_row(sample, tiling) else sample.y
    pixels.grow_to(sample.x + 1 - left, photo.at(tiling, sample.x, y))
  }

  row = surface.map_row(
    in_subpixels(profile.axis),
    in_subpixels(segment.radius_at(hoop.middle())),
    in_subpixels(segment.depth_at(hoop.top)),
    in_subpixels(segment.depth_at(hoop.bottom)) + 1,
  )
  (mattes, floors) = lighting.split_ring(pixels, row)
  depth = depth_of(profile, segment, if profile.is_mirrored { hoop.bottom } else { hoop.top })
  inside = (end_of_backdrop(hoop, -1, tiling, photo), end_of_backdrop(hoop, 1, tiling, photo))
  across = List.filled_by(row.width(), x => nearest(mattes, row.left + x - left))
  (Ring { depth, left, pixels, floors, inside }, row, across)
}

// Returns the column at which the backdrop stops, coming in along the hoop's middle ring from the
// end that's in the direction `outward`, which is -1 or 1.
fn end_of_backdrop(hoop: Hoop, outward: Int, tiling: Tiling, photo: Photo) -> Int {
  profile = tiling.profile
  (segment, reach) =
    (profile.segments[hoop.segment], profile.half_in_sight(hoop.segment, hoop.middle()))
  end = whole(profile.axis + F64(outward) * (reach - hair))

  // A ring may go out of sight before it reaches the bottle's edge. The photo's row leads on from
  // there.
  var beyond = end
  end_row = profile.mirrored_row(whole(profile.seen_at(segment, hoop.middle(), reach)))
  while tiling.share_at(beyond, end_row) > 0 {
    if photo.has_bottle_at(tiling, beyond, end_row) { return end + outward * picture.max_side }
    beyond += outward
  }

  // It looks at every pixel that the ring passes, so that it can't step over a thin wall.
  var x = end
  while (F64(x) + 0.5 - profile.axis).abs() < reach + 0.5 {
    one = profile.seen_at(segment, hoop.middle(), min((F64(x) - profile.axis).abs(), reach))
    other = profile.seen_at(segment, hoop.middle(), min((F64(x + 1) - profile.axis).abs(), reach))
    for y in whole(min(one, other))..=whole(max(one, other)) {
      if photo.has_bottle_at(tiling, x, profile.mirrored_row(y)) { return x }
    }

    x -= outward
  }

  x
}

fn in_subpixels(length: F64) -> Int { whole(length * F64(subpixels) + 0.5) }

inline fn nearest<T: Copy>(items: [T], index: Int) -> T { items[index.clamp(0, items.size - 1)] }

// Returns a pixel of the label from each column in which the hoop's middle ring is in sight.
fn samples_along(hoop: Hoop, tiling: Tiling) -> List<Sample> {
  (profile, height) = (tiling.profile, hoop.middle())
  (segment, reach) = (profile.segments[hoop.segment], profile.half_in_sight(hoop.segment, height))
  var samples = List<Sample>()
  for x in whole(profile.axis - reach + 0.5)..whole(profile.axis + reach + 0.5) {
    distance = (F64(x) + 0.5 - profile.axis).abs()
    y = profile.mirrored_row(whole(profile.seen_at(segment, height, distance)))

    if tiling.share_at(x, y) > 0 { samples.push(Sample { x, y }) }
  }

  samples
}

// A pixel that the label's outline crosses may have some of the lid or the background in it. So
// this returns the nearest one in its column that the label fills, if that's no further than the
// next.
inline fn filled_row(sample: Sample, tiling: Tiling) -> Int? {
  for y in [sample.y, sample.y + 1, sample.y - 1] {
    if tiling.share_at(sample.x, y) == subpixels { return y }
  }

  none
}

inline fn Photo.at(self, tiling: Tiling, x: Int, y: Int) -> Pixel {
  pixel_at(@rows[y - tiling.top], @samples, x - tiling.rows[y - tiling.top].left)
}

// Whether the label reaches a pixel, and the photo isn't fully transparent there.
inline fn Photo.has_bottle_at(self, tiling: Tiling, x: Int, y: Int) -> Bool {
  tiling.share_at(x, y) > 0 and @at(tiling, x, y)[alpha] > 0
}

// How one row of the photo is lit.
pub data RowLight { shades: List<Light>, glints: List<Glint> }

// `bytes` is the photo in the tiling's row `index`.
pub fn Rings.light_row(
  self,
  tiling: Tiling,
  index: Int,
  bytes: [u8],
  samples: Samples,
) -> RowLight {
  require bytes.size == samples * tiling.rows[index].width()
  claim lighting.are_true_to(result.glints, bytes, samples)

  // Nothing shines over full light. It's left so outside the label, and on one that's too thin to
  // have a ring.
  row = tiling.rows[index]
  var shades = List.filled(row.width(), u16(light.full))
  var floors = List<Levels>.filled(row.width(), [light.full; 4])
  var lit_as = copy bytes, latest: Int? = none
  for i, share in row.shares {
    if share == 0 or @rings.is_empty() { continue }

    x = row.left + i
    own = @ring_of(row.tiles_in(i, i + 1), latest)
    latest = own
    shades[i] = nearest(@shades[own], x - @lefts[own])

    // Where the light changes from one ring to the next, as at a liquid's level, the ring between
    // passes pixels from both sides. The brighter ones mustn't be taken for streaks.
    var floor = [u16(0); 4]
    for ring in @around(own) {
      levels = nearest(ring.floors, x - ring.left)
      for k in 0..4 { floor[k] = max(floor[k], levels[k]) }
    }

    floors[i] = floor

    // As at a level camera's horizon, a pixel that's partly off the label is lit as its neighbor
    // is.
    if share < subpixels {
      neighbor = nearest(@rings[own].pixels, x - @rings[own].left)
      lit_as.chunk(i, samples).copy_from(neighbor[..samples])
    }
  }

  RowLight { shades, glints: lighting.glints_over(bytes, lit_as, samples, floors) }
}

// Returns the shares in the tiling's row `index`, with none for a cut-out's backdrop.
pub fn Rings.without_backdrop(
  self,
  tiling: Tiling,
  index: Int,
  bytes: [u8],
  samples: Samples,
) -> List<Share> {
  require bytes.size == samples * tiling.rows[index].width()

  // Only a fully transparent pixel loses its share, and none gains one.
  claim result.size == tiling.rows[index].width() and every i, share in result {
    share == tiling.rows[index].shares[i]
      or share == 0 and samples == 4 and bytes[4 * i + alpha] == 0
  }

  row = tiling.rows[index]
  var shares = copy row.shares, latest: Int? = none
  if samples == 3 { return shares }

  // It goes in from the left as far as the axis, and then in from the right.
  middle = whole(tiling.profile.axis) - row.left
  var reach = 0
  for step in 0..shares.size {
    (i, outward) = if step < middle { (step, -1) } else { (shares.size - 1 + middle - step, 1) }
    if step == middle { reach = 0 }
    x = row.left + i
    if row.shares[i] == 0 or bytes[4 * i + alpha] > 0 {
      reach = 0
      continue
    }

    own = @ring_of(row.tiles_in(i, i + 1), latest)
    latest = own
    past = @past_the_edge(own, x)
    if past > 0 or is_beside_bottle(tiling, x + outward, tiling.top + index) { reach = 1 + fringe }
    if reach > 0 or past == 0 { (shares[i], reach) = (0, max(reach - 1, 0)) }
  }

  shares
}

// A ring grazes the bottle's side, and may pass an opaque pixel there while it's still outside. So
// the backdrop also takes in this many more fully transparent pixels along a row.
const fringe = 2

// Whether a pixel is off the label because it's beside the bottle, and not just past the last ring.
fn is_beside_bottle(tiling: Tiling, x: Int, y: Int) -> Bool {
  profile = tiling.profile
  tiling.share_at(x, y) == 0
    and profile.is_beside((F64(x) + 0.5 - profile.axis).abs(), F64(profile.mirrored_row(y)) + 0.5)
}

// Returns how many columns a pixel is outside the one where its ring meets the bottle. A ring that
// runs along the backdrop's edge passes pixels from both sides, so those beside it count too.
fn Rings.past_the_edge(self, own: Int, x: Int) -> Int {
  var most = -1
  for ring in @around(own) { most = max(most, max(ring.inside.0 - x, x - ring.inside.1)) }
  if @rings.is_empty() { 0 } else { most }
}

// Returns which ring a pixel with these tiles is on. It's quicker if its neighbor's ring is known.
inline fn Rings.ring_of(self, tiles: [Tile], neighbor: Int?) -> Int {
  middle = tiles[tiles.size / 2]
  depth = (Int(middle.top) + Int(middle.bottom)) / 2
  var index = neighbor else max(@rings.partition_point(ring => ring.depth <= depth) - 1, 0)
  while index + 1 < @rings.size and @rings[index + 1].depth <= depth { index += 1 }
  while index > 0 and @rings[index].depth > depth { index -= 1 }
  index
}

// A ring, and the one on each side of it.
inline fn Rings.around(self, index: Int) -> [Ring] {
  @rings[max(index - 1, 0)..min(index + 2, @rings.size)]
}
