// Measures how the blank bottle is lit, so that a label can be lit the same way.
//
// This splits a row's light in two. A pixel has shine only if it's well brighter than its floor,
// and the rest of its light is matte. lighting/ has the steps: the light in each pixel (planes),
// its floor (floors), the shine's color (shine), and the shade that the matte light gives
// (shading).
part proofs/lighting

import masks
import ./bottle { subpixels }
import ./light { Light }
import ./lighting/floors { floors_of, is_within_limit }
import ./lighting/planes {
  Levels, Planes, bright, brightness_of, color_at, levels_at, levels_of, planes_of, set_levels,
  strongest,
}
import ./lighting/shine { grain_over, shine_of, shines_enough }
import ./picture { Pixel, Samples, on_white }
import ./row { Row }

// A pixel of a row, and the red, green and blue that the surface reflects on top of the label
// there.
pub data Glint { x: u16, shine: [Light; 3] }

// How one row of the bottle is lit.
pub data Lit {
  shades: [Light],  // The share of its own color that the label has at each pixel.
  glints: [Glint],  // From left to right. The other pixels have no shine.
}

pub const no_shine: [Light; 3] = [0; 3]

pub spec fn shine_at(glints: [Glint], x: Int) -> [Light; 3] {
  if glints.find_where(glint => glint.x == x) is some(i) { glints[i].shine } else { no_shine }
}

// Whether the glints go from left to right, inside a row of this many pixels.
pub spec fn are_in_order(glints: [Glint], width: Int) -> Bool {
  every i, glint in glints { glint.x < width and (i == 0 or glints[i - 1].x < glint.x) }
}

pub proof fn glints_rise(glints: [Glint]) {
  require every i in 1..glints.size { glints[i - 1].x < glints[i].x }
  claim every j in 0..glints.size {
    every i in 0..j { glints[i].x < glints[j].x }
  }
}

// Whether these could be the glints on these pixels of the photo.
pub spec fn are_true_to(glints: [Glint], bytes: [u8], samples: Samples) -> Bool {
  are_in_order(glints, bytes.size / samples)
    and every glint in glints { is_true_to(glint.shine, light_at(bytes, samples, glint.x)) }
}

spec fn light_at(bytes: [u8], samples: Samples, x: Int) -> [Light; 3] {
  stored = bytes[x * samples..]
  pixel = on_white([stored[0], stored[1], stored[2], if samples == 4 { stored[3] } else { 255 }])
  [light.from_srgb(pixel[0]), light.from_srgb(pixel[1]), light.from_srgb(pixel[2])]
}

// A shine has no color that the photo lacks: no channel is brighter than in the photo, and one
// outshines another only if it does so there.
pub spec fn is_true_to(shine: [Light; 3], seen: [Light; 3]) -> Bool {
  every j in 0..3 {
    shine[j] <= seen[j] and every k in 0..3 {
      if shine[j] > shine[k] { seen[j] > seen[k] }
    }
  }
}

// The most light that passes for the bottle itself, between two pixels of these colors. It's a
// tenth more than theirs, or up to a quarter if they're strongly colored.
spec fn most_matte(left: [Light; 3], right: [Light; 3]) -> Int {
  sides = [max(left[0], right[0]), max(left[1], right[1]), max(left[2], right[2])]
  Int(brightness_of(sides)) + min(strongest(sides) / 10, Int(brightness_of(sides)) / 4)
}

// A row of the bottle, split into its shine and the brightness of what's left.
pub data Split { mattes: List<Light>, glints: List<Glint> }

pub fn split_row(bytes: [u8], samples: Samples, row: Row) -> Split {
  require bytes.size == samples * row.width()

  // The light never gives ink a color that the photo doesn't have there.
  claim are_true_to(result.glints, bytes, samples)
  claim result.mattes.size == row.width()

  // A highlight within the limit shines with all of the light that the bottle beside it can't
  // account for, and none of that is taken for shading.
  claim every left in 0..row.width(), right in left..row.width(), x in left + 1..right {
    if row.coverage(left) == subpixels
        and row.coverage(right) == subpixels
        and is_within_limit(
          brights_of(bytes, samples),
          left,
          right,
          row.radius.ceil_div(subpixels),
        ) {
      matte = most_matte(color_at(bytes, samples, left), color_at(bytes, samples, right))
      result.mattes[x] <= matte
        and strongest(shine_at(result.glints, x)) >= brights_of(bytes, samples)[x] - matte
    }
  }

  count = row.width()
  seen = levels_on(bytes, samples, row)
  floors = floors_of(seen, count, row.radius.ceil_div(subpixels))
  Divided { mattes, excesses } = divide(seen[bright], floors)
  glints = glints_of(bytes, samples, seen, floors, excesses)
  prove every left in 0..count, right in left..count, x in left + 1..right {
    if row.coverage(left) == subpixels
        and row.coverage(right) == subpixels
        and is_within_limit(
          brights_of(bytes, samples),
          left,
          right,
          row.radius.ceil_div(subpixels),
        ) {
      matte = most_matte(color_at(bytes, samples, left), color_at(bytes, samples, right))
      mattes[x] <= matte and strongest(shine_at(glints, x)) >= brights_of(bytes, samples)[x] - matte
    }
  } by {
    prove every i in left..right + 1 { seen[bright][i] == brights_of(bytes, samples)[i] }
    prove is_within_limit(seen[bright], left, right, row.radius.ceil_div(subpixels))
    spec (a, b) = (color_at(bytes, samples, left), color_at(bytes, samples, right))
    prove levels_at(seen, left) == levels_of(a) and levels_at(seen, right) == levels_of(b)
    prove levels_at(seen, x) == levels_of(color_at(bytes, samples, x))
    prove every k in 0..4 { floors[k][x] <= max(seen[k][left], seen[k][right]) }
    light_over_low_floor_shines(color_at(bytes, samples, x), levels_at(floors, x), a, b)
  }

  Split { mattes, glints }
}

// Returns the matte light and the floor at each pixel that's been seen along a ring.
pub fn split_ring(pixels: [Pixel], row: Row) -> (List<Light>, List<Levels>) {
  require 0 < pixels.size <= row.width()

  var bytes = List.filled(4 * pixels.size, u8(0))
  _ = picture.pack(pixels, 4, edit bytes)
  seen = planes_of(bytes, 4)
  floors = floors_of(seen, row.width(), min(row.radius.ceil_div(subpixels), pixels.size))
  (divide(seen[bright], floors).mattes, List.filled_by(pixels.size, x => levels_at(floors, x)))
}

// Returns the glints in a row of the photo whose floors were found along other lines. Each pixel is
// lit as the one in `lit_as` is, though in its own color.
pub fn glints_over(bytes: [u8], lit_as: [u8], samples: Samples, levels: [Levels]) -> List<Glint> {
  require bytes.size == samples * levels.size, lit_as.size == bytes.size
  claim are_true_to(result, bytes, samples)

  seen = planes_of(lit_as, samples)
  floors = [
    levels.map(floor => floor[0]),
    levels.map(floor => floor[1]),
    levels.map(floor => floor[2]),
    levels.map(floor => floor[bright]),
  ]
  glints_of(bytes, samples, seen, floors, divide(seen[bright], floors).excesses)
}

spec fn brights_of(bytes: [u8], samples: Samples) -> [Light] {
  range_list(0, bytes.size / samples).map(x => brightness_of(color_at(bytes, samples, x)))
}

// A pixel that a horizon crosses has some of the background in it, so it's lit as its neighbor is,
// though in its own color.
fn levels_on(bytes: [u8], samples: Samples, row: Row) -> Planes {
  require bytes.size == samples * row.width()
  claim every plane in result { plane.size == row.width() }
  claim every x in 0..row.width() {
    if row.coverage(x) == subpixels {
      levels_at(result, x) == levels_of(color_at(bytes, samples, x))
    }
  }

  last = row.width() - 1
  var seen = planes_of(bytes, samples)
  if row.first_coverage < subpixels {
    set_levels(edit seen, 0, levels_of(color_at(bytes, samples, 1)))
  }

  if row.last_coverage < subpixels {
    set_levels(edit seen, last, levels_of(color_at(bytes, samples, last - 1)))
  }

  seen
}

fn glints_of(
  bytes: [u8],
  samples: Samples,
  seen: Planes,
  floors: Planes,
  excesses: [Light],
) -> List<Glint> {
  proved require bytes.size == samples * seen[0].size
    and excesses.size % block_size == 0
    and seen[0].size <= excesses.size
  proved require every k in 0..4 {
    seen[k].size == seen[0].size and floors[k].size == seen[0].size
  }

  proved require every x in seen[0].size..excesses.size { excesses[x] == 0 }
  claim are_in_order(result, seen[0].size)
  claim every glint in result { is_true_to(glint.shine, color_at(bytes, samples, glint.x)) }
  claim every x in 0..seen[0].size {
    shines_enough(
      shine_at(result, x),
      levels_at(seen, x),
      levels_at(floors, x),
      excesses[x],
      color_at(bytes, samples, x),
    )
  }

  shiny_columns(excesses).map(x => {
    photographed = color_at(bytes, samples, x)
    Glint {
      x,
      shine: shine_of(levels_at(seen, x), levels_at(floors, x), excesses[x], photographed),
    }
  })
}

// Shiny pixels are looked for this many at a time, with a bit for each in one word.
const block_size = 64

// Each pixel's brightness, as what's matte and the excess that makes it shine. Zeros pad the
// excesses to whole blocks, so that a row's end needs no search of its own.
data Divided { mattes: List<Light>, excesses: List<Light> }

fn divide(seen: [Light], floors: Planes) -> Divided {
  proved require every plane in floors { plane.size == seen.size }

  var mattes = List.filled(seen.size, u16(0))
  var excesses = List.filled(seen.size.round_up(block_size), u16(0))
  find_excesses(seen, floors, edit mattes, edit excesses[..seen.size])
  Divided { mattes, excesses }
}

simd fn find_excesses(seen: [Light], floors: Planes, edit mattes: [Light], edit excesses: [Light]) {
  require mattes.size == seen.size, excesses.size == seen.size
  proved require every plane in floors { plane.size == seen.size }
  claim every x, level in seen {
    most = Int(floors[bright][x]) + Int(grain_over(levels_at(floors, x)))
    mattes[x] <= most and excesses[x] >= level - most
  }

  (reds, greens) = (floors[0][..seen.size], floors[1][..seen.size])
  (blues, brights) = (floors[2][..seen.size], floors[bright][..seen.size])
  for x in 0..seen.size {
    floor = brights[x]
    grain = grain_over([reds[x], greens[x], blues[x], floor])
    mattes[x] = min(seen[x], floor + min(grain, light.full - floor))

    // Lemon yellow is so bright that even pure white would be within its allowance for grain.
    excesses[x] = seen[x].saturating_sub(floor + min(grain, (light.full - floor) / 2))
  }
}

simd fn shiny_columns(excesses: [Light]) -> List<u16> {
  proved require excesses.size % block_size == 0
  claim are_shiny_before(result, excesses, excesses.size)

  var columns = List<u16>()
  for number in 0..excesses.size / block_size {
    block = excesses.chunk(number, block_size)
    var shiny = masks.bitmask_x64(k => block[k] > 0)
    spec var from = 0
    while shiny != 0 {
      invariant 0 <= from <= block_size
        and are_shiny_before(columns, excesses, block_size * number + from)
      invariant every k in 0..block_size {
        has_bit(shiny, k) == (k >= from and excesses[block_size * number + k] > 0)
      }

      spec from = masks.first_set_bit(shiny) + 1
      columns.push(u16(block_size * number + masks.first_set_bit(shiny)))
      shiny = masks.clear_first_set_bit(shiny)
    }
  }

  columns
}

spec fn are_shiny_before(columns: [u16], excesses: [Light], end: Int) -> Bool {
  end <= excesses.size
    and (every i, x in columns {
      x < end and excesses[x] > 0 and (i == 0 or columns[i - 1] < x)
    })
    and every x in 0..end {
      if excesses[x] > 0 {
        any column in columns { column == x }
      }
    }
}
