// A label's ground is its commonest ink. A table of that ink's color at every shade coats a row
// with one lookup for each pixel.
import cpu/simd
import ../bottle { subpixels }
import ../front { Front }
import ../ink { Ink, no_ink }
import ../light { Light }
import ../lighting { no_shine }
import ../picture { Samples, alpha, pixel_at }
import ./pixel {
  Color, Factor, color_at, factors_of, opaque_ink_is_painted_alike, opaque_light, paint_pixel,
  pixel_is, under_opaque_ink,
}

// An opaque ink and its colors, or else no ink, for the bare bottle. So that more of them stay in
// the cache, each entry is for four shades, and has the total of their codes in ten bits for each
// channel.
pub type Ground { pub readonly ink: Ink, colors: List<u32> }
  claim @ink == no_ink or @ink[alpha] == light.full and is_table_for(@colors, @ink)

spec fn is_table_for(colors: [u32], ink: Ink) -> Bool {
  colors.size == entries and every shade: Light {
    color_in(colors[shade / 4], u32(shade)) == packed(matte_color(ink, shade))
  }
}

spec fn matte_color(ink: Ink, shade: Light) -> Color {
  under_opaque_ink(factors_of(ink), shade, no_shine)
}

spec fn packed(color: Color) -> Int { color[0] + (Int(color[1]) << 8) + (Int(color[2]) << 16) }

const entries = (light.full + 1) / 4

// A code rises by at most one within an entry, so adding the shade's place makes it carry there.
inline fn color_in(entry: u32, shade: u32) -> u32 {
  totals = entry +% (shade & 3) * ((1 << 20) | (1 << 10) | 1)
  ((totals >> 2) & 0xff) | ((totals >> 4) & 0xff00) | ((totals >> 6) & 0xff_0000)
}

// A label with fewer pixels than this is painted in less time than its ground's colors would take.
pub const pixels_worth_a_ground = 1 << 16

pub fn Ground.bare() -> Ground { Ground { ink: no_ink, colors: [] } }

pub fn Ground.new(front: Front) -> Ground {
  commonest = ink.of_color(front.commonest_color())
  if commonest[alpha] < light.full { return Ground.bare() }

  factors = factors_of(commonest)
  Ground { ink: commonest, colors: List.filled_by(entries, i => entry_for(factors, 4 * i)) }
}

inline fn entry_for(factors: [Factor; 3], first: Int) -> u32 {
  require 0 <= first <= light.full - 3, first % 4 == 0
  claim every shade in first..first + 4 {
    color_in(result, u32(shade)) == packed(under_opaque_ink(factors, u16(shade), no_shine))
  }

  colors = [
    under_opaque_ink(factors, u16(first), no_shine),
    under_opaque_ink(factors, u16(first + 1), no_shine),
    under_opaque_ink(factors, u16(first + 2), no_shine),
    under_opaque_ink(factors, u16(first + 3), no_shine),
  ]
  proof near_shades_have_near_colors(factors, first, first + 1)
  proof near_shades_have_near_colors(factors, first + 1, first + 2)
  proof near_shades_have_near_colors(factors, first + 2, first + 3)
  proof near_shades_have_near_colors(factors, first, first + 3)
  entry_of(colors)
}

proof fn near_shades_have_near_colors(factors: [Factor; 3], dim: Int, bright: Int) {
  require 0 <= dim <= bright <= min(dim + 3, light.full)
  claim every k in 0..3 {
    (low, high) = (
      under_opaque_ink(factors, u16(dim), no_shine)[k],
      under_opaque_ink(factors, u16(bright), no_shine)[k],
    )
    low <= high <= low + 1
  } by {
    light.near_lights_have_near_codes(
      opaque_light(factors[k], u16(dim), 0),
      opaque_light(factors[k], u16(bright), 0),
    )
  }
}

inline fn entry_of(colors: [Color; 4]) -> u32 {
  proved require every k in 0..3 {
    colors[0][k] <= colors[1][k] <= colors[2][k] <= colors[3][k] <= colors[0][k] + 1
  }

  claim every shade: u32 { color_in(result, shade) == packed(colors[shade % 4]) }

  var entry = u32(0)
  for color in colors {
    entry += u32(color[0]) | (u32(color[1]) << 10) | (u32(color[2]) << 20)
  }

  entry
}

pub inline fn lay_ground<samples>(edit painted: [u8], bare: [u8], shades: [Light], ground: Ground) {
  require bare.size == samples * shades.size, painted.size == bare.size
  proved require samples == 3 or samples == 4
  claim every x in 0..shades.size - 1 {
    pixel_is(
      painted,
      samples,
      x,
      paint_pixel(pixel_at(bare, samples, x), ground.ink, subpixels, shades[x], no_shine),
    )
  }

  if ground.ink == no_ink { return painted.copy_from(bare) }
  coat<samples>(edit painted, shades, ground.colors)
  proof opaque_ink_is_painted_alike(ground.ink)
}

// It may leave out the last pixel, so that each of the others can be stored as four bytes.
inline fn coat<samples>(edit painted: [u8], shades: [Light], colors: [u32]) {
  require painted.size == samples * shades.size, colors.size == entries
  proved require samples == 3 or samples == 4
  claim every x in 0..shades.size - 1 { is_coated_at(painted, samples, x, shades, colors) }

  // Sixteen colors are looked up at once, and then closed up from four bytes each to three.
  simd.enable_gathers()
  var done: Size = 0
  while samples == 3 and 3 * done + 64 <= painted.size {
    // A store runs past its sixteen pixels, but never back into those that are done.
    invariant done <= shades.size
      and every x in 0..done { is_coated_at(painted, samples, x, shades, colors) }

    var wide = [u32(0); 16], words = [u32(0); 16]
    for k in 0..16 { wide[k] = u32(shades[done + k]) }
    for k in 0..16 { words[k] = colors[wide[k] / 4] }
    for k in 0..16 { words[k] = color_in(words[k], wide[k]) }
    painted[3 * done..3 * done + 64].copy_from(closed_up(words))
    done += 16
  }

  for x in done..shades.size - 1 {
    invariant every left in 0..x { is_coated_at(painted, samples, left, shades, colors) }

    opacity: u32 = if samples == 4 { 0xff00_0000 } else { 0 }
    painted.store_le32(samples * x, color_in(colors[shades[x] / 4], u32(shades[x])) | opacity)
  }
}

inline fn closed_up(words: [u32; 16]) -> [u8; 64] {
  claim every k in 0..16 { packed(color_at(result, 3 * k)) == words[k] % (1 << 24) }

  var bytes = [u8(0); 64], closed = [u8(0); 64]
  for k in 0..16 { bytes.store_le32(4 * k, words[k]) }
  for k in 0..64 { closed[k] = bytes[(k + k / 3) % 64] }
  closed
}

spec fn is_coated_at(
  painted: [u8],
  samples: Samples,
  x: Int,
  shades: [Light],
  colors: [u32],
) -> Bool {
  packed(color_at(painted, samples * x)) == color_in(colors[shades[x] / 4], u32(shades[x]))
    and (samples == 3 or painted[4 * x + alpha] == 255)
}
