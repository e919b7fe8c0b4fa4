// Lays a label's ink on the photo, and lights it as the bottle was lit.
//
// A row first gets a coat of the label's ground, which takes one lookup for each pixel. The other
// inks and the glints are then painted over that.
part proofs/paint

import cpu/simd
import ./bottle { subpixels }
import ./cutout { is_backdrop }
import ./front { Front }
import ./ink { Ink, Stroke, no_ink }
import ./light { Light }
import ./lighting { Glint, Lit, no_shine, shine_at }
import ./picture { Pixel, Samples, alpha, on_white, pixel_at }
import ./row { Coverage, Row }
import ./span { Span }
import ./tilted/tiling { Share }

type Color = [u8; 3]

// An opaque ink and its colors, or else no ink, for the bare bottle. So that more of them stay in
// the cache, each entry is for four shades, and has the total of their codes in ten bits for each
// channel.
pub type Ground { ink: Ink, colors: List<u32> }
  claim @ink == no_ink or @ink[alpha] == light.full and is_table_for(@colors, @ink)

spec fn is_table_for(colors: [u32], ink: Ink) -> Bool {
  colors.size == entries and every shade: Light {
    color_in(colors[shade / 4], u32(shade)) == packed(matte_color(ink, shade))
  }
}

spec fn matte_color(ink: Ink, shade: Light) -> Color {
  under_opaque_ink(factors_of(ink), shade, no_shine)
}

spec fn packed(color: Color) -> Int { color[0] + (Int(color[1]) << 8) + (Int(color[2]) << 16) }

const entries = (light.full + 1) / 4

// A code rises by at most one within an entry, so adding the shade's place makes it carry there.
inline fn color_in(entry: u32, shade: u32) -> u32 {
  totals = entry +% (shade & 3) * ((1 << 20) | (1 << 10) | 1)
  ((totals >> 2) & 0xff) | ((totals >> 4) & 0xff00) | ((totals >> 6) & 0xff_0000)
}

// A label with fewer pixels than this is painted in less time than its ground's colors would take.
pub const pixels_worth_a_ground = 1 << 16

pub fn Ground.bare() -> Ground { Ground { ink: no_ink, colors: [] } }

pub fn Ground.new(front: Front) -> Ground {
  commonest = ink.of_color(front.commonest_color())
  if commonest[alpha] < light.full { return Ground.bare() }

  factors = factors_of(commonest)
  Ground { ink: commonest, colors: List.filled_by(entries, i => entry_for(factors, 4 * i)) }
}

inline fn entry_for(factors: [Factor; 3], first: Int) -> u32 {
  require 0 <= first <= light.full - 3, first % 4 == 0
  claim every shade in first..first + 4 {
    color_in(result, u32(shade)) == packed(under_opaque_ink(factors, u16(shade), no_shine))
  }

  colors = [
    under_opaque_ink(factors, u16(first), no_shine),
    under_opaque_ink(factors, u16(first + 1), no_shine),
    under_opaque_ink(factors, u16(first + 2), no_shine),
    under_opaque_ink(factors, u16(first + 3), no_shine),
  ]
  proof near_shades_have_near_colors(factors, first, first + 1)
  proof near_shades_have_near_colors(factors, first + 1, first + 2)
  proof near_shades_have_near_colors(factors, first + 2, first + 3)
  proof near_shades_have_near_colors(factors, first, first + 3)
  entry_of(colors)
}

inline fn entry_of(colors: [Color; 4]) -> u32 {
  proved require every k in 0..3 {
    colors[0][k] <= colors[1][k] <= colors[2][k] <= colors[3][k] <= colors[0][k] + 1
  }

  claim every shade: u32 { color_in(result, shade) == packed(colors[shade % 4]) }

  var entry = u32(0)
  for color in colors {
    entry += u32(color[0]) | (u32(color[1]) << 10) | (u32(color[2]) << 20)
  }

  entry
}

// `bare` is the photo from one horizon to the other, and `painted` becomes that with the label on.
pub fn paint_row(
  edit painted: [u8],
  bare: [u8],
  samples: Samples,
  row: Row,
  body: Span,
  strokes: [Stroke],
  lit: Lit,
  ground: Ground,
) {
  require bare.size == samples * row.width(), painted.size == bare.size
  require lit.shades.size == row.width()
  proved require lighting.are_true_to(lit.glints, bare, samples)
  proved require ink.fill_a_row(strokes, row.width())
  proved require cutout.is_body(body, row.columns(), bare, samples)

  // Whatever the shortcuts, each pixel but the backdrop comes out as `paint_pixel` says.
  claim every x in 0..row.width() {
    if not is_backdrop(bare, samples, x) {
      pixel_is(painted, samples, x, by_the_rule(bare, samples, strokes, lit, x, row.coverage(x)))
    }
  }

  // The backdrop, and a pixel with no ink, are as photographed.
  claim every x in 0..row.width() {
    if is_backdrop(bare, samples, x) or ink.at(strokes, x)[alpha] == 0 {
      every k in 0..samples { painted[samples * x + k] == bare[samples * x + k] }
    }
  }

  // Opaque ink that fills a pixel is opaque, however clear the glass is.
  claim every x in 0..row.width() {
    if not is_backdrop(bare, samples, x) and fills(ink.at(strokes, x), row.coverage(x)) {
      pixel_at(painted, samples, x)[alpha] == 255
    }
  }

  // No ink dims a highlight, and black ink takes on no color that the photo doesn't have there.
  claim every x in 0..row.width() {
    if not is_backdrop(bare, samples, x) {
      is_lit_fairly(
        pixel_at(painted, samples, x),
        pixel_at(bare, samples, x),
        ink.at(strokes, x),
        row.coverage(x),
        shine_at(lit.glints, x),
      )
    }
  } by {
    light_is_fair(
      pixel_at(bare, samples, x),
      ink.at(strokes, x),
      row.coverage(x),
      lit.shades[x],
      shine_at(lit.glints, x),
    )
  }

  // This is what `light_is_fair` needs.
  prove every x in 0..row.width() {
    lighting.is_true_to(shine_at(lit.glints, x), light_of(on_white(pixel_at(bare, samples, x))))
  }

  proof strokes_rise(strokes)
  proof glints_rise(lit.glints)
  if samples == 3 {
    paint_strokes<3>(edit painted, bare, strokes, lit, ground)
  } else {
    paint_strokes<4>(edit painted, bare, strokes, lit, ground)
  }

  // A horizon may cross the first pixel and the last, so they're painted again.
  last = row.width() - 1
  (first_shine, last_shine) =
    (shine_if_at(lit.glints.first(), 0), shine_if_at(lit.glints.last(), last))
  prove first_shine == shine_at(lit.glints, 0) and last_shine == shine_at(lit.glints, last)
  prove strokes[0].ink == ink.at(strokes, 0)
    and strokes[strokes.size - 1].ink == ink.at(strokes, last)
  first_pixel = paint_pixel(
    pixel_at(bare, samples, 0),
    strokes[0].ink,
    row.coverage(0),
    lit.shades[0],
    first_shine,
  )
  last_pixel = paint_pixel(
    pixel_at(bare, samples, last),
    strokes[strokes.size - 1].ink,
    row.coverage(last),
    lit.shades[last],
    last_shine,
  )
  put_pixel(edit painted, samples, 0, first_pixel)
  put_pixel(edit painted, samples, last, last_pixel)
  if samples == 4 {
    restore_beside(edit painted, bare, body.from - row.left, body.to - row.left)
  }
}

// This is `paint_row` for a tilted camera, where the label may cover any share of any pixel.
pub fn paint_shares(
  edit painted: [u8],
  bare: [u8],
  samples: Samples,
  shares: [Share],
  strokes: [Stroke],
  lit: Lit,
  ground: Ground,
) {
  require bare.size == samples * shares.size, painted.size == bare.size
  require lit.shades.size == shares.size
  proved require lighting.are_true_to(lit.glints, bare, samples)
  proved require ink.fill_a_row(strokes, shares.size)

  // Whatever the shortcuts, each pixel that has a share comes out as `paint_pixel` says.
  claim every x, share in shares {
    pixel_is(painted, samples, x, by_share(bare, samples, strokes, lit, x, share))
  }

  // A pixel with no share or no ink is as photographed.
  claim every x, share in shares {
    if share == 0 or ink.at(strokes, x)[alpha] == 0 {
      every k in 0..samples { painted[samples * x + k] == bare[samples * x + k] }
    }
  }

  // Opaque ink that fills a pixel is opaque, however clear the glass is.
  claim every x, share in shares {
    if share > 0 and fills(ink.at(strokes, x), share) {
      pixel_at(painted, samples, x)[alpha] == 255
    }
  }

  // No ink dims a highlight, and black ink takes on no color that the photo doesn't have there.
  claim every x in 0..shares.size {
    if shares[x] > 0 {
      is_lit_fairly(
        pixel_at(painted, samples, x),
        pixel_at(bare, samples, x),
        ink.at(strokes, x),
        shares[x],
        shine_at(lit.glints, x),
      )
    }
  } by {
    if shares[x] > 0 {
      light_is_fair(
        pixel_at(bare, samples, x),
        ink.at(strokes, x),
        shares[x],
        lit.shades[x],
        shine_at(lit.glints, x),
      )
    }
  }

  // This is what `light_is_fair` needs.
  prove every x in 0..shares.size {
    lighting.is_true_to(shine_at(lit.glints, x), light_of(on_white(pixel_at(bare, samples, x))))
  }

  if samples == 3 {
    paint_strokes<3>(edit painted, bare, strokes, lit, ground)
  } else {
    paint_strokes<4>(edit painted, bare, strokes, lit, ground)
  }

  // That took every pixel to be full, and may have left out the last.
  var x: Size = 0
  while x < shares.size {
    invariant x <= shares.size and every other in 0..shares.size {
      if other < x or shares[other] == subpixels and other < shares.size - 1 {
        pixel_is(
          painted,
          samples,
          other,
          by_share(bare, samples, strokes, lit, other, shares[other]),
        )
      }
    }

    if shares[x] == 0 {
      end = x + count_of(0, shares[x..])
      painted[samples * x..samples * end].copy_from(bare[samples * x..samples * end])
      x = end
    } else if shares[x] == subpixels and x < shares.size - 1 {
      x += count_of(subpixels, shares[x..shares.size - 1])
    } else {
      (laid, shine) = (ink_in(strokes, x), shine_in(lit.glints, x))
      pixel = paint_pixel(pixel_at(bare, samples, x), laid, shares[x], lit.shades[x], shine)
      put_pixel(edit painted, samples, x, pixel)
      x += 1
    }
  }
}

// Returns how many pixels in a row have this share, from the first.
simd fn count_of(share: Share, shares: [Share]) -> Size {
  claim result <= shares.size and every x in 0..result { shares[x] == share }

  shares.find_where(other => other != share) else shares.size
}

spec fn by_share(
  bare: [u8],
  samples: Samples,
  strokes: [Stroke],
  lit: Lit,
  x: Int,
  share: Share,
) -> Pixel {
  if share == 0 {
    pixel_at(bare, samples, x)
  } else {
    by_the_rule(bare, samples, strokes, lit, x, share)
  }
}

fn ink_in(strokes: [Stroke], x: Int) -> Ink {
  proved require every i in 1..strokes.size { strokes[i - 1].end < strokes[i].end }
  claim result == ink.at(strokes, x)

  proof strokes_rise(strokes)
  strokes[strokes.partition_point(stroke => stroke.end <= x)].ink
}

fn shine_in(glints: [Glint], x: Int) -> [Light; 3] {
  proved require every i in 1..glints.size { glints[i - 1].x < glints[i].x }
  claim result == shine_at(glints, x)

  proof glints_rise(glints)
  shine_if_at(glints.get(glints.partition_point(glint => glint.x < x)), x)
}

// Puts the photo back on both sides of the pixels from `from` to `to`.
fn restore_beside(edit painted: [u8], bare: [u8], from: Size, to: Size) {
  require painted.size == bare.size, bare.size % 4 == 0, from <= to <= bare.size / 4
  claim every x in 0..bare.size / 4 {
    pixel_at(painted, 4, x)
      == if from <= x < to { pixel_at(old painted, 4, x) } else { pixel_at(bare, 4, x) }
  }

  painted[..4 * from].copy_from(bare[..4 * from])
  painted[4 * to..].copy_from(bare[4 * to..])
}

inline fn shine_if_at(nearest: Glint?, x: Int) -> [Light; 3] {
  if nearest is some(glint) and glint.x == x { glint.shine } else { no_shine }
}

spec fn by_the_rule(
  bare: [u8],
  samples: Samples,
  strokes: [Stroke],
  lit: Lit,
  x: Int,
  coverage: Coverage,
) -> Pixel {
  paint_pixel(
    pixel_at(bare, samples, x),
    ink.at(strokes, x),
    coverage,
    lit.shades[x],
    shine_at(lit.glints, x),
  )
}

spec fn pixel_is(painted: [u8], samples: Samples, x: Int, pixel: Pixel) -> Bool {
  color_at(painted, samples * x) == [pixel[0], pixel[1], pixel[2]]
    and (samples == 3 or painted[4 * x + alpha] == pixel[alpha])
}

spec fn fills(ink: Ink, coverage: Coverage) -> Bool {
  ink[alpha] == light.full and coverage == subpixels
}

// The light is that of the photo on a white page. But glass that shows through the ink has its own
// color, which is darker than that.
spec fn is_lit_fairly(
  painted: Pixel,
  photographed: Pixel,
  ink: Ink,
  coverage: Coverage,
  shine: [Light; 3],
) -> Bool {
  is_black = ink[0] == 0 and ink[1] == 0 and ink[2] == 0
  page = on_white(photographed)
  beneath = if fills(ink, coverage) { opaque(page) } else { photographed }
  every j in 0..3 {
    light.to_srgb(shine[j]) <= page[j]
      and painted[j] >= min(light.to_srgb(shine[j]), beneath[j])
      and if is_black {
        painted[j] <= page[j] and every k in 0..3 {
          if painted[j] > painted[k] { beneath[j] > beneath[k] }
        }
      }
  }
}

simd fn paint_strokes<samples>(
  edit painted: [u8],
  bare: [u8],
  strokes: [Stroke],
  lit: Lit,
  ground: Ground,
) {
  require bare.size == samples * lit.shades.size, painted.size == bare.size
  proved require samples == 3 or samples == 4
  proved require ink.fill_a_row(strokes, lit.shades.size)
    and lighting.are_in_order(lit.glints, lit.shades.size)
  claim every x in 0..lit.shades.size - 1 {
    pixel_is(painted, samples, x, by_the_rule(bare, samples, strokes, lit, x, subpixels))
  }

  proof strokes_rise(strokes)
  lay_ground<samples>(edit painted, bare, lit.shades, ground)
  var from: Size = 0, next: Size = 0
  for i, stroke in strokes {
    invariant from == if i == 0 { 0 } else { Int(strokes[i - 1].end) }
    invariant every x in 0..lit.shades.size - 1 {
      if x < from {
        pixel_is(painted, samples, x, by_the_rule(bare, samples, strokes, lit, x, subpixels))
      } else {
        pixel_is(
          painted,
          samples,
          x,
          paint_pixel(pixel_at(bare, samples, x), ground.ink, subpixels, lit.shades[x], no_shine),
        )
      }
    }

    to = Int(stroke.end)
    paint_stroke<samples>(edit painted, bare, lit, from, to, stroke.ink, ground.ink, edit next)
    from = to
  }
}

inline fn lay_ground<samples>(edit painted: [u8], bare: [u8], shades: [Light], ground: Ground) {
  require bare.size == samples * shades.size, painted.size == bare.size
  proved require samples == 3 or samples == 4
  claim every x in 0..shades.size - 1 {
    pixel_is(
      painted,
      samples,
      x,
      paint_pixel(pixel_at(bare, samples, x), ground.ink, subpixels, shades[x], no_shine),
    )
  }

  if ground.ink == no_ink { return painted.copy_from(bare) }
  coat<samples>(edit painted, shades, ground.colors)
  proof opaque_ink_is_painted_alike(ground.ink)
}

inline fn paint_stroke<samples>(
  edit painted: [u8],
  bare: [u8],
  lit: Lit,
  from: Size,
  to: Size,
  ink: Ink,
  ground: Ink,
  edit next: Size,
) {
  require bare.size == samples * lit.shades.size, painted.size == bare.size, to <= lit.shades.size
  proved require (samples == 3 or samples == 4) and from <= to
  proved require every j in 0..lit.glints.size {
    every i in 0..j { lit.glints[i].x < lit.glints[j].x }
  }

  proved require next <= lit.glints.size
    and every j, glint in lit.glints { (j < next) == (glint.x < from) }
  claim next <= lit.glints.size and every j, glint in lit.glints { (j < next) == (glint.x < to) }
  claim every x in 0..lit.shades.size {
    pixel_is(
      painted,
      samples,
      x,
      if from <= x < to and (ink != ground or lit.glints.any(glint => glint.x == x)) {
        paint_pixel(
          pixel_at(bare, samples, x),
          ink,
          subpixels,
          lit.shades[x],
          shine_at(lit.glints, x),
        )
      } else {
        pixel_at(old painted, samples, x)
      },
    )
  }

  is_coated = ink == ground
  if ink[alpha] == light.full {
    proof opaque_ink_is_painted_alike(ink)
    factors = factors_of(ink)
    paint_with<samples>(edit painted, lit, from, to, is_coated, edit next, (_, shade, shine) => {
      opaque(under_opaque_ink(factors, shade, shine))
    })
  } else {
    paint_with<samples>(edit painted, lit, from, to, is_coated, edit next, (x, shade, shine) => {
      paint_pixel(pixel_at(bare, samples, x), ink, subpixels, shade, shine)
    })
  }
}

// It may leave out the last pixel, so that each of the others can be stored as four bytes.
inline fn coat<samples>(edit painted: [u8], shades: [Light], colors: [u32]) {
  require painted.size == samples * shades.size, colors.size == entries
  proved require samples == 3 or samples == 4
  claim every x in 0..shades.size - 1 { is_coated_at(painted, samples, x, shades, colors) }

  // Sixteen colors are looked up at once, and then closed up from four bytes each to three.
  simd.enable_gathers()
  var done: Size = 0
  while samples == 3 and 3 * done + 64 <= painted.size {
    invariant done <= shades.size
      and every x in 0..done { is_coated_at(painted, samples, x, shades, colors) }

    var wide = [u32(0); 16], words = [u32(0); 16]
    for k in 0..16 { wide[k] = u32(shades[done + k]) }
    for k in 0..16 { words[k] = colors[wide[k] / 4] }
    for k in 0..16 { words[k] = color_in(words[k], wide[k]) }
    painted[3 * done..3 * done + 64].copy_from(closed_up(words))
    done += 16
  }

  for x in done..shades.size - 1 {
    invariant every left in 0..x { is_coated_at(painted, samples, left, shades, colors) }

    opacity: u32 = if samples == 4 { 0xff00_0000 } else { 0 }
    painted.store_le32(samples * x, color_in(colors[shades[x] / 4], u32(shades[x])) | opacity)
  }
}

inline fn closed_up(words: [u32; 16]) -> [u8; 64] {
  claim every k in 0..16 { packed(color_at(result, 3 * k)) == words[k] % (1 << 24) }

  var bytes = [u8(0); 64], closed = [u8(0); 64]
  for k in 0..16 { bytes.store_le32(4 * k, words[k]) }
  for k in 0..64 { closed[k] = bytes[(k + k / 3) % 64] }
  closed
}

spec fn is_coated_at(
  painted: [u8],
  samples: Samples,
  x: Int,
  shades: [Light],
  colors: [u32],
) -> Bool {
  packed(color_at(painted, samples * x)) == color_in(colors[shades[x] / 4], u32(shades[x]))
    and (samples == 3 or painted[4 * x + alpha] == 255)
}

// `next` is the first glint that's still to be painted.
inline fn paint_with<samples>(
  edit painted: [u8],
  lit: Lit,
  from: Size,
  to: Size,
  is_coated: Bool,
  edit next: Size,
  pixel_of: fn(Int, Light, [Light; 3]) -> Pixel,
) {
  require to <= lit.shades.size, painted.size == samples * lit.shades.size
  proved require (samples == 3 or samples == 4) and from <= to
  proved require every j in 0..lit.glints.size {
    every i in 0..j { lit.glints[i].x < lit.glints[j].x }
  }

  proved require next <= lit.glints.size
    and every j, glint in lit.glints { (j < next) == (glint.x < from) }
  claim next <= lit.glints.size and every j, glint in lit.glints { (j < next) == (glint.x < to) }
  claim every x in 0..lit.shades.size {
    pixel_is(
      painted,
      samples,
      x,
      if from <= x < to and (not is_coated or lit.glints.any(glint => glint.x == x)) {
        pixel_of(x, lit.shades[x], shine_at(lit.glints, x))
      } else {
        pixel_at(old painted, samples, x)
      },
    )
  }

  if not is_coated {
    for x in from..to {
      invariant every other in 0..lit.shades.size {
        pixel_is(
          painted,
          samples,
          other,
          if from <= other < x {
            pixel_of(other, lit.shades[other], no_shine)
          } else {
            pixel_at(old painted, samples, other)
          },
        )
      }

      put_pixel(edit painted, samples, x, pixel_of(x, lit.shades[x], no_shine))
    }
  }

  spec matte = painted
  while next < lit.glints.size and lit.glints[next].x < to {
    invariant old next <= next <= lit.glints.size and every j in 0..next { lit.glints[j].x < to }
    invariant every x in 0..lit.shades.size {
      pixel_is(
        painted,
        samples,
        x,
        if any j in old next..next { lit.glints[j].x == x } {
          pixel_of(x, lit.shades[x], shine_at(lit.glints, x))
        } else {
          pixel_at(matte, samples, x)
        },
      )
    }

    (x, shine) = (Int(lit.glints[next].x), lit.glints[next].shine)
    put_pixel(edit painted, samples, x, pixel_of(x, lit.shades[x], shine))
    next += 1
  }
}

inline fn color_at(pixels: [u8], at: Int) -> Color { [pixels[at], pixels[at + 1], pixels[at + 2]] }

inline fn put_pixel(edit pixels: [u8], samples: Samples, x: Int, pixel: Pixel) {
  for k in 0..3 { pixels[samples * x + k] = pixel[k] }
  if samples == 4 { pixels[4 * x + alpha] = pixel[alpha] }
}

inline fn opaque(color: Color) -> Pixel { [color[0], color[1], color[2], 255] }

// An ink's share of full light, in 2^32nds. It's rounded up, which makes a shift do for a division.
type Factor = Int where 0 <= it <= 1 << 32

inline fn factor_of(color: Light) -> Factor { Int(color) * (light.full + 2) + Int(color > 0) }

inline fn factors_of(ink: Ink) -> [Factor; 3] {
  [factor_of(ink[0]), factor_of(ink[1]), factor_of(ink[2])]
}

inline fn opaque_light(factor: Factor, shade: Light, shine: Light) -> Light {
  u16(min(((factor * shade) >> 32) + shine, light.full))
}

claim every bare: Light, bare_opacity: u8, color: Light, shade: Light, shine: Light {
  opaque_light(factor_of(color), shade, shine)
    == under_ink(bare, bare_opacity, color, light.full, shade, shine)
}

// This is `paint_pixel` for a whole pixel that the bottle doesn't show through.
inline fn under_opaque_ink(factors: [Factor; 3], shade: Light, shine: [Light; 3]) -> Color {
  var color = [u8(0); 3]
  for k in 0..3 {
    color[k] = light.to_srgb(opaque_light(factors[k], shade, shine[k]))
  }

  color
}

inline fn paint_pixel(
  photographed: Pixel,
  ink: Ink,
  coverage: Coverage,
  shade: Light,
  shine: [Light; 3],
) -> Pixel {
  // A pixel changes only if it has some ink.
  claim if ink[alpha] == 0 { result == photographed }

  // Where ink covers a share C of a photo with opacity A, it's the nearest level to C + (1 - C) A.
  claim {
    (inked, all) = (Int(ink[alpha]) * coverage, light.full * subpixels)
    2 * (all * result[alpha] - (255 * inked + (all - inked) * photographed[alpha])).abs() <= all
  }

  if ink[alpha] == 0 { return photographed }

  var painted = photographed
  for k in 0..3 {
    bare = light.from_srgb(photographed[k])
    painted[k] = light.to_srgb(
      partly_under_ink(bare, photographed[alpha], ink[k], ink[alpha], coverage, shade, shine[k])
    )
  }

  whole = light.full * subpixels
  added = Int(ink[alpha]) * coverage * (255 - Int(photographed[alpha]))
  painted[alpha] += u8((added + whole / 2) / whole)
  painted
}

// An ink's opacity, where there is some.
type Opacity = u16 where it > 0

// The parts of a pixel that are on the bottle and off it each count by how opaque they are.
inline fn partly_under_ink(
  bare: Light,
  bare_opacity: u8,
  color: Light,
  opacity: Opacity,
  coverage: Coverage,
  shade: Light,
  shine: Light,
) -> Light {
  claim result >= min(shine, bare) and if color == 0 { result <= max(shine, bare) }

  covered = under_ink(bare, bare_opacity, color, opacity, shade, shine)
  if coverage == subpixels { return covered }
  on = opacity_of_both(bare_opacity, opacity) * coverage
  off = opacity_of_both(bare_opacity, 0) * (subpixels - coverage)
  mix(covered, on, bare, off)
}

type Weight = Int where 0 <= it <= 255 * light.full * subpixels

inline fn mix(one: Light, weight: Weight, other: Light, other_weight: Weight) -> Light {
  require weight > 0
  claim min(one, other) <= result <= max(one, other)

  u16((one * weight + other * other_weight) / (weight + other_weight))
}

// The ink is shaded and has the shine on top, and the bottle shows through as far as the ink is
// clear and the bottle isn't. A highlight on pale ink can add up to more than white, and then burns
// out as in a camera.
inline fn under_ink(
  bare: Light,
  bare_opacity: u8,
  color: Light,
  opacity: Opacity,
  shade: Light,
  shine: Light,
) -> Light {
  // No ink dims a highlight.
  claim result >= min(shine, bare) and if color == 0 { result <= max(shine, bare) }

  lit = Int(color) * Int(shade) + Int(shine) * Int(opacity)
  showing = Int(bare) * (light.full - Int(opacity))

  // The last line would give the same, but more slowly.
  if bare_opacity == 255 { return u16(min((lit + showing) / light.full, light.full)) }
  u16(
    min((255 * lit + bare_opacity * showing) / opacity_of_both(bare_opacity, opacity), light.full)
  )
}

// How opaque the photo is with ink on top, up to 255 times `light.full`.
inline fn opacity_of_both(bare_opacity: u8, opacity: u16) -> Int {
  Int(bare_opacity) * light.full + Int(opacity) * (255 - Int(bare_opacity))
}
