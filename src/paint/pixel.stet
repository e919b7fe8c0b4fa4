// The rule for painting one pixel. Every quicker way of painting is proved to follow it.
part proofs/pixel

import ../bottle { subpixels }
import ../ink { Ink }
import ../light { Light }
import ../lighting
import ../picture { Pixel, Samples, alpha, on_white }
import ../row { Coverage }

pub type Color = [u8; 3]

// Lays ink on a pixel, of which the label covers `coverage`, and lights it as the bottle was lit.
pub inline fn paint_pixel(
  photographed: Pixel,
  ink: Ink,
  coverage: Coverage,
  shade: Light,
  shine: [Light; 3],
) -> Pixel {
  // A pixel changes only if it has some ink.
  claim if ink[alpha] == 0 { result == photographed }

  // Where ink covers a share C of a photo with opacity A, it's the nearest level to C + (1 - C) A.
  claim {
    (inked, all) = (Int(ink[alpha]) * coverage, light.full * subpixels)
    2 * (all * result[alpha] - (255 * inked + (all - inked) * photographed[alpha])).abs() <= all
  }

  if ink[alpha] == 0 { return photographed }

  var painted = photographed
  for k in 0..3 {
    bare = light.from_srgb(photographed[k])
    painted[k] = light.to_srgb(
      partly_under_ink(bare, photographed[alpha], ink[k], ink[alpha], coverage, shade, shine[k])
    )
  }

  whole = light.full * subpixels
  added = Int(ink[alpha]) * coverage * (255 - Int(photographed[alpha]))
  painted[alpha] += u8((added + whole / 2) / whole)
  painted
}

// An ink's opacity, where there is some.
type Opacity = u16 where it > 0

// The parts of a pixel that are on the bottle and off it each count by how opaque they are.
inline fn partly_under_ink(
  bare: Light,
  bare_opacity: u8,
  color: Light,
  opacity: Opacity,
  coverage: Coverage,
  shade: Light,
  shine: Light,
) -> Light {
  claim result >= min(shine, bare) and if color == 0 { result <= max(shine, bare) }

  covered = under_ink(bare, bare_opacity, color, opacity, shade, shine)
  if coverage == subpixels { return covered }
  on = opacity_of_both(bare_opacity, opacity) * coverage
  off = opacity_of_both(bare_opacity, 0) * (subpixels - coverage)
  mix(covered, on, bare, off)
}

type Weight = Int where 0 <= it <= 255 * light.full * subpixels

inline fn mix(one: Light, weight: Weight, other: Light, other_weight: Weight) -> Light {
  require weight > 0
  claim min(one, other) <= result <= max(one, other)

  u16((one * weight + other * other_weight) / (weight + other_weight))
}

// The ink is shaded and has the shine on top, and the bottle shows through as far as the ink is
// clear and the bottle isn't. A highlight on pale ink can add up to more than white, and then burns
// out as in a camera.
inline fn under_ink(
  bare: Light,
  bare_opacity: u8,
  color: Light,
  opacity: Opacity,
  shade: Light,
  shine: Light,
) -> Light {
  // No ink dims a highlight.
  claim result >= min(shine, bare) and if color == 0 { result <= max(shine, bare) }

  lit = Int(color) * Int(shade) + Int(shine) * Int(opacity)
  showing = Int(bare) * (light.full - Int(opacity))

  // The last line would give the same, but more slowly.
  if bare_opacity == 255 { return u16(min((lit + showing) / light.full, light.full)) }
  u16(
    min((255 * lit + bare_opacity * showing) / opacity_of_both(bare_opacity, opacity), light.full)
  )
}

// How opaque the photo is with ink on top, up to 255 times `light.full`.
inline fn opacity_of_both(bare_opacity: u8, opacity: u16) -> Int {
  Int(bare_opacity) * light.full + Int(opacity) * (255 - Int(bare_opacity))
}

pub inline fn opaque(color: Color) -> Pixel { [color[0], color[1], color[2], 255] }

// An ink's share of full light, in 2^32nds. It's rounded up, which makes a shift do for a division.
pub type Factor = Int where 0 <= it <= 1 << 32

inline fn factor_of(color: Light) -> Factor { Int(color) * (light.full + 2) + Int(color > 0) }

pub inline fn factors_of(ink: Ink) -> [Factor; 3] {
  [factor_of(ink[0]), factor_of(ink[1]), factor_of(ink[2])]
}

pub inline fn opaque_light(factor: Factor, shade: Light, shine: Light) -> Light {
  u16(min(((factor * shade) >> 32) + shine, light.full))
}

claim every bare: Light, bare_opacity: u8, color: Light, shade: Light, shine: Light {
  opaque_light(factor_of(color), shade, shine)
    == under_ink(bare, bare_opacity, color, light.full, shade, shine)
}

// This is `paint_pixel` for a whole pixel that the bottle doesn't show through.
pub inline fn under_opaque_ink(factors: [Factor; 3], shade: Light, shine: [Light; 3]) -> Color {
  var color = [u8(0); 3]
  for k in 0..3 {
    color[k] = light.to_srgb(opaque_light(factors[k], shade, shine[k]))
  }

  color
}

pub spec fn fills(ink: Ink, coverage: Coverage) -> Bool {
  ink[alpha] == light.full and coverage == subpixels
}

// The light is that of the photo on a white page. But glass that shows through the ink has its own
// color, which is darker than that.
pub spec fn is_lit_fairly(
  painted: Pixel,
  photographed: Pixel,
  ink: Ink,
  coverage: Coverage,
  shine: [Light; 3],
) -> Bool {
  is_black = ink[0] == 0 and ink[1] == 0 and ink[2] == 0
  page = on_white(photographed)
  beneath = if fills(ink, coverage) { opaque(page) } else { photographed }
  every j in 0..3 {
    light.to_srgb(shine[j]) <= page[j]
      and painted[j] >= min(light.to_srgb(shine[j]), beneath[j])
      and if is_black {
        painted[j] <= page[j] and every k in 0..3 {
          if painted[j] > painted[k] { beneath[j] > beneath[k] }
        }
      }
  }
}

pub inline fn put_pixel(edit pixels: [u8], samples: Samples, x: Int, pixel: Pixel) {
  for k in 0..3 { pixels[samples * x + k] = pixel[k] }
  if samples == 4 { pixels[4 * x + alpha] = pixel[alpha] }
}

pub inline fn color_at(pixels: [u8], at: Int) -> Color {
  [pixels[at], pixels[at + 1], pixels[at + 2]]
}

pub spec fn pixel_is(painted: [u8], samples: Samples, x: Int, pixel: Pixel) -> Bool {
  color_at(painted, samples * x) == [pixel[0], pixel[1], pixel[2]]
    and (samples == 3 or painted[4 * x + alpha] == pixel[alpha])
}
