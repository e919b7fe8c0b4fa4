// What both cameras' painters claim of each pixel in a row. None of this is built into the program.
import ../bottle { subpixels }
import ../ink { Stroke }
import ../lighting { Lit, shine_at }
import ../picture { Pixel, Samples, alpha, pixel_at }
import ./pixel { fills, is_lit_fairly, light_is_fair, paint_pixel, pixel_is }

// Whether this could be the ink and the light for a row of the photo.
pub spec fn are_for_row(strokes: [Stroke], lit: Lit, bare: [u8], samples: Samples) -> Bool {
  ink.fill_a_row(strokes, bare.size / samples) and lighting.are_true_to(lit.glints, bare, samples)
}

// What a pixel should become, if the label covers this share of it.
pub spec fn by_the_rule(
  bare: [u8],
  samples: Samples,
  strokes: [Stroke],
  lit: Lit,
  x: Int,
  share: Int,
) -> Pixel {
  photographed = pixel_at(bare, samples, x)
  if share == 0 { return photographed }
  paint_pixel(photographed, ink.at(strokes, x), share, lit.shades[x], shine_at(lit.glints, x))
}

pub spec fn does_no_harm(
  painted: [u8],
  bare: [u8],
  samples: Samples,
  strokes: [Stroke],
  lit: Lit,
  x: Int,
  share: Int,
) -> Bool {
  (pixel, laid) = (pixel_at(painted, samples, x), ink.at(strokes, x))

  // A pixel with no share or no ink is as photographed.
  is_kept = if share == 0 or laid[alpha] == 0 {
    every k in 0..samples { painted[samples * x + k] == bare[samples * x + k] }
  }

  if share == 0 { return is_kept }

  // Opaque ink that fills a pixel is opaque, however clear the glass is.
  is_opaque = if fills(laid, share) { pixel[alpha] == 255 }

  // No ink dims a highlight, and black ink takes on no color that the photo doesn't have there.
  is_kept
    and is_opaque
    and is_lit_fairly(pixel, pixel_at(bare, samples, x), laid, share, shine_at(lit.glints, x))
}

pub proof fn rule_does_no_harm(
  painted: [u8],
  bare: [u8],
  samples: Samples,
  strokes: [Stroke],
  lit: Lit,
  x: Int,
  share: Int,
) {
  require bare.size == samples * lit.shades.size, painted.size == bare.size
  require 0 <= x < lit.shades.size,
    0 <= share <= subpixels,
    are_for_row(strokes, lit, bare, samples)
  require pixel_is(painted, samples, x, by_the_rule(bare, samples, strokes, lit, x, share))
  claim does_no_harm(painted, bare, samples, strokes, lit, x, share)

  if share > 0 {
    spec (photographed, shine) = (pixel_at(bare, samples, x), shine_at(lit.glints, x))
    light_is_fair(photographed, ink.at(strokes, x), share, lit.shades[x], shine)
  }
}
