// Lays a label's ink on the photo, and lights it as the bottle was lit.
//
// A row first gets a coat of the label's ground, which takes one lookup for each pixel. The other
// inks and the glints are then painted over that.
import ./bottle { subpixels }
import ./cutout { is_backdrop }
import ./ink { Ink, Stroke }
import ./light { Light }
import ./lighting { Glint, Lit, no_shine, shine_at }
import ./paint/ground { Ground, lay_ground }
import ./paint/pixel {
  factors_of, fills, is_lit_fairly, light_is_fair, light_of, opaque, opaque_ink_is_painted_alike,
  paint_pixel, pixel_is, put_pixel, under_opaque_ink,
}
import ./picture { Pixel, Samples, alpha, on_white, pixel_at }
import ./row { Coverage, Row }
import ./span { Span }
import ./tilted/tiling { Share }

// `bare` is the photo from one horizon to the other, and `painted` becomes that with the label on.
pub fn paint_row(
  edit painted: [u8],
  bare: [u8],
  samples: Samples,
  row: Row,
  body: Span,
  strokes: [Stroke],
  lit: Lit,
  ground: Ground,
) {
  require bare.size == samples * row.width(), painted.size == bare.size
  require lit.shades.size == row.width()
  proved require lighting.are_true_to(lit.glints, bare, samples)
  proved require ink.fill_a_row(strokes, row.width())
  proved require cutout.is_body(body, row.columns(), bare, samples)

  // Whatever the shortcuts, each pixel but the backdrop comes out as `paint_pixel` says.
  claim every x in 0..row.width() {
    if not is_backdrop(bare, samples, x) {
      pixel_is(painted, samples, x, by_the_rule(bare, samples, strokes, lit, x, row.coverage(x)))
    }
  }

  // The backdrop, and a pixel with no ink, are as photographed.
  claim every x in 0..row.width() {
    if is_backdrop(bare, samples, x) or ink.at(strokes, x)[alpha] == 0 {
      every k in 0..samples { painted[samples * x + k] == bare[samples * x + k] }
    }
  }

  // Opaque ink that fills a pixel is opaque, however clear the glass is.
  claim every x in 0..row.width() {
    if not is_backdrop(bare, samples, x) and fills(ink.at(strokes, x), row.coverage(x)) {
      pixel_at(painted, samples, x)[alpha] == 255
    }
  }

  // No ink dims a highlight, and black ink takes on no color that the photo doesn't have there.
  claim every x in 0..row.width() {
    if not is_backdrop(bare, samples, x) {
      is_lit_fairly(
        pixel_at(painted, samples, x),
        pixel_at(bare, samples, x),
        ink.at(strokes, x),
        row.coverage(x),
        shine_at(lit.glints, x),
      )
    }
  } by {
    light_is_fair(
      pixel_at(bare, samples, x),
      ink.at(strokes, x),
      row.coverage(x),
      lit.shades[x],
      shine_at(lit.glints, x),
    )
  }

  // This is what `light_is_fair` needs.
  prove every x in 0..row.width() {
    lighting.is_true_to(shine_at(lit.glints, x), light_of(on_white(pixel_at(bare, samples, x))))
  }

  proof ink.strokes_rise(strokes)
  proof lighting.glints_rise(lit.glints)
  if samples == 3 {
    paint_strokes<3>(edit painted, bare, strokes, lit, ground)
  } else {
    paint_strokes<4>(edit painted, bare, strokes, lit, ground)
  }

  // A horizon may cross the first pixel and the last, so they're painted again.
  last = row.width() - 1
  (first_shine, last_shine) =
    (shine_if_at(lit.glints.first(), 0), shine_if_at(lit.glints.last(), last))
  prove first_shine == shine_at(lit.glints, 0) and last_shine == shine_at(lit.glints, last)
  prove strokes[0].ink == ink.at(strokes, 0)
    and strokes[strokes.size - 1].ink == ink.at(strokes, last)
  first_pixel = paint_pixel(
    pixel_at(bare, samples, 0),
    strokes[0].ink,
    row.coverage(0),
    lit.shades[0],
    first_shine,
  )
  last_pixel = paint_pixel(
    pixel_at(bare, samples, last),
    strokes[strokes.size - 1].ink,
    row.coverage(last),
    lit.shades[last],
    last_shine,
  )
  put_pixel(edit painted, samples, 0, first_pixel)
  put_pixel(edit painted, samples, last, last_pixel)
  if samples == 4 {
    restore_beside(edit painted, bare, body.from - row.left, body.to - row.left)
  }
}

// This is `paint_row` for a tilted camera, where the label may cover any share of any pixel.
pub fn paint_shares(
  edit painted: [u8],
  bare: [u8],
  samples: Samples,
  shares: [Share],
  strokes: [Stroke],
  lit: Lit,
  ground: Ground,
) {
  require bare.size == samples * shares.size, painted.size == bare.size
  require lit.shades.size == shares.size
  proved require lighting.are_true_to(lit.glints, bare, samples)
  proved require ink.fill_a_row(strokes, shares.size)

  // Whatever the shortcuts, each pixel that has a share comes out as `paint_pixel` says.
  claim every x, share in shares {
    pixel_is(painted, samples, x, by_share(bare, samples, strokes, lit, x, share))
  }

  // A pixel with no share or no ink is as photographed.
  claim every x, share in shares {
    if share == 0 or ink.at(strokes, x)[alpha] == 0 {
      every k in 0..samples { painted[samples * x + k] == bare[samples * x + k] }
    }
  }

  // Opaque ink that fills a pixel is opaque, however clear the glass is.
  claim every x, share in shares {
    if share > 0 and fills(ink.at(strokes, x), share) {
      pixel_at(painted, samples, x)[alpha] == 255
    }
  }

  // No ink dims a highlight, and black ink takes on no color that the photo doesn't have there.
  claim every x in 0..shares.size {
    if shares[x] > 0 {
      is_lit_fairly(
        pixel_at(painted, samples, x),
        pixel_at(bare, samples, x),
        ink.at(strokes, x),
        shares[x],
        shine_at(lit.glints, x),
      )
    }
  } by {
    if shares[x] > 0 {
      light_is_fair(
        pixel_at(bare, samples, x),
        ink.at(strokes, x),
        shares[x],
        lit.shades[x],
        shine_at(lit.glints, x),
      )
    }
  }

  // This is what `light_is_fair` needs.
  prove every x in 0..shares.size {
    lighting.is_true_to(shine_at(lit.glints, x), light_of(on_white(pixel_at(bare, samples, x))))
  }

  if samples == 3 {
    paint_strokes<3>(edit painted, bare, strokes, lit, ground)
  } else {
    paint_strokes<4>(edit painted, bare, strokes, lit, ground)
  }

  // That took every pixel to be full, and may have left out the last.
  var x: Size = 0
  while x < shares.size {
    invariant x <= shares.size and every other in 0..shares.size {
      if other < x or shares[other] == subpixels and other < shares.size - 1 {
        pixel_is(
          painted,
          samples,
          other,
          by_share(bare, samples, strokes, lit, other, shares[other]),
        )
      }
    }

    if shares[x] == 0 {
      end = x + count_of(0, shares[x..])
      painted[samples * x..samples * end].copy_from(bare[samples * x..samples * end])
      x = end
    } else if shares[x] == subpixels and x < shares.size - 1 {
      x += count_of(subpixels, shares[x..shares.size - 1])
    } else {
      (laid, shine) = (ink_in(strokes, x), shine_in(lit.glints, x))
      pixel = paint_pixel(pixel_at(bare, samples, x), laid, shares[x], lit.shades[x], shine)
      put_pixel(edit painted, samples, x, pixel)
      x += 1
    }
  }
}

// Returns how many pixels in a row have this share, from the first.
simd fn count_of(share: Share, shares: [Share]) -> Size {
  claim result <= shares.size and every x in 0..result { shares[x] == share }

  shares.find_where(other => other != share) else shares.size
}

spec fn by_share(
  bare: [u8],
  samples: Samples,
  strokes: [Stroke],
  lit: Lit,
  x: Int,
  share: Share,
) -> Pixel {
  if share == 0 {
    pixel_at(bare, samples, x)
  } else {
    by_the_rule(bare, samples, strokes, lit, x, share)
  }
}

fn ink_in(strokes: [Stroke], x: Int) -> Ink {
  proved require every i in 1..strokes.size { strokes[i - 1].end < strokes[i].end }
  claim result == ink.at(strokes, x)

  proof ink.strokes_rise(strokes)
  strokes[strokes.partition_point(stroke => stroke.end <= x)].ink
}

fn shine_in(glints: [Glint], x: Int) -> [Light; 3] {
  proved require every i in 1..glints.size { glints[i - 1].x < glints[i].x }
  claim result == shine_at(glints, x)

  proof lighting.glints_rise(glints)
  shine_if_at(glints.get(glints.partition_point(glint => glint.x < x)), x)
}

// Puts the photo back on both sides of the pixels from `from` to `to`.
fn restore_beside(edit painted: [u8], bare: [u8], from: Size, to: Size) {
  require painted.size == bare.size, bare.size % 4 == 0, from <= to <= bare.size / 4
  claim every x in 0..bare.size / 4 {
    pixel_at(painted, 4, x)
      == if from <= x < to { pixel_at(old painted, 4, x) } else { pixel_at(bare, 4, x) }
  }

  painted[..4 * from].copy_from(bare[..4 * from])
  painted[4 * to..].copy_from(bare[4 * to..])
}

inline fn shine_if_at(nearest: Glint?, x: Int) -> [Light; 3] {
  if nearest is some(glint) and glint.x == x { glint.shine } else { no_shine }
}

spec fn by_the_rule(
  bare: [u8],
  samples: Samples,
  strokes: [Stroke],
  lit: Lit,
  x: Int,
  coverage: Coverage,
) -> Pixel {
  paint_pixel(
    pixel_at(bare, samples, x),
    ink.at(strokes, x),
    coverage,
    lit.shades[x],
    shine_at(lit.glints, x),
  )
}

simd fn paint_strokes<samples>(
  edit painted: [u8],
  bare: [u8],
  strokes: [Stroke],
  lit: Lit,
  ground: Ground,
) {
  require bare.size == samples * lit.shades.size, painted.size == bare.size
  proved require samples == 3 or samples == 4
  proved require ink.fill_a_row(strokes, lit.shades.size)
    and lighting.are_in_order(lit.glints, lit.shades.size)
  claim every x in 0..lit.shades.size - 1 {
    pixel_is(painted, samples, x, by_the_rule(bare, samples, strokes, lit, x, subpixels))
  }

  proof ink.strokes_rise(strokes)
  lay_ground<samples>(edit painted, bare, lit.shades, ground)
  var from: Size = 0, next: Size = 0
  for i, stroke in strokes {
    invariant from == if i == 0 { 0 } else { Int(strokes[i - 1].end) }
    invariant every x in 0..lit.shades.size - 1 {
      if x < from {
        pixel_is(painted, samples, x, by_the_rule(bare, samples, strokes, lit, x, subpixels))
      } else {
        pixel_is(
          painted,
          samples,
          x,
          paint_pixel(pixel_at(bare, samples, x), ground.ink, subpixels, lit.shades[x], no_shine),
        )
      }
    }

    to = Int(stroke.end)
    paint_stroke<samples>(edit painted, bare, lit, from, to, stroke.ink, ground.ink, edit next)
    from = to
  }
}

inline fn paint_stroke<samples>(
  edit painted: [u8],
  bare: [u8],
  lit: Lit,
  from: Size,
  to: Size,
  ink: Ink,
  ground: Ink,
  edit next: Size,
) {
  require bare.size == samples * lit.shades.size, painted.size == bare.size, to <= lit.shades.size
  proved require (samples == 3 or samples == 4) and from <= to
  proved require every j in 0..lit.glints.size {
    every i in 0..j { lit.glints[i].x < lit.glints[j].x }
  }

  proved require next <= lit.glints.size
    and every j, glint in lit.glints { (j < next) == (glint.x < from) }
  claim next <= lit.glints.size and every j, glint in lit.glints { (j < next) == (glint.x < to) }
  claim every x in 0..lit.shades.size {
    pixel_is(
      painted,
      samples,
      x,
      if from <= x < to and (ink != ground or lit.glints.any(glint => glint.x == x)) {
        paint_pixel(
          pixel_at(bare, samples, x),
          ink,
          subpixels,
          lit.shades[x],
          shine_at(lit.glints, x),
        )
      } else {
        pixel_at(old painted, samples, x)
      },
    )
  }

  is_coated = ink == ground
  if ink[alpha] == light.full {
    proof opaque_ink_is_painted_alike(ink)
    factors = factors_of(ink)
    paint_with<samples>(edit painted, lit, from, to, is_coated, edit next, (_, shade, shine) => {
      opaque(under_opaque_ink(factors, shade, shine))
    })
  } else {
    paint_with<samples>(edit painted, lit, from, to, is_coated, edit next, (x, shade, shine) => {
      paint_pixel(pixel_at(bare, samples, x), ink, subpixels, shade, shine)
    })
  }
}

// `next` is the first glint that's still to be painted.
inline fn paint_with<samples>(
  edit painted: [u8],
  lit: Lit,
  from: Size,
  to: Size,
  is_coated: Bool,
  edit next: Size,
  pixel_of: fn(Int, Light, [Light; 3]) -> Pixel,
) {
  require to <= lit.shades.size, painted.size == samples * lit.shades.size
  proved require (samples == 3 or samples == 4) and from <= to
  proved require every j in 0..lit.glints.size {
    every i in 0..j { lit.glints[i].x < lit.glints[j].x }
  }

  proved require next <= lit.glints.size
    and every j, glint in lit.glints { (j < next) == (glint.x < from) }
  claim next <= lit.glints.size and every j, glint in lit.glints { (j < next) == (glint.x < to) }
  claim every x in 0..lit.shades.size {
    pixel_is(
      painted,
      samples,
      x,
      if from <= x < to and (not is_coated or lit.glints.any(glint => glint.x == x)) {
        pixel_of(x, lit.shades[x], shine_at(lit.glints, x))
      } else {
        pixel_at(old painted, samples, x)
      },
    )
  }

  if not is_coated {
    for x in from..to {
      invariant every other in 0..lit.shades.size {
        pixel_is(
          painted,
          samples,
          other,
          if from <= other < x {
            pixel_of(other, lit.shades[other], no_shine)
          } else {
            pixel_at(old painted, samples, other)
          },
        )
      }

      put_pixel(edit painted, samples, x, pixel_of(x, lit.shades[x], no_shine))
    }
  }

  spec matte = painted
  while next < lit.glints.size and lit.glints[next].x < to {
    invariant old next <= next <= lit.glints.size and every j in 0..next { lit.glints[j].x < to }
    invariant every x in 0..lit.shades.size {
      pixel_is(
        painted,
        samples,
        x,
        if any j in old next..next { lit.glints[j].x == x } {
          pixel_of(x, lit.shades[x], shine_at(lit.glints, x))
        } else {
          pixel_at(matte, samples, x)
        },
      )
    }

    (x, shine) = (Int(lit.glints[next].x), lit.glints[next].shine)
    put_pixel(edit painted, samples, x, pixel_of(x, lit.shades[x], shine))
    next += 1
  }
}
