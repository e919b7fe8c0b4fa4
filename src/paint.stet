// Lays a row of ink on the photo, as if the label filled every pixel. Each camera's painter starts
// with this, and then mends the pixels that the label covers only some of, or none.
//
// A row first gets a coat of the label's ground. The other inks and the glints are then painted
// over that.
import ./bottle { subpixels }
import ./ink { Ink, Stroke }
import ./light { Light }
import ./lighting { Glint, Lit, no_shine, shine_at }
import ./paint/ground { Ground, lay_ground }
import ./paint/pixel {
  factors_of, opaque, opaque_ink_is_painted_alike, paint_pixel, pixel_is, put_pixel,
  under_opaque_ink,
}
import ./paint/promises { are_for_row, by_the_rule }
import ./picture { Pixel, Samples, alpha, pixel_at }

// It may leave out the last pixel.
pub fn lay_strokes(
  edit painted: [u8],
  bare: [u8],
  samples: Samples,
  strokes: [Stroke],
  lit: Lit,
  ground: Ground,
) {
  require bare.size == samples * lit.shades.size, painted.size == bare.size
  proved require are_for_row(strokes, lit, bare, samples)
  claim every x in 0..lit.shades.size - 1 {
    pixel_is(painted, samples, x, by_the_rule(bare, samples, strokes, lit, x, subpixels))
  }

  if samples == 3 {
    paint_strokes<3>(edit painted, bare, strokes, lit, ground)
  } else {
    paint_strokes<4>(edit painted, bare, strokes, lit, ground)
  }
}

pub inline fn shine_if_at(nearest: Glint?, x: Int) -> [Light; 3] {
  if nearest is some(glint) and glint.x == x { glint.shine } else { no_shine }
}

simd fn paint_strokes<samples>(
  edit painted: [u8],
  bare: [u8],
  strokes: [Stroke],
  lit: Lit,
  ground: Ground,
) {
  require bare.size == samples * lit.shades.size, painted.size == bare.size
  proved require samples == 3 or samples == 4
  proved require ink.fill_a_row(strokes, lit.shades.size)
    and lighting.are_in_order(lit.glints, lit.shades.size)
  claim every x in 0..lit.shades.size - 1 {
    pixel_is(painted, samples, x, by_the_rule(bare, samples, strokes, lit, x, subpixels))
  }

  proof ink.strokes_rise(strokes)
  lay_ground<samples>(edit painted, bare, lit.shades, ground)
  var from: Size = 0, next: Size = 0
  for i, stroke in strokes {
    invariant from == if i == 0 { 0 } else { Int(strokes[i - 1].end) }
    invariant every x in 0..lit.shades.size - 1 {
      if x < from {
        pixel_is(painted, samples, x, by_the_rule(bare, samples, strokes, lit, x, subpixels))
      } else {
        pixel_is(
          painted,
          samples,
          x,
          paint_pixel(pixel_at(bare, samples, x), ground.ink, subpixels, lit.shades[x], no_shine),
        )
      }
    }

    to = Int(stroke.end)
    paint_stroke<samples>(edit painted, bare, lit, from, to, stroke.ink, ground.ink, edit next)
    from = to
  }
}

inline fn paint_stroke<samples>(
  edit painted: [u8],
  bare: [u8],
  lit: Lit,
  from: Size,
  to: Size,
  ink: Ink,
  ground: Ink,
  edit next: Size,
) {
  require bare.size == samples * lit.shades.size, painted.size == bare.size, to <= lit.shades.size
  proved require (samples == 3 or samples == 4) and from <= to
  proved require every j in 0..lit.glints.size {
    every i in 0..j { lit.glints[i].x < lit.glints[j].x }
  }

  proved require next <= lit.glints.size
    and every j, glint in lit.glints { (j < next) == (glint.x < from) }
  claim next <= lit.glints.size and every j, glint in lit.glints { (j < next) == (glint.x < to) }
  claim every x in 0..lit.shades.size {
    pixel_is(
      painted,
      samples,
      x,
      if from <= x < to and (ink != ground or lit.glints.any(glint => glint.x == x)) {
        paint_pixel(
          pixel_at(bare, samples, x),
          ink,
          subpixels,
          lit.shades[x],
          shine_at(lit.glints, x),
        )
      } else {
        pixel_at(old painted, samples, x)
      },
    )
  }

  is_coated = ink == ground
  if ink[alpha] == light.full {
    proof opaque_ink_is_painted_alike(ink)
    factors = factors_of(ink)
    paint_with<samples>(edit painted, lit, from, to, is_coated, edit next, (_, shade, shine) => {
      opaque(under_opaque_ink(factors, shade, shine))
    })
  } else {
    paint_with<samples>(edit painted, lit, from, to, is_coated, edit next, (x, shade, shine) => {
      paint_pixel(pixel_at(bare, samples, x), ink, subpixels, shade, shine)
    })
  }
}

// `next` is the first glint that's still to be painted.
inline fn paint_with<samples>(
  edit painted: [u8],
  lit: Lit,
  from: Size,
  to: Size,
  is_coated: Bool,
  edit next: Size,
  pixel_of: fn(Int, Light, [Light; 3]) -> Pixel,
) {
  require to <= lit.shades.size, painted.size == samples * lit.shades.size
  proved require (samples == 3 or samples == 4) and from <= to
  proved require every j in 0..lit.glints.size {
    every i in 0..j { lit.glints[i].x < lit.glints[j].x }
  }

  proved require next <= lit.glints.size
    and every j, glint in lit.glints { (j < next) == (glint.x < from) }
  claim next <= lit.glints.size and every j, glint in lit.glints { (j < next) == (glint.x < to) }
  claim every x in 0..lit.shades.size {
    pixel_is(
      painted,
      samples,
      x,
      if from <= x < to and (not is_coated or lit.glints.any(glint => glint.x == x)) {
        pixel_of(x, lit.shades[x], shine_at(lit.glints, x))
      } else {
        pixel_at(old painted, samples, x)
      },
    )
  }

  if not is_coated {
    for x in from..to {
      invariant every other in 0..lit.shades.size {
        pixel_is(
          painted,
          samples,
          other,
          if from <= other < x {
            pixel_of(other, lit.shades[other], no_shine)
          } else {
            pixel_at(old painted, samples, other)
          },
        )
      }

      put_pixel(edit painted, samples, x, pixel_of(x, lit.shades[x], no_shine))
    }
  }

  spec matte = painted
  while next < lit.glints.size and lit.glints[next].x < to {
    invariant old next <= next <= lit.glints.size and every j in 0..next { lit.glints[j].x < to }
    invariant every x in 0..lit.shades.size {
      pixel_is(
        painted,
        samples,
        x,
        if any j in old next..next { lit.glints[j].x == x } {
          pixel_of(x, lit.shades[x], shine_at(lit.glints, x))
        } else {
          pixel_at(matte, samples, x)
        },
      )
    }

    (x, shine) = (Int(lit.glints[next].x), lit.glints[next].shine)
    put_pixel(edit painted, samples, x, pixel_of(x, lit.shades[x], shine))
    next += 1
  }
}
