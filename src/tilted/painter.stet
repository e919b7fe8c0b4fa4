// Paints a row for a tilted camera, where the label may cover any share of any pixel.
import ../bottle { subpixels }
import ../ink { Ink, Stroke }
import ../light { Light }
import ../lighting { Glint, Lit, shine_at }
import ../paint { lay_strokes, shine_if_at }
import ../paint/ground { Ground }
import ../paint/pixel { paint_pixel, pixel_is, put_pixel }
import ../paint/promises { are_for_row, by_the_rule, does_no_harm, rule_does_no_harm }
import ../picture { Samples, pixel_at }
import ./tiling { Share }

// `bare` is the photo in a tiling's row, and `painted` becomes that with the label on.
pub fn paint_row(
  edit painted: [u8],
  bare: [u8],
  samples: Samples,
  shares: [Share],
  strokes: [Stroke],
  lit: Lit,
  ground: Ground,
) {
  require bare.size == samples * shares.size, painted.size == bare.size
  require lit.shades.size == shares.size
  proved require are_for_row(strokes, lit, bare, samples)

  // Whatever the shortcuts, each pixel comes out as the rule says.
  claim every x in 0..shares.size {
    pixel_is(painted, samples, x, by_the_rule(bare, samples, strokes, lit, x, shares[x]))
  }

  claim every x in 0..shares.size {
    does_no_harm(painted, bare, samples, strokes, lit, x, shares[x])
  } by {
    rule_does_no_harm(painted, bare, samples, strokes, lit, x, shares[x])
  }

  lay_strokes(edit painted, bare, samples, strokes, lit, ground)

  // That took every pixel to be full, and may have left out the last.
  var x: Size = 0
  while x < shares.size {
    invariant x <= shares.size and every other in 0..shares.size {
      if other < x or shares[other] == subpixels and other < shares.size - 1 {
        pixel_is(
          painted,
          samples,
          other,
          by_the_rule(bare, samples, strokes, lit, other, shares[other]),
        )
      }
    }

    if shares[x] == 0 {
      end = x + count_of(0, shares[x..])
      painted[samples * x..samples * end].copy_from(bare[samples * x..samples * end])
      x = end
    } else if shares[x] == subpixels and x < shares.size - 1 {
      x += count_of(subpixels, shares[x..shares.size - 1])
    } else {
      (laid, shine) = (ink_in(strokes, x), shine_in(lit.glints, x))
      pixel = paint_pixel(pixel_at(bare, samples, x), laid, shares[x], lit.shades[x], shine)
      put_pixel(edit painted, samples, x, pixel)
      x += 1
    }
  }
}

// Returns how many pixels in a row have this share, from the first.
simd fn count_of(share: Share, shares: [Share]) -> Size {
  claim result <= shares.size and every x in 0..result { shares[x] == share }

  shares.find_where(other => other != share) else shares.size
}

fn ink_in(strokes: [Stroke], x: Int) -> Ink {
  proved require every i in 1..strokes.size { strokes[i - 1].end < strokes[i].end }
  claim result == ink.at(strokes, x)

  proof ink.strokes_rise(strokes)
  strokes[strokes.partition_point(stroke => stroke.end <= x)].ink
}

fn shine_in(glints: [Glint], x: Int) -> [Light; 3] {
  proved require every i in 1..glints.size { glints[i - 1].x < glints[i].x }
  claim result == shine_at(glints, x)

  proof lighting.glints_rise(glints)
  shine_if_at(glints.get(glints.partition_point(glint => glint.x < x)), x)
}
