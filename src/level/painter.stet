// Paints a row for a level camera, where the label fills every pixel but those at the horizons and
// in a cut-out's backdrop.
import ../cutout { is_backdrop }
import ../ink { Stroke }
import ../lighting { Lit, shine_at }
import ../paint { lay_strokes, shine_if_at }
import ../paint/ground { Ground }
import ../paint/pixel { paint_pixel, pixel_is, put_pixel }
import ../paint/promises { are_for_row, by_the_rule, does_no_harm, rule_does_no_harm }
import ../picture { Samples, pixel_at }
import ../row { Row }
import ../span { Span }

// `bare` is the photo from one horizon to the other, and `painted` becomes that with the label on.
pub fn paint_row(
  edit painted: [u8],
  bare: [u8],
  samples: Samples,
  row: Row,
  body: Span,
  strokes: [Stroke],
  lit: Lit,
  ground: Ground,
) {
  require bare.size == samples * row.width(), painted.size == bare.size
  require lit.shades.size == row.width()
  proved require are_for_row(strokes, lit, bare, samples)
  proved require cutout.is_body(body, row.columns(), bare, samples)

  // Whatever the shortcuts, each pixel comes out as the rule says.
  claim every x in 0..row.width() {
    pixel_is(
      painted,
      samples,
      x,
      by_the_rule(bare, samples, strokes, lit, x, share_at(bare, samples, row, x)),
    )
  }

  claim every x in 0..row.width() {
    does_no_harm(painted, bare, samples, strokes, lit, x, share_at(bare, samples, row, x))
  } by {
    rule_does_no_harm(painted, bare, samples, strokes, lit, x, share_at(bare, samples, row, x))
  }

  lay_strokes(edit painted, bare, samples, strokes, lit, ground)

  // A horizon may cross the first pixel and the last, so they're painted again.
  last = row.width() - 1
  (first_shine, last_shine) =
    (shine_if_at(lit.glints.first(), 0), shine_if_at(lit.glints.last(), last))
  prove first_shine == shine_at(lit.glints, 0) and last_shine == shine_at(lit.glints, last)
  prove strokes[0].ink == ink.at(strokes, 0)
    and strokes[strokes.size - 1].ink == ink.at(strokes, last)
  first_pixel = paint_pixel(
    pixel_at(bare, samples, 0),
    strokes[0].ink,
    row.coverage(0),
    lit.shades[0],
    first_shine,
  )
  last_pixel = paint_pixel(
    pixel_at(bare, samples, last),
    strokes[strokes.size - 1].ink,
    row.coverage(last),
    lit.shades[last],
    last_shine,
  )
  put_pixel(edit painted, samples, 0, first_pixel)
  put_pixel(edit painted, samples, last, last_pixel)
  if samples == 4 {
    restore_beside(edit painted, bare, body.from - row.left, body.to - row.left)
  }
}

spec fn share_at(bare: [u8], samples: Samples, row: Row, x: Int) -> Int {
  if is_backdrop(bare, samples, x) { 0 } else { row.coverage(x) }
}

// Puts the photo back on both sides of the pixels from `from` to `to`.
fn restore_beside(edit painted: [u8], bare: [u8], from: Size, to: Size) {
  require painted.size == bare.size, bare.size % 4 == 0, from <= to <= bare.size / 4
  claim every x in 0..bare.size / 4 {
    pixel_at(painted, 4, x)
      == if from <= x < to { pixel_at(old painted, 4, x) } else { pixel_at(bare, 4, x) }
  }

  painted[..4 * from].copy_from(bare[..4 * from])
  painted[4 * to..].copy_from(bare[4 * to..])
}
