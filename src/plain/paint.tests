// The plain version of ../paint.stet, which paints every pixel in the same way.
import ../bottle { subpixels }
import ./front { Front }
import ./ink { Ink }
import ../light { Light }
import ./lighting { Lit }
import ../picture { Pixel, alpha }
import ../png/pictures { Picture }
import ../surface { Coverage, Row, Surface }

// Returns the photo's rows from the label's top to its bottom, with the label on them.
pub fn label_rows(
  photo: Picture,
  surface: Surface,
  lits: [List<Lit>],
  front: Front,
) -> List<Pixel> {
  var pixels = copy photo.rows(surface.top, surface.bottom())
  for i, row in surface.rows {
    inks = ink.average(front, row, surface.length)
    paint_row(edit pixels.chunk(i, photo.width), row, inks, lits[i])
  }

  pixels
}

// `pixels` is a whole row of the photo.
fn paint_row(edit pixels: [Pixel], row: Row, inks: [Ink], lits: [Lit]) {
  require row.right() <= pixels.size, inks.size == row.width(), lits.size == row.width()

  for x in 0..row.width() {
    pixels[row.left + x] = paint_pixel(pixels[row.left + x], inks[x], row.coverage(x), lits[x])
  }
}

fn paint_pixel(photographed: Pixel, ink: Ink, coverage: Coverage, lit: Lit) -> Pixel {
  if ink[alpha] == 0 { return photographed }

  var painted = photographed
  for k in 0..3 {
    bare = light.from_srgb(photographed[k])
    covered = under_ink(bare, ink[k], ink[alpha], lit.shade, lit.shine[k])
    mixed = (Int(covered) * coverage + Int(bare) * (subpixels - coverage)) / subpixels
    painted[k] = light.to_srgb(u16(mixed))
  }

  painted
}

// The ink is shaded and has the shine on top, and the bottle shows through as far as the ink is
// clear. A highlight on pale ink can add up to more than white, and then burns out as in a camera.
fn under_ink(bare: Light, color: Light, opacity: u16, shade: Light, shine: Light) -> Light {
  total =
    Int(color) * Int(shade) + Int(shine) * Int(opacity) + Int(bare) * (light.full - Int(opacity))
  u16(min(total / light.full, light.full))
}
