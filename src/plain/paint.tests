// The plain version of ../level/painter.stet, which paints every pixel in the same way.
import ../bottle { subpixels }
import ../level/surface { Surface }
import ../light
import ../picture { Pixel, alpha }
import ../png/pictures { Picture }
import ../row { Coverage, Row }
import ./front { Front }
import ./ink { Ink }
import ./lighting { Lit }

// Returns the photo's rows from the label's top to its bottom, with the label on them.
pub fn label_rows(
  photo: Picture,
  surface: Surface,
  lits: [List<Lit>],
  front: Front,
) -> List<Pixel> {
  var pixels = copy photo.rows(surface.top, surface.bottom())
  for i, row in surface.rows {
    inks = ink.average(front, row, surface.length)
    paint_row(edit pixels.chunk(i, photo.width), row, inks, lits[i])
  }

  pixels
}

// `pixels` is a whole row of the photo.
fn paint_row(edit pixels: [Pixel], row: Row, inks: [Ink], lits: [Lit]) {
  require row.right() <= pixels.size, inks.size == row.width(), lits.size == row.width()

  bare = copy pixels[row.left..row.right()]
  first = bare.find_where(pixel => pixel[alpha] > 0) else return
  last = bare.find_last_where(pixel => pixel[alpha] > 0) else return
  for x in first..=last {
    pixels[row.left + x] = paint_pixel(bare[x], inks[x], row.coverage(x), lits[x])
  }
}

// The ink is shaded and has the shine on top, and the bottle shows through as far as the ink is
// clear. A highlight on pale ink can add up to more than white, and then burns out as in a camera.
pub fn paint_pixel(photographed: Pixel, ink: Ink, coverage: Coverage, lit: Lit) -> Pixel {
  if ink[alpha] == 0 { return photographed }

  // The shares of the ink and the photo, on the bottle and then in the whole pixel.
  (inked, showing) = (255 * Int(ink[alpha]), (light.full - ink[alpha]) * Int(photographed[alpha]))
  on_bottle = coverage * (inked + showing)
  beside = (subpixels - coverage) * light.full * Int(photographed[alpha])

  var painted = photographed
  for k in 0..3 {
    bare = Int(light.from_srgb(photographed[k]))
    total = 255 * Int(ink[k]) * Int(lit.shade) + Int(lit.shine[k]) * inked + bare * showing
    covered = min(total / (inked + showing), light.full)
    painted[k] = light.to_srgb(u16((covered * on_bottle + bare * beside) / (on_bottle + beside)))
  }

  level = subpixels * light.full
  painted[alpha] = u8((2 * (on_bottle + beside) + level) / (2 * level))
  painted
}
