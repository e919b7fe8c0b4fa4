// Lays a label's ink on the photo, and lights it as the bottle was lit.
import parallel
import ./bottle { subpixels }
import ./front { Front }
import ./ink { Ink, Stroke }
import ./light { Light }
import ./lighting { Lit }
import ./picture { Picture, Pixel, alpha }
import ./surface { Coverage, Row, Surface }

// Returns the photo's rows from the label's top to its bottom, with the label on them.
pub fn label_rows(photo: Picture, surface: Surface, lits: [Lit], front: Front) -> List<Pixel> {
  claim result.size == surface.rows.size * photo.width

  // Pixels beside the bottle are exactly as photographed.
  tested claim every i, row in surface.rows {
    every x in 0..photo.width {
      if x < row.left or x >= row.right() {
        result[i * photo.width + x] == photo.pixels[(surface.top + i) * photo.width + x]
      }
    }
  }

  var pixels = copy photo.rows(surface.top, surface.bottom())
  parallel.each_index(surface.rows.size, i => {
    row = surface.rows[i]
    paint_row(
      edit pixels.chunk(i, photo.width),
      row,
      ink.average(front, row, surface.length),
      lits[i],
    )
  })

  pixels
}

// `pixels` is a whole row of the photo.
fn paint_row(edit pixels: [Pixel], row: Row, strokes: [Stroke], lit: Lit) {
  require row.right() <= pixels.size, lit.shades.size == row.width()

  var shines = List.filled(row.width(), [u16(0); 3]), from = 0
  for glint in lit.glints { shines[glint.x] = glint.shine }
  for stroke in strokes {
    for x in from..Int(stroke.end) {
      edit pixel = pixels[row.left + x]
      pixel = paint_pixel(pixel, stroke.ink, row.coverage(x), lit.shades[x], shines[x])
    }

    from = stroke.end
  }
}

inline fn paint_pixel(
  photographed: Pixel,
  ink: Ink,
  coverage: Coverage,
  shade: Light,
  shine: [Light; 3],
) -> Pixel {
  // A pixel changes only if it has some ink.
  claim if ink[alpha] == 0 { result == photographed }

  if ink[alpha] == 0 { return photographed }

  var painted = photographed
  for k in 0..3 {
    bare = light.from_srgb(photographed[k])
    covered = under_ink(bare, ink[k], ink[alpha], shade, shine[k])
    mixed = (Int(covered) * coverage + Int(bare) * (subpixels - coverage)) / subpixels
    painted[k] = light.to_srgb(u16(mixed))
  }

  painted
}

// The ink is shaded and has the shine on top, and the bottle shows through as far as the ink is
// clear. A highlight on pale ink can add up to more than white, and then burns out as in a camera.
inline fn under_ink(bare: Light, color: Light, opacity: u16, shade: Light, shine: Light) -> Light {
  // No ink dims a highlight.
  claim result >= min(shine, bare)

  total =
    Int(color) * Int(shade) + Int(shine) * Int(opacity) + Int(bare) * (light.full - Int(opacity))
  u16(min(total / light.full, light.full))
}
