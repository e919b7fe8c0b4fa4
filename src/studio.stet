// Makes finished pictures. All that depends only on the photo and the bottle is done once, in
// `Studio.new`, and each label of a batch only reads it.
import parallel
import ./bottle { Bottle }
import ./front { Front }
import ./ink
import ./lighting { Lit }
import ./lines { Mistake }
import ./paint { Ground }
import ./picture { Picture, Pixel, alpha }
import ./png/chunks { Problem }
import ./png/reader { Png }
import ./png/writer { Format, Strip }
import ./readability { Percent, Trouble }
import ./surface { Surface }
import ./turn { Turn }
import ./wording { Mark }

pub type Studio {
  photo: Picture,
  surface: Surface,
  lits: List<Lit>,
  format: Format,
  above: List<Strip>,  // The photo's rows above the label, already compressed.
  below: List<Strip>,
}

pub data Warning { name: Text, trouble: Trouble }
pub data Finished { png: List<u8>, warnings: List<Warning> }

pub fn Studio.new(take photo: Picture, color_chunks: List<u8>, bottle: Bottle) -> Studio
    fails Mistake {
  surface = Surface(bottle, photo.width, photo.height)
  has_alpha = photo.pixels.any(pixel => pixel[alpha] < 255)
  format = Format { width: photo.width, height: photo.height, has_alpha, color_chunks }
  lits = lighting.measure(photo, surface)
  above = format.compress(photo.rows(0, surface.top))
  below = format.compress(photo.rows(surface.bottom(), photo.height))
  Studio { photo, surface, lits, format, above, below }
}

pub fn Studio.wrap(self, artwork: Png, marks: [Mark], limit: Percent) -> Finished
    fails Mistake | Problem {
  turn = Turn(marks, artwork.layout.width, @surface.girth(artwork.layout.height))
  var front = Front(turn)
  artwork.each_row((pixels, is_repeat) => front.add_row(pixels, is_repeat))
  labeled = @format.compress(@label_rows(front))
  warnings = marks.filter_map(mark => {
    trouble = try readability.check(mark, turn, @surface, artwork.layout.height, limit)
    Warning { name: mark.name, trouble }
  })

  // allow(slow-guard): counting the strips' rows is nothing beside compressing them.
  Finished { png: @format.assemble([@above, labeled, @below]), warnings }
}

// Returns the photo's rows from the label's top to its bottom, with the label on them.
fn Studio.label_rows(self, front: Front) -> List<Pixel> {
  is_large = @surface.rows.sum(row => row.width()) >= paint.pixels_worth_a_ground
  ground = if is_large { Ground(front) } else { Ground.bare() }
  var pixels = copy @photo.rows(@surface.top, @surface.bottom())
  parallel.each_index(@surface.rows.size, i => {
    row = @surface.rows[i]
    edit on_bottle = pixels.chunk(i, @photo.width)[row.left..row.right()]
    var bare = List.filled(4 * row.width(), u8(0)), painted = copy bare
    for x, pixel in on_bottle { bare.store_le32(4 * x, pixel.load_le32(0)) }
    strokes = ink.average(front, row, @surface.length)
    paint.paint_row(edit painted, bare, 4, row, strokes, @lits[i], ground)
    for x, edit pixel in on_bottle { pixel = painted.load_le32(4 * x).le_bytes() }
  })

  pixels
}
