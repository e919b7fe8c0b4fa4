// Makes finished pictures. All that depends only on the photo and the bottle is done once, in
// `Studio.new`, and each label of a batch only reads it.
import ./bottle { Bottle }
import ./front { Front }
import ./lighting { Lit }
import ./lines { Mistake }
import ./paint
import ./picture { Picture, alpha }
import ./png/chunks { Problem }
import ./png/reader { Png }
import ./png/writer { Format, Strip }
import ./readability { Percent, Trouble }
import ./surface { Surface }
import ./turn { Turn }
import ./wording { Mark }

pub type Studio {
  photo: Picture,
  surface: Surface,
  lits: List<Lit>,
  format: Format,
  above: List<Strip>,  // The photo's rows above the label, already compressed.
  below: List<Strip>,
}

pub data Warning { name: Text, trouble: Trouble }
pub data Finished { png: List<u8>, warnings: List<Warning> }

pub fn Studio.new(take photo: Picture, color_chunks: List<u8>, bottle: Bottle) -> Studio
    fails Mistake {
  surface = Surface(bottle, photo.width, photo.height)
  has_alpha = photo.pixels.any(pixel => pixel[alpha] < 255)
  format = Format { width: photo.width, height: photo.height, has_alpha, color_chunks }
  lits = lighting.measure(photo, surface)
  above = format.compress(photo.rows(0, surface.top))
  below = format.compress(photo.rows(surface.bottom(), photo.height))
  Studio { photo, surface, lits, format, above, below }
}

pub fn Studio.wrap(self, artwork: Png, marks: [Mark], limit: Percent) -> Finished
    fails Mistake | Problem {
  turn = Turn(marks, artwork.layout.width, @surface.girth(artwork.layout.height))
  var front = Front(turn)
  artwork.each_row((pixels, is_repeat) => front.add_row(pixels, is_repeat))
  labeled = @format.compress(paint.label_rows(@photo, @surface, @lits, front))
  warnings = marks.filter_map(mark => {
    trouble = try readability.check(mark, turn, @surface, artwork.layout.height, limit)
    Warning { name: mark.name, trouble }
  })

  // allow(slow-guard): counting the strips' rows is nothing beside compressing them.
  Finished { png: @format.assemble([@above, labeled, @below]), warnings }
}
