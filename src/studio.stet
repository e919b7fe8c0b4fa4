// Makes finished pictures. All that depends only on the photo and the bottle is done once, in
// `Studio.new`, and each label of a batch only reads it.
import ./backdrop { Backdrop }
import ./bottle { Bottle }
import ./front { Front }
import ./ink
import ./lighting { Lit }
import ./lines { Mistake }
import ./paint { Ground }
import ./png/chunks { Problem }
import ./png/reader { Png }
import ./png/writer { Writer }
import ./readability { Percent, Trouble }
import ./surface { Surface }
import ./turn { Turn }
import ./wording { Mark }

pub type Studio { surface: Surface, backdrop: Backdrop, lits: List<Lit> }

pub data Warning { name: Text, trouble: Trouble }

// A label that's been turned, and is ready to paint.
pub data Wrapped { front: Front, warnings: List<Warning> }

pub fn Studio.new(take photo: Png, bottle: Bottle) -> Studio fails Mistake | Problem {
  surface = Surface(bottle, photo.layout.width, photo.layout.height) catch mistake {
    photo.check()  // Damage to a file is reported before anything else.
    fail mistake
  }

  (backdrop, splits) = backdrop.read(take photo, surface)
  lits = lighting.measure(surface.rows, splits)
  Studio { surface, backdrop, lits }
}

pub fn Studio.wrap(self, artwork: Png, marks: [Mark], limit: Percent) -> Wrapped
    fails Mistake | Problem {
  (width, height) = (artwork.layout.width, artwork.layout.height)
  turn = Turn(marks, width, @surface.girth(height))
  var front = Front(turn)
  artwork.each_row(front.reach(), (pixels, is_repeat) => front.add_row(pixels, is_repeat))
  warnings = marks.filter_map(mark => {
    Warning { name: mark.name, trouble: try readability.check(mark, turn, @surface, height, limit) }
  })

  Wrapped { front, warnings }
}

// Passes `add` the start of a finished PNG file, as far down as every picture is the same.
pub fn Studio.begin<E>(self, add: fn([u8]) fails E) -> Writer fails E {
  var begun = @backdrop.format.begin(add)
  for strip in @backdrop.above { begun.add_strip(strip, add) }
  begun
}

// Passes `add` the rest of the file, with this label on the bottle.
pub fn Studio.finish<E>(self, edit file: Writer, front: Front, add: fn([u8]) fails E) fails E {
  is_large = @surface.rows.sum(row => row.width()) >= paint.pixels_worth_a_ground
  ground = if is_large { Ground(front) } else { Ground.bare() }
  samples = @backdrop.format.samples

  // These have room for whole rows, but only the kept columns are filled in.
  var above = copy @backdrop.last_row_above, current = copy above, index = 0
  for band in @backdrop.bands {
    var rest = band.bytes[..]
    for bare in band.rows {
      edit kept = current[bare.kept.from * samples..bare.kept.to * samples]
      @paint_row(index, bare.kept.from, rest[..kept.size], front, ground, edit kept)
      rest = rest[kept.size..]

      (from, to) = (bare.span.from * samples, bare.span.to * samples)
      file.add_gap(bare.gap, add)
      file.add_span(above[from..to], current[from..to])
      swap(edit above, edit current)
      index += 1
    }

    file.add_gap(band.last_gap, add)
  }

  for strip in @backdrop.below { file.add_strip(strip, add) }
  file.finish(add)
}

// `bare` is the photo from column `left` on, and `painted` becomes that with the label on it.
fn Studio.paint_row(
  self,
  index: Int,
  left: Int,
  bare: [u8],
  front: Front,
  ground: Ground,
  edit painted: [u8],
) {
  require 0 <= index < @surface.rows.size, painted.size == bare.size

  // Pixels beside the bottle are exactly as photographed.
  claim every at in 0..bare.size {
    (row, samples) = (@surface.rows[index], @backdrop.format.samples)
    if at < (row.left - left) * samples or at >= (row.right() - left) * samples {
      painted[at] == bare[at]
    }
  }

  (row, samples) = (@surface.rows[index], @backdrop.format.samples)
  (from, to) = ((row.left - left) * samples, (row.right() - left) * samples)
  painted[..from].copy_from(bare[..from])
  painted[to..].copy_from(bare[to..])
  strokes = ink.average(front, row, @surface.length)
  paint.paint_row(
    edit painted[from..to],
    bare[from..to],
    samples,
    row,
    strokes,
    @lits[index],
    ground,
  )
}
