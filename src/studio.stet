// Makes finished pictures. All that depends only on the photo and the bottle is done once, in
// `Studio.new`, and each label of a batch only reads it.
import ./backdrop { Backdrop, Bare }
import ./bottle { Bottle }
import ./front { Front }
import ./ink
import ./lighting { Lit }
import ./lines { Mistake }
import ./paint { Ground }
import ./png/chunks { Problem }
import ./png/reader { Png }
import ./readability { Percent, Trouble }
import ./surface { Surface }
import ./turn { Turn }
import ./wording { Mark }

pub type Studio { surface: Surface, backdrop: Backdrop, lits: List<Lit> }

pub data Warning { name: Text, trouble: Trouble }

// A label that's been turned, and is ready to paint.
pub data Wrapped { front: Front, warnings: List<Warning> }

pub fn Studio.new(take photo: Png, bottle: Bottle) -> Studio fails Mistake | Problem {
  surface = Surface(bottle, photo.layout.width, photo.layout.height) catch mistake {
    photo.check()  // Damage to a file is reported before anything else.
    fail mistake
  }

  (backdrop, splits) = backdrop.read(take photo, surface)
  lits = lighting.measure(surface.rows, splits)
  Studio { surface, backdrop, lits }
}

pub fn Studio.wrap(self, artwork: Png, marks: [Mark], limit: Percent) -> Wrapped
    fails Mistake | Problem {
  (width, height) = (artwork.layout.width, artwork.layout.height)
  turn = Turn(marks, width, @surface.girth(height))
  var front = Front(turn)
  artwork.each_row(front.reach(), (pixels, is_repeat) => front.add_row(pixels, is_repeat))
  warnings = marks.filter_map(mark => {
    Warning { name: mark.name, trouble: try readability.check(mark, turn, @surface, height, limit) }
  })

  Wrapped { front, warnings }
}

// Passes the finished PNG file to `add`, a piece at a time.
pub fn Studio.write<E>(self, front: Front, add: fn([u8]) fails E) fails E {
  is_large = @surface.rows.sum(row => row.width()) >= paint.pixels_worth_a_ground
  ground = if is_large { Ground(front) } else { Ground.bare() }
  samples = @backdrop.format.samples

  // These have room for whole rows, but only the kept columns are filled in.
  var above = copy @backdrop.above_label, current = copy above, index = 0
  var writer = @backdrop.format.begin(add)
  for part in @backdrop.parts {
    match part {
      :unlabeled(strip) => writer.add_strip(strip, add)
      :labeled(rows, last_gap) => {
        for bare in rows {
          @paint_row(
            index,
            bare,
            front,
            ground,
            edit current[bare.kept.from * samples..bare.kept.to * samples],
          )
          (from, to) = (bare.span.from * samples, bare.span.to * samples)
          writer.add_gap(bare.gap, add)
          writer.add_span(above[from..to], current[from..to])
          swap(edit above, edit current)
          index += 1
        }

        writer.add_gap(last_gap, add)
      }
    }
  }

  writer.finish(add)
}

fn Studio.paint_row(
  self,
  index: Int,
  bare: Bare,
  front: Front,
  ground: Ground,
  edit painted: [u8],
) {
  require painted.size == bare.bytes.size

  // Pixels beside the bottle are exactly as photographed.
  tested claim every at in 0..painted.size {
    (row, samples) = (@surface.rows[index], @backdrop.format.samples)
    if at < (row.left - bare.kept.from) * samples
        or at >= (row.right() - bare.kept.from) * samples {
      painted[at] == bare.bytes[at]
    }
  }

  (row, samples) = (@surface.rows[index], @backdrop.format.samples)
  (from, to) = ((row.left - bare.kept.from) * samples, (row.right() - bare.kept.from) * samples)
  painted[..from].copy_from(bare.bytes[..from])
  painted[to..].copy_from(bare.bytes[to..])
  strokes = ink.average(front, row, @surface.length)
  paint.paint_row(
    edit painted[from..to],
    bare.bytes[from..to],
    samples,
    row,
    strokes,
    @lits[index],
    ground,
  )
}
