// Makes finished pictures. All that depends only on the photo and the bottle is done once, in
// `Studio.new`, and each label of a batch only reads it.
import ./backdrop { Backdrop }
import ./band { Band }
import ./bottle { Bottle }
import ./front { Front }
import ./ink
import ./light { Light }
import ./lighting { Lit }
import ./lines { Mistake }
import ./paint { Ground }
import ./png/chunks { Problem }
import ./png/reader { Png }
import ./png/writer { Writer }
import ./readability { Percent, Trouble }
import ./surface { Surface }
import ./turn { Turn }
import ./wording { Mark }

pub type Studio { surface: Surface, backdrop: Backdrop, shades: List<List<Light>> }

pub data Warning { name: Text, trouble: Trouble }

// A label that's been turned, and is ready to paint.
pub data Wrapped { front: Front, warnings: List<Warning> }

pub fn Studio.new(take photo: Png, bottle: Bottle) -> Studio fails Mistake | Problem {
  surface = Surface(bottle, photo.layout.width, photo.layout.height) catch mistake {
    photo.check()  // Damage to a file is reported before anything else.
    fail mistake
  }

  (backdrop, mattes) = backdrop.read(take photo, surface)
  shades = lighting.shades(surface.rows, mattes)
  Studio { surface, backdrop, shades }
}

pub fn Studio.wrap(self, artwork: Png, marks: [Mark], limit: Percent) -> Wrapped
    fails Mistake | Problem {
  (width, height) = (artwork.layout.width, artwork.layout.height)
  turn = Turn(marks, width, @surface.girth(height))
  var front = Front(turn)
  artwork.each_row(front.reach(), (pixels, is_repeat) => front.add_row(pixels, is_repeat))
  warnings = marks.filter_map(mark => {
    Warning { name: mark.name, trouble: try readability.check(mark, turn, @surface, height, limit) }
  })

  Wrapped { front, warnings }
}

// Passes `add` the start of a finished PNG file, as far down as every picture is the same.
pub fn Studio.begin<E>(self, add: fn([u8]) fails E) -> Writer fails E {
  var begun = @backdrop.format.begin(add)
  for strip in @backdrop.above { begun.add_strip(strip, add) }
  begun
}

// Passes `add` the rest of the file, with this label on the bottle.
pub fn Studio.finish<E>(self, edit file: Writer, front: Front, add: fn([u8]) fails E) fails E {
  is_large = @surface.rows.sum(row => row.width()) >= paint.pixels_worth_a_ground
  ground = if is_large { Ground(front) } else { Ground.bare() }

  // These have room for whole rows, but only the kept columns are filled in.
  var above = copy @backdrop.last_row_above, current = copy above
  for band in @backdrop.bands {
    for y, bare in band.rows {
      @paint_row(band, y, front, ground, edit current)
      (from, to) = (bare.span.from * band.samples, bare.span.to * band.samples)
      file.add_gap(bare.gap, add)
      file.add_span(above[from..to], current[from..to])
      swap(edit above, edit current)
    }

    file.add_gap(band.last_gap, add)
  }

  for strip in @backdrop.below { file.add_strip(strip, add) }
  file.finish(add)
}

// Fills in the columns that the band keeps of one of its rows, with the label on them.
fn Studio.paint_row(self, band: Band, y: Int, front: Front, ground: Ground, edit painted: [u8]) {
  require 0 <= y < band.rows.size, band.first + y < @surface.rows.size

  // Pixels beside the bottle, or on it and beside the label, are exactly as photographed.
  claim every x in band.rows[y].kept.from..band.rows[y].kept.to, k in 0..band.samples {
    (bare, at) = (band.rows[y], band.samples * x + k)
    if not (bare.bottle.from <= x < bare.bottle.to)
        or ink.is_beside_label(front, @surface.rows[band.first + y], x - bare.bottle.from) {
      at < painted.size and painted[at] == bare.photo[at]
    }
  }

  (bare, row, samples) = (band.rows[y], @surface.rows[band.first + y], band.samples)
  photo = band.bytes[bare.start..bare.start + bare.kept.width() * samples]
  edit kept = painted[bare.kept.from * samples..bare.kept.to * samples]
  (from, to) =
    ((bare.bottle.from - bare.kept.from) * samples, (bare.bottle.to - bare.kept.from) * samples)
  kept[..from].copy_from(photo[..from])
  kept[to..].copy_from(photo[to..])
  strokes = ink.average(front, row, @surface.length)
  lit = Lit { shades: @shades[band.first + y], glints: bare.glints }
  prove photo[from..to] == bare.photo[bare.bottle.from * samples..bare.bottle.to * samples]
  paint.paint_row(edit kept[from..to], photo[from..to], samples, row, strokes, lit, ground)
}
