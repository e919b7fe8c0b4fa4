// Makes finished pictures. All that depends only on the photo and the bottle is done once, in
// `Studio.new`, and each label of a batch only reads it.
import ./artwork { Artwork }
import ./band { Band, Bare, are_in_order, bands_follow, rows_before }
import ./bottle { Bottle }
import ./canvas { Canvas, lines_of }
import ./cutout
import ./front { Front }
import ./level/averaging
import ./level/metering as level_metering
import ./level/painter as level_painter
import ./level/surface { Surface }
import ./light { Light }
import ./lighting { Lit }
import ./lines { Mistake }
import ./paint/ground { Ground }
import ./picture { Samples }
import ./png/chunks { Problem }
import ./png/reader { Png }
import ./png/writer { Writer }
import ./prepared { Prepared }
import ./readability { Percent, Trouble }
import ./site { Site }
import ./span { Span }
import ./tilted/glass
import ./tilted/metering as tilted_metering
import ./tilted/painter as tilted_painter
import ./tilted/sampler { Sampler }
import ./tilted/tiled_photo { TiledPhoto }
import ./tilted/tiling { Tiling }
import ./turn { Turn }
import ./wording { Mark }

// The shades and the bodies are for each of the site's rows.
pub type Studio { site: Site, photo: Prepared, shades: List<List<Light>>, bodies: List<Span> }

pub data Warning { name: Text, trouble: Trouble }

// A label that's been turned, and is ready to paint.
pub data Wrapped { front: Front, warnings: List<Warning> }

pub fn Studio.new(
  take file: Png,
  bottle: Bottle,
  batch_pixels: Int = prepared.best_batch_pixels,
) -> Studio fails Mistake | Problem {
  var site = Site(bottle, file.layout.width, file.layout.height) catch mistake {
    file.check()  // Damage to a file is reported before anything else.
    fail mistake
  }

  (photo, shades) = match site {
    :level(surface) => level_metering.read(take file, site, surface, batch_pixels)
    :tilted(tiling) => tilted_metering.read(take file, site, tiling, batch_pixels)
  }

  // A level row is painted inside its body. A tilted one is painted by its shares, so those have to
  // lose the backdrop.
  var bodies = photo.bodies()
  if edit site is :tilted(tiling) {
    glass.remove_backdrop(edit tiling, edit bodies, TiledPhoto(photo))
  }

  Studio { site, photo, shades, bodies }
}

pub fn Studio.wrap(self, artwork: Artwork, marks: [Mark], limit: Percent) -> Wrapped
    fails Mistake | Problem {
  // The front and the warnings are both for the turn that centers the wording.
  claim if succeeds {
    height = artwork.height
    turn = Turn(marks, artwork.width, @site.girth(height))
    result.front.has_columns_of(Front(turn))
      and (every mark in marks {
        if @site.check(mark, turn, @bodies, height, limit) is some(trouble) {
          result.warnings.has(Warning { name: mark.name, trouble })
        }
      })
      and every warning in result.warnings {
        any mark in marks {
          mark.name == warning.name
            and @site.check(mark, turn, @bodies, height, limit) == warning.trouble
        }
      }
  }

  (width, height) = (artwork.width, artwork.height)
  turn = Turn(marks, width, @site.girth(height))
  var front = Front(turn)
  artwork.each_row(front.reach(), (pixels, is_repeat) => front.add_row(pixels, is_repeat))
  warnings = marks.filter_map(mark => {
    Warning { name: mark.name, trouble: try @site.check(mark, turn, @bodies, height, limit) }
  })

  Wrapped { front, warnings }
}

// Passes `add` the start of a finished PNG file, as far down as every picture is the same.
pub fn Studio.begin<E>(self, add: fn([u8]) fails E) -> Writer fails E {
  claim if succeeds { result.lines == @photo.above.flat_map(strip => strip.lines) }

  var begun = @photo.format.begin(add)
  begun.add_strips(@photo.above, add)
  begun
}

// Passes `add` the rest of the file, with this label on the bottle.
pub fn Studio.finish<E>(self, edit file: Writer, front: Front, add: fn([u8]) fails E) fails E {
  // The file gets rows that are the photo's outside the label, and then the strips below them.
  claim if succeeds and @is_in_order() {
    any picture: Rows {
      picture.rows.size == 1 + @site.height()
        and picture.rows[0] == @photo.last_row_above
        and (every band in @photo.bands { @keeps_photo(band, band.rows.size, picture.rows, front) })
        and file.lines
          == (old file).lines + lines_of(picture.rows) + @photo.below.flat_map(strip => strip.lines)
    }
  }

  palette = Palette(@site, front)
  var canvas = Canvas(@photo.last_row_above, file)
  for i, band in @photo.bands {
    invariant if @is_in_order() {
      canvas.rows.size == 1 + rows_before(@photo.bands, i)
        and canvas.rows[0] == @photo.last_row_above
        and canvas.is_in(file, [])
        and (i == @photo.bands.size
          or canvas.is_ready_for(@photo.bands[i].rows[0], @photo.format.samples))
        and every j in 0..i {
          @keeps_photo(@photo.bands[j], @photo.bands[j].rows.size, canvas.rows, front)
        }
    }

    @add_band(band, front, palette, edit canvas, edit file, add)
    proof if @is_in_order() and i + 1 < @photo.bands.size {
      bands_follow(@photo.bands, @site, band.samples, @photo.last_row_above, i + 1)
    }
  }

  // The canvas's rows are the picture that the claim says there is.
  spec picture = Rows { rows: canvas.rows }
  file.add_strips(@photo.below, add)
  file.finish(add)

  // The strips below follow them, and nothing else does.
  prove if @is_in_order() {
    file.lines
      == (old file).lines + lines_of(picture.rows) + @photo.below.flat_map(strip => strip.lines)
  }
}

// A site's tables, with what's worked out once for a label to paint its rows more quickly.
type Palette = level(read Surface, Ground) | tilted(read Tiling, Ground, Sampler)

fn Palette.new(site: Site, front: Front) -> Palette {
  claim result.is_for(site)

  area = List.filled_by(site.height(), i => site.columns(i).width()).sum()
  ground = if area >= ground.pixels_worth_a_ground { Ground(front) } else { Ground.bare() }
  match site {
    :level(surface) => :level(surface, ground)
    :tilted(tiling) => :tilted(tiling, ground, Sampler(front))
  }
}

spec fn Palette.is_for(self, site: Site) -> Bool {
  match self {
    :level(surface, _) => site is :level(own) and identical(surface, own)
    :tilted(tiling, _, _) => site is :tilted(own) and identical(tiling, own)
  }
}

spec data Rows { rows: List<List<u8>> }

// Reading the photo is meant to leave it so, but that's only tested.
spec fn Studio.is_in_order(self) -> Bool {
  are_in_order(@photo.bands, @site, @photo.format.samples, @photo.last_row_above)
    and @photo.last_row_above.size == @photo.format.row_size()
}

// Whether a picture has the band's first `count` rows as photographed, outside the label. The
// picture starts with the row above the label.
spec fn Studio.keeps_photo(
  self,
  band: Band,
  count: Int,
  picture: [List<u8>],
  front: Front,
) -> Bool {
  count <= band.rows.size
    and band.first + count <= min(picture.size - 1, @site.height())
    and every y in 0..count {
      is_photo_outside_label(
        picture[1 + band.first + y],
        band.rows[y],
        band.samples,
        @site,
        band.first + y,
        front,
      )
    }
}

spec fn is_photo_outside_label(
  pixels: [u8],
  bare: Bare,
  samples: Samples,
  site: Site,
  index: Int,
  front: Front,
) -> Bool {
  (from, to) = (bare.bottle.from * samples, bare.bottle.to * samples)
  if to > bare.photo.size { return false }
  on_bottle = bare.photo[from..to]
  pixels.size == bare.photo.size and every at, byte in bare.photo {
    x = at / samples
    if not (bare.bottle.from <= x < bare.bottle.to)
        or is_bare(on_bottle, samples, site, index, front, x - bare.bottle.from) {
      pixels[at] == byte
    }
  }
}

// Whether a pixel is outside the label, though it's in the site's columns.
spec fn is_bare(
  on_bottle: [u8],
  samples: Samples,
  site: Site,
  index: Int,
  front: Front,
  x: Int,
) -> Bool {
  match site {
    :level(surface) => averaging.is_beside_label(front, surface.rows[index], x)
      or cutout.is_backdrop(on_bottle, samples, x)
    :tilted(tiling) => tiling.rows[index].shares.get(x) == 0
  }
}

fn Studio.add_band<E>(
  self,
  band: Band,
  front: Front,
  palette: Palette,
  edit canvas: Canvas,
  edit file: Writer,
  add: fn([u8]) fails E,
) fails E {
  proved require palette.is_for(@site)
  claim if succeeds {
    canvas.earlier_lines == (old canvas).earlier_lines
      and (old canvas).rows.is_prefix_of(canvas.rows)
      and canvas.rows.size == (old canvas).rows.size + band.rows.size
      and canvas.ends_with(
        band.last_row().photo,
        band.last_row().bottle,
        band.last_row().kept,
        band.samples,
      )
  }

  claim if succeeds and (old canvas).rows.size == 1 + band.first {
    @keeps_photo(band, band.rows.size, canvas.rows, front)
  }

  claim if succeeds
      and (old canvas).is_in(old file, [])
      and (old canvas).is_ready_for(band.rows[0], band.samples) {
    canvas.is_in(file, [])
  }

  spec was_ready = canvas.is_in(file, []) and canvas.is_ready_for(band.rows[0], band.samples)
  for y, bare in band.rows {
    invariant canvas.rows.size == (old canvas).rows.size + y
    invariant y == 0
      or canvas.ends_with(
        band.rows[y - 1].photo,
        band.rows[y - 1].bottle,
        band.rows[y - 1].kept,
        band.samples,
      )
    invariant if y > 0 and (old canvas).rows.size == 1 + band.first {
      @keeps_photo(band, y, canvas.rows, front)
    }

    invariant if was_ready {
      if y == 0 {
        canvas.is_in(file, []) and canvas.is_ready_for(band.rows[0], band.samples)
      } else {
        canvas.is_in(file, band.rows[y - 1].line_end(band.samples))
      }
    }

    @paint_row(band, y, front, palette, edit canvas.current)
    canvas.add_row(bare, band.samples, edit file, add)
  }

  file.add_gap(band.last_gap, add)
}

// Fills in the columns that the band keeps of one of its rows, with the label on them.
fn Studio.paint_row(self, band: Band, y: Int, front: Front, palette: Palette, edit painted: [u8]) {
  require 0 <= y < band.rows.size, band.first + y < @site.height()
  require band.rows[y].bottle == @site.columns(band.first + y)
  require band.rows[y].outline == @site.outline(band.first + y)
  proved require palette.is_for(@site)

  // Pixels beside the bottle, beside the label or in the backdrop are exactly as photographed.
  claim band.rows[y].kept.to * band.samples <= painted.size
    and is_photo_outside_label(
      band.rows[y].with_kept(painted, band.samples),
      band.rows[y],
      band.samples,
      @site,
      band.first + y,
      front,
    )

  (bare, samples) = (band.rows[y], band.samples)
  photo = band.bytes[bare.start..bare.start + bare.kept.width() * samples]
  edit kept = painted[bare.kept.from * samples..bare.kept.to * samples]
  (from, to) =
    ((bare.bottle.from - bare.kept.from) * samples, (bare.bottle.to - bare.kept.from) * samples)
  kept[..from].copy_from(photo[..from])
  kept[to..].copy_from(photo[to..])
  lit = Lit { shades: @shades[band.first + y], glints: bare.glints }
  prove photo[from..to] == bare.photo[bare.bottle.from * samples..bare.bottle.to * samples]
  match palette {
    :level(surface, ground) => {
      row = surface.rows[band.first + y]
      strokes = averaging.average(front, row, surface.length)
      level_painter.paint_row(
        edit kept[from..to],
        photo[from..to],
        samples,
        row,
        bare.body,
        strokes,
        lit,
        ground,
      )
    }
    :tilted(tiling, ground, sampler) => {
      row = tiling.rows[band.first + y]
      strokes = sampler.average(front, row)
      tilted_painter.paint_row(
        edit kept[from..to],
        photo[from..to],
        samples,
        row.shares,
        strokes,
        lit,
        ground,
      )
    }
  }
}
