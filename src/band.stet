// What's kept of the photo's rows that have the label.
import ./cutout
import ./lighting { Glint }
import ./picture { Samples }
import ./png/writer { Format, Gap, row_of, up_line }
import ./site { Site }
import ./span { Span }

// One row.
pub data Bare {
  bottle: Span,              // The bottle's columns in this row.
  span: Span,                // Those, and its columns in the row above.
  kept: Span,                // Those, and its columns in the row below.
  start: Size,               // Where the kept columns are in the band's bytes.
  outline: Span,             // Where the bottle's walls were looked for.
  body: Span,                // From wall to wall. The rest of the outline is a cut-out's backdrop.
  glints: List<Glint> = [],  // It has none until its light is measured.
  gap: Gap,
  photo: ProofOnly<List<u8>>,  // The whole row, as it was photographed.
  above: ProofOnly<List<u8>>,  // And the one above it.
}

// Some neighboring rows. One long list of bytes wastes less memory than one for each row.
pub type Band {
  pub readonly first: Size,  // Which of the site's rows it starts with.
  pub readonly samples: Samples,
  pub readonly rows: List<Bare>,
  pub readonly bytes: List<u8>,
  pub readonly last_gap: Gap,
}
  // The bytes that are kept are the photo's own.
  claim every bare in @rows { bare.is_kept_in(@bytes, @samples) }

  // The backdrop that was found is the photo's.
  claim every bare in @rows { bare.has_true_body(@samples) }

  // The shine at each pixel is true to the photo's color at that same place.
  claim every bare in @rows { bare.has_true_glints(@samples) }

  // The gaps are the rest of the photo's rows, and each span covers what's painted just above it.
  claim @rows.size > 0 and are_joined(@rows, @samples)
  claim @last_gap.filtered == @rows[@rows.size - 1].line_end(@samples)

spec fn are_joined(rows: [Bare], samples: Samples) -> Bool {
  every y, bare in rows {
    bare.is_nested(samples)
      and if y == 0 {
        bare.gap.filtered == bare.line_start(samples)
      } else {
        bare.follows(rows[y - 1])
          and bare.gap.filtered == rows[y - 1].line_end(samples) + bare.line_start(samples)
      }
  }
}

pub spec fn Bare.follows(self, upper: Bare) -> Bool {
  @above == upper.photo and @span.covers(upper.bottle) and upper.kept.covers(@span)
}

pub spec fn Bare.is_nested(self, samples: Samples) -> Bool {
  @span.covers(@bottle)
    and @kept.covers(@span)
    and @kept.to * samples <= @photo.size == @above.size
    and @gap.filtered.size > @span.from * samples
    and @gap.filtered[@gap.filtered.size - @line_start(samples).size..] == @line_start(samples)
}

// The parts of the row's line that are before its span, and after it.
pub spec fn Bare.line_start(self, samples: Samples) -> [u8] {
  up_line(@above, @photo)[..1 + min(@span.from * samples, @photo.size)]
}

pub spec fn Bare.line_end(self, samples: Samples) -> [u8] {
  up_line(@above, @photo)[1 + min(@span.to * samples, @photo.size)..]
}

// The photo's row, with its kept columns taken from another.
pub spec fn Bare.with_kept(self, painted: [u8], samples: Samples) -> [u8] {
  require @kept.to * samples <= min(@photo.size, painted.size)

  (from, to) = (@kept.from * samples, @kept.to * samples)
  @photo[..from] + painted[from..to] + @photo[to..]
}

pub spec fn Bare.is_kept_in(self, bytes: [u8], samples: Samples) -> Bool {
  (from, to) = (@kept.from * samples, @kept.to * samples)
  to <= @photo.size
    and @start + to - from <= bytes.size
    and bytes[@start..@start + to - from] == @photo[from..to]
}

pub spec fn Bare.has_true_body(self, samples: Samples) -> Bool {
  (from, to) = (@outline.from * samples, @outline.to * samples)
  to <= @photo.size and cutout.is_body(@body, @outline, @photo[from..to], samples)
}

pub spec fn Bare.has_true_glints(self, samples: Samples) -> Bool {
  (from, to) = (@bottle.from * samples, @bottle.to * samples)
  to <= @photo.size and lighting.are_true_to(@glints, @photo[from..to], samples)
}

// `rows` starts with the site's row `first`.
pub fn Band.read(format: Format, site: Site, first: Size, above: [u8], rows: [u8]) -> Band {
  require above.size == format.row_size(), rows.size % above.size == 0, rows.size > 0
  require first + rows.size / above.size <= site.height()
  claim result.first == first and result.samples == format.samples
  claim result.rows.size == rows.size / above.size
  claim every y, bare in result.rows {
    is_read_from(bare, site, first + y, row_of(above, rows, y - 1), row_of(above, rows, y))
  }

  (count, samples) = (rows.size / above.size, format.samples)
  spans = List.filled_by(count, y => span_at(site, first + y))
  var gaps = format.gaps(above, rows, spans), bares = List<Bare>()
  var bytes = List<u8>()
  bytes.reserve_exact(List.filled_by(count, y => kept_at(site, first + y).width()).sum() * samples)
  last_gap = gaps.pop() else panic("there's one more gap than rows")
  for y, gap in take gaps {
    invariant are_joined(bares, samples)
    invariant bares.size == y and every i, bare in bares {
      bare.is_kept_in(bytes, samples)
        and bare.has_true_body(samples)
        and bare.has_true_glints(samples)
        and is_read_from(bare, site, first + i, row_of(above, rows, i - 1), row_of(above, rows, i))
    }

    (photo, bottle, kept) =
      (rows.chunk(y, above.size), bottle_at(site, first + y), kept_at(site, first + y))
    outline = site.outline(first + y)
    bares.push(Bare {
      bottle,
      span: spans[y],
      kept,
      start: bytes.size,
      outline,
      body: cutout.body_of(photo, samples, outline),
      gap,
      photo: proof_only(photo),
      above: proof_only(row_of(above, rows, y - 1)),
    })

    bytes.extend(photo[kept.from * samples..kept.to * samples])
  }

  Band { first, samples, rows: bares, bytes, last_gap }
}

// The photo in the bottle's columns of one of the rows.
pub fn Band.on_bottle(self, y: Int) -> [u8] {
  require 0 <= y < @rows.size
  claim result == @rows[y].photo[@rows[y].bottle.from * @samples..@rows[y].bottle.to * @samples]

  bare = @rows[y]
  start = bare.start + (bare.bottle.from - bare.kept.from) * @samples
  @bytes[start..start + bare.bottle.width() * @samples]
}

pub fn Band.set_glints(edit self, y: Int, take glints: List<Glint>) {
  require 0 <= y < @rows.size
  proved require lighting.are_true_to(glints, @on_bottle(y), @samples)
  claim @differs_only_in_glints(old self)
  claim every i, bare in @rows {
    bare.glints == if i == y { glints } else { (old @rows)[i].glints }
  }

  @rows[y].glints = glints
}

pub spec fn Band.differs_only_in_glints(self, other: Band) -> Bool {
  (@first, @samples, @rows.size) == (other.first, other.samples, other.rows.size)
    and every y, bare in @rows {
      identical(bare, Bare { ..other.rows[y], glints: bare.glints })
    }
}

spec fn is_read_from(bare: Bare, site: Site, index: Int, above: [u8], photo: [u8]) -> Bool {
  bare.photo == photo and bare.above == above and has_columns_at(bare, site, index)
}

spec fn has_columns_at(bare: Bare, site: Site, index: Int) -> Bool {
  0 <= index < site.height()
    and bare.bottle == site.columns(index)
    and bare.outline == site.outline(index)
    and bare.span == span_at(site, index)
    and bare.kept == kept_at(site, index)
}

// Whether the bands were read from all of the site's rows in turn, starting below `above`.
pub spec fn are_in_order(bands: [Band], site: Site, samples: Samples, above: [u8]) -> Bool {
  rows_before(bands, bands.size) == site.height() and every i, band in bands {
    band.samples == samples
      and band.first == rows_before(bands, i)
      and band.rows[0].above == (if i == 0 { above } else { bands[i - 1].last_row().photo })
      and every y, bare in band.rows {
        has_columns_at(bare, site, band.first + y) and bare.photo.size == above.size
      }
  }
}

pub proof fn bands_follow(bands: [Band], site: Site, samples: Samples, above: [u8], i: Int) {
  require are_in_order(bands, site, samples, above), 0 < i < bands.size
  claim bands[i].rows[0].follows(bands[i - 1].last_row())

  prove has_columns_at(bands[i].rows[0], site, bands[i].first)
  prove has_columns_at(bands[i - 1].last_row(), site, bands[i].first - 1)
}

pub spec fn rows_before(bands: [Band], i: Int) -> Int {
  if i == 0 { 0 } else { bands[i - 1].first + bands[i - 1].rows.size }
}

pub spec fn Band.last_row(self) -> Bare { @rows[@rows.size - 1] }

// Past the label's top or bottom, it gives the nearest row's.
fn bottle_at(site: Site, index: Int) -> Span { site.columns(index.clamp(0, site.height() - 1)) }

fn span_at(site: Site, index: Int) -> Span {
  bottle_at(site, index).joined(bottle_at(site, index - 1))
}

fn kept_at(site: Site, index: Int) -> Span {
  span_at(site, index).joined(bottle_at(site, index + 1))
}
