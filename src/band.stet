// What's kept of the photo's rows that have the label.
import ./lighting { Glint }
import ./light { Light }
import ./picture { Samples }
import ./png/writer { Format, Gap, Span }
import ./surface { Surface }

// One row.
pub data Bare {
  bottle: Span,  // The bottle's columns in this row.
  span: Span,    // Those, and its columns in the row above.
  kept: Span,    // Those, and its columns in the row below.
  start: Size,   // Where the kept columns are in the band's bytes.
  glints: List<Glint>,
  gap: Gap,
  photo: ProofOnly<List<u8>>,  // The whole row, as it was photographed.
}

// Some neighboring rows. One long list of bytes wastes less memory than one for each row.
pub type Band {
  pub readonly first: Size,  // Which of the surface's rows it starts with.
  pub readonly samples: Samples,
  pub readonly rows: List<Bare>,
  pub readonly bytes: List<u8>,
  pub readonly last_gap: Gap,
}
  // The bytes that are kept are the photo's own.
  claim every bare in @rows { bare.is_kept_in(@bytes, @samples) }

  // The shine at each pixel is true to the photo's color at that same place.
  claim every bare in @rows { bare.has_true_glints(@samples) }

pub spec fn Bare.is_kept_in(self, bytes: [u8], samples: Samples) -> Bool {
  (from, to) = (@kept.from * samples, @kept.to * samples)
  @span.covers(@bottle)
    and @kept.covers(@span)
    and to <= @photo.size
    and @start + to - from <= bytes.size
    and bytes[@start..@start + to - from] == @photo[from..to]
}

pub spec fn Bare.has_true_glints(self, samples: Samples) -> Bool {
  (from, to) = (@bottle.from * samples, @bottle.to * samples)
  to <= @photo.size and lighting.are_true_to(@glints, @photo[from..to], samples)
}

// `rows` starts with the surface's row `first`. It also returns the matte light in each of them.
pub fn Band.read(
  format: Format,
  surface: Surface,
  first: Size,
  above: [u8],
  rows: [u8],
) -> (Band, List<List<Light>>) {
  require above.size == format.row_size(), rows.size % above.size == 0
  claim result.0.first == first and result.0.samples == format.samples
  claim result.0.rows.size == rows.size / above.size
  claim every y, bare in result.0.rows {
    is_read_from(bare, surface, first + y, rows.chunk(y, above.size))
  }

  (count, samples) = (rows.size / above.size, format.samples)
  spans = List.filled_by(count, y => span_at(surface, first + y))
  var gaps = format.gaps(above, rows, spans), bares = List<Bare>(), mattes = List<List<Light>>()
  var bytes = List<u8>()
  bytes.reserve_exact(
    List.filled_by(count, y => kept_at(surface, first + y).width()).sum() * samples
  )
  last_gap = gaps.pop() else panic("there's one more gap than rows")
  for y, gap in take gaps {
    invariant bares.size == y and every i, bare in bares {
      bare.is_kept_in(bytes, samples)
        and bare.has_true_glints(samples)
        and is_read_from(bare, surface, first + i, rows.chunk(i, above.size))
    }

    (photo, bottle, kept) =
      (rows.chunk(y, above.size), bottle_at(surface, first + y), kept_at(surface, first + y))
    split = lighting.split_row(
      photo[bottle.from * samples..bottle.to * samples],
      samples,
      surface.rows[first + y],
    )
    mattes.push(split.mattes)
    bares.push(Bare {
      bottle,
      span: spans[y],
      kept,
      start: bytes.size,
      glints: split.glints,
      gap,
      photo: proof_only(photo),
    })

    bytes.extend(photo[kept.from * samples..kept.to * samples])
  }

  (Band { first, samples, rows: bares, bytes, last_gap }, mattes)
}

spec fn is_read_from(bare: Bare, surface: Surface, index: Int, photo: [u8]) -> Bool {
  0 <= index < surface.rows.size
    and bare.photo == photo
    and (bare.bottle.from, bare.bottle.to)
      == (surface.rows[index].left, surface.rows[index].right())
    and bare.span == span_at(surface, index)
    and bare.kept == kept_at(surface, index)
}

// Past the label's top or bottom, it gives the nearest row's.
fn bottle_at(surface: Surface, index: Int) -> Span {
  row = surface.rows[index.clamp(0, surface.rows.size - 1)]
  Span { from: row.left, to: row.right() }
}

fn span_at(surface: Surface, index: Int) -> Span {
  bottle_at(surface, index).joined(bottle_at(surface, index - 1))
}

fn kept_at(surface: Surface, index: Int) -> Span {
  span_at(surface, index).joined(bottle_at(surface, index + 1))
}
