// Joins the rows that have the label to the gaps around them, in a picture's file.
//
// Each row is filtered against the one above. A gap was filtered once, against the photo, so it's
// only right if no picture differs from the photo there or just above it.
import ./band { Bare }
import ./picture { Samples }
import ./png/writer { Writer, up_line }
import ./span { Span }

// The two buffers have room for whole rows, but only the kept columns are filled in.
pub data Canvas {
  above: List<u8>,
  current: List<u8>,
  rows: ProofOnly<List<List<u8>>>,     // The picture, from the row above the label to the latest.
  earlier_lines: ProofOnly<List<u8>>,  // What the file had before those.
}

// `above` is the row that the file ends with.
pub fn Canvas.new(above: [u8], file: Writer) -> Canvas {
  Canvas { above, current: above, rows: proof_only([above]), earlier_lines: proof_only(file.lines) }
}

// The lines that a decoder turns into each of these rows but the first.
pub spec fn lines_of(rows: [List<u8>]) -> [u8] {
  if rows.size < 2 { return [] }
  lines_of(rows[..rows.size - 1]) + up_line(rows[rows.size - 2], rows[rows.size - 1])
}

pub spec fn is_same_beside(span: Span, samples: Samples, row: [u8], photo: [u8]) -> Bool {
  row.size == photo.size and every at, byte in photo {
    if at < span.from * samples or at >= span.to * samples { row[at] == byte }
  }
}

// Whether the file has all of the picture's rows, once these last bytes are added.
pub spec fn Canvas.is_in(self, file: Writer, owed: [u8]) -> Bool {
  file.lines + owed == @earlier_lines + lines_of(@rows)
}

// Whether the latest row is the photo's outside the `painted` columns, and `above` has the `kept`
// ones.
pub spec fn Canvas.ends_with(
  self,
  photo: [u8],
  painted: Span,
  kept: Span,
  samples: Samples,
) -> Bool {
  @rows.last() is some(latest)
    and is_same_beside(painted, samples, latest, photo)
    and kept.to * samples <= min(latest.size, @above.size)
    and every at in kept.from * samples..kept.to * samples { @above[at] == latest[at] }
}

pub spec fn Canvas.is_ready_for(self, bare: Bare, samples: Samples) -> Bool {
  @ends_with(bare.above, bare.span, bare.span, samples)
}

// Adds the row that's been painted in `current`, and the gap before it.
pub fn Canvas.add_row<E>(
  edit self,
  bare: Bare,
  samples: Samples,
  edit file: Writer,
  add: fn([u8]) fails E,
) fails E {
  proved require bare.is_nested(samples) and bare.kept.to * samples <= @current.size
  proved require is_same_beside(bare.bottle, samples, bare.with_kept(@current, samples), bare.photo)
  claim if succeeds {
    @earlier_lines == old @earlier_lines
      and @rows == old @rows + [bare.with_kept(old @current, samples)]
  }

  claim if succeeds { @ends_with(bare.photo, bare.bottle, bare.kept, samples) }
  claim if succeeds
      and (old self).is_in(
        old file,
        bare.gap.filtered[..bare.gap.filtered.size - bare.line_start(samples).size],
      )
      and (old self).is_ready_for(bare, samples) {
    @is_in(file, bare.line_end(samples))
  }

  (from, to) = (bare.span.from * samples, bare.span.to * samples)
  spec row = bare.with_kept(@current, samples)
  spec is_ready = @is_ready_for(bare, samples)
  proof if is_ready and @rows.last() is some(latest) { line_is_joined(bare, samples, latest, row) }
  file.add_gap(bare.gap, add)
  file.add_span(@above[from..to], @current[from..to])
  @rows = proof_only(@rows + [row])
  swap(edit @above, edit @current)
}

proof fn line_is_joined(bare: Bare, samples: Samples, above: [u8], row: [u8]) {
  require bare.is_nested(samples)
  require is_same_beside(bare.span, samples, above, bare.above),
    is_same_beside(bare.span, samples, row, bare.photo)
  claim up_line(above, row)
    == bare.line_start(samples)
      + up_line(
        above[bare.span.from * samples..bare.span.to * samples],
        row[bare.span.from * samples..bare.span.to * samples],
      )[1..]
      + bare.line_end(samples)
}
