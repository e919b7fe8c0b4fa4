// The photo, in the form that each picture of a batch needs. Most of it is only kept compressed.
import parallel
import ./lighting { Split }
import ./picture { Samples }
import ./png/chunks { Problem }
import ./png/reader { Png }
import ./png/writer { Format, Gap, Span, Strip }
import ./surface { Surface }

// The photo's own pixels in some columns of a row that has the label.
pub data Bare {
  gap: Gap,
  span: Span,       // The bottle's columns in this row and the one above.
  kept: Span,       // Those, and its columns in the row below.
  bytes: List<u8>,  // The kept columns.
}

// Some neighboring rows, which are all beside the label or all under it.
pub type Part = unlabeled(Strip) | labeled(rows: List<Bare>, last_gap: Gap)

pub data Backdrop {
  format: Format,
  parts: List<Part>,      // From the top down.
  above_label: List<u8>,  // The whole row above the label, or zeros if there's none.
}

// Longer parts compress no better to speak of, and this many pixels fit in a core's cache.
const part_pixels = 1 << 17

// Also returns the light in each of the surface's rows, since it's measured as they go by.
pub fn read(photo: Png, surface: Surface) -> (Backdrop, List<Split>) fails Problem {
  var has_alpha = false
  photo.each_row((row, _) => { has_alpha = has_alpha or row.any(pixel => pixel[3] < 255) })
  samples: Samples = if has_alpha { 4 } else { 3 }
  (width, height) = (photo.layout.width, photo.layout.height)
  format = Format { width, height, samples, color_chunks: photo.color_chunks }

  // A row of zeros comes first, to be above the top one.
  size = format.row_size()
  var bytes = List.filled((1 + height) * size, u8(0)), at = size
  photo.each_row((row, _) => {
    for pixel in row {
      for k in 0..samples { bytes[at + k] = pixel[k] }
      at += samples
    }
  })

  var parts = List<Part>(), splits = List<Split>()
  digests = parallel.map(batches(format, surface), ((from, to)) => {
    digest(
      format,
      surface,
      from,
      bytes.chunk(from, size),
      bytes[(from + 1) * size..(to + 1) * size],
    )
  })

  for (part, more) in take digests {
    parts.push(part)
    splits.append(more)
  }

  (Backdrop { format, parts, above_label: copy bytes.chunk(surface.top, size) }, splits)
}

// Returns each part's first row, and the one after its last.
fn batches(format: Format, surface: Surface) -> List<(Int, Int)> {
  most = part_pixels / format.width
  var found = List<(Int, Int)>(), from = 0
  for end in [surface.top, surface.bottom(), format.height] {
    while from < end {
      to = min(from + most, end)
      found.push((from, to))
      from = to
    }
  }

  found
}

// `rows` is a batch that starts at row `top` of the photo.
fn digest(
  format: Format,
  surface: Surface,
  top: Int,
  above: [u8],
  rows: [u8],
) -> (Part, List<Split>) {
  if not (surface.top <= top < surface.bottom()) { return (:unlabeled(format.compress(rows)), []) }

  (first, count, samples) = (top - surface.top, rows.size / above.size, format.samples)
  spans = List.filled_by(count, y => columns(surface, first + y - 1, first + y))
  var gaps = format.gaps(above, rows, spans), bares = List<Bare>(), splits = List<Split>()
  last_gap = gaps.pop() else panic("there's one more gap than rows")
  for y, gap in take gaps {
    (i, bytes) = (first + y, rows.chunk(y, above.size))
    (row, kept) = (surface.rows[i], columns(surface, i - 1, i + 1))
    bares.push(Bare {
      gap,
      span: spans[y],
      kept,
      bytes: copy bytes[kept.from * samples..kept.to * samples],
    })

    splits.push(lighting.split_row(bytes[row.left * samples..row.right() * samples], samples, row))
  }

  (:labeled(bares, last_gap), splits)
}

// Returns the columns that the label can have in any of the surface's rows from `first` to `last`.
fn columns(surface: Surface, first: Int, last: Int) -> Span {
  rows = surface.rows[max(first, 0)..min(last + 1, surface.rows.size)]
  widest = rows.max_by(row => row.radius) else panic("one of the rows is on the label")
  Span { from: widest.left, to: widest.right() }
}
