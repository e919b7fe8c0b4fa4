// Reads any PNG file, a few rows at a time.
import gzip
import ../picture { Pixel, Side, max_side }
import ./chunks { Chunk, Place, Problem }
import ./filters { Filter }
import ./layout { Layout }
import ./pieces { Pieces }

// A file whose checksums and header are sound. Its pixels may still be damaged.
pub type Png {
  pub readonly layout: Layout,
  // Whole chunks, which an RGB copy needs to look and print the same.
  pub readonly color_chunks: List<u8>,
  file: Pieces,
  packed: List<Place>,
}

// A grid of pixels that's stored as a picture of its own. An interlaced file has seven.
data Pass { left: Int, top: Int, across: Int, down: Int }

const whole = Pass { left: 0, top: 0, across: 1, down: 1 }

const adam7 = [
  Pass { left: 0, top: 0, across: 8, down: 8 },
  Pass { left: 4, top: 0, across: 8, down: 8 },
  Pass { left: 0, top: 4, across: 4, down: 8 },
  Pass { left: 2, top: 0, across: 4, down: 4 },
  Pass { left: 0, top: 2, across: 2, down: 4 },
  Pass { left: 1, top: 0, across: 2, down: 2 },
  Pass { left: 0, top: 1, across: 1, down: 2 },
]

fn Pass.columns(self, layout: Layout) -> Int { (layout.width - @left).ceil_div(@across) }
fn Pass.rows(self, layout: Layout) -> Int { (layout.height - @top).ceil_div(@down) }

// Each row has a byte for its filter, and then its pixels.
fn Pass.size(self, layout: Layout) -> Int { @rows(layout) * (1 + layout.size_of(@columns(layout))) }

// Deflate can't shrink anything more than this many times.
const best_compression = 1032

// The decompressor copies its input, so it's given only this much at once.
const most_given = 1 << 16

pub fn Png.new(take file: Pieces) -> Png fails Problem {
  places = chunks.split(file)
  bodies = places.map(place => {
    if place.kind == "IDAT" {
      []
    } else {
      file.bytes(place.from, place.to) else panic("it was found")
    }
  })

  parts = List.filled_by(places.size, i => Chunk { kind: places[i].kind, body: bodies[i] })
  layout = Layout.read(parts)
  packed = places.filter(place => place.kind == "IDAT" and place.from < place.to)

  // A damaged header mustn't make a small file take gigabytes.
  packed_size = packed.sum(place => place.to - place.from)
  if filtered_size(layout) > packed_size * best_compression { fail :bad_pixels }
  color_chunks = color_chunks_of(parts, layout)
  Png { layout, color_chunks, file, packed }
}

fn passes(layout: Layout) -> List<Pass> {
  if layout.is_interlaced { adam7.filter(pass => pass.columns(layout) > 0) } else { [whole] }
}

fn filtered_size(layout: Layout) -> Size { passes(layout).sum(pass => pass.size(layout)) }

// Decompresses a file's pixels. It frees the file as it goes, unless the Png still has that.
pub type Inflater {
  decompressor: gzip.Decompressor,
  file: Pieces,
  packed: List<Place>,  // What the decompressor hasn't been given, from last to first.
  remaining: Size,
}

pub fn Png.into_inflater(take self) -> (Layout, Inflater) { (@layout, @inflater()) }

fn Png.inflater(self) -> Inflater {
  remaining = filtered_size(@layout)
  decompressor = gzip.Decompressor.new(:zlib, remaining)
  Inflater { decompressor, file: @file, packed: @packed.reversed(), remaining }
}

// Appends the next `size` bytes of filtered rows. With the last, it checks that nothing is left.
pub fn Inflater.read(edit self, size: Size, edit lines: List<u8>) fails Problem {
  require size <= @remaining

  end = lines.size + size
  while lines.size < end {
    if not @read_some(end - lines.size, edit lines) { fail :bad_pixels }
  }

  @remaining -= size
  if @remaining == 0 {
    if @read_some(1, edit lines) { fail :bad_pixels }
    @decompressor.finish() catch _ { fail :bad_pixels }
  }
}

// Returns false if there's no more.
fn Inflater.read_some(edit self, most: Size, edit lines: List<u8>) -> Bool fails Problem {
  loop {
    added = @decompressor.read_into(edit lines, most) catch _ { fail :bad_pixels }
    if added > 0 { return true }

    var place = @packed.pop() else return false
    part = @file.part(place.from, min(place.to, place.from + most_given))
    @decompressor.push(part)
    place.from += part.size
    @file.drop_before(place.from)
    if place.from < place.to { @packed.push(place) }
  }
}

// Calls `handle` with each row from the top down, and whether it's the same as the one before. It
// may leave out all but the first `wanted` columns, though the whole file is still checked.
pub fn Png.each_row(self, wanted: Side = max_side, handle: fn([Pixel], Bool)) fails Problem {
  var inflater = @inflater()
  if not @layout.is_interlaced { return @read_pass(whole, wanted, edit inflater, handle) }

  // Pixels can take 32 times the room of their bits, so it first sees that they're all there.
  var trial = @inflater(), discarded = List<u8>()
  while trial.remaining > 0 {
    trial.read(min(trial.remaining, batch_size), edit discarded)
    discarded.clear()
  }

  width = @layout.width
  var pixels = List<Pixel>.filled(width * @layout.height, [0; 4])
  for pass in passes(@layout) {
    var y = pass.top
    @read_pass(pass, max_side, edit inflater, (scattered, _) => {
      edit row = pixels.chunk(y, width)
      for x, pixel in scattered { row[pass.left + x * pass.across] = pixel }
      y += pass.down
    })
  }

  for row in pixels.chunks(width) { handle(row, false) }
}

// Fails if the pixels are damaged.
pub fn Png.check(self) fails Problem {
  @each_row(1, (_, _) => {})
}

// This many bytes stay in a core's cache between being decompressed and being used.
const batch_size = 1 << 18

fn Png.read_pass(self, pass: Pass, wanted: Side, edit inflater: Inflater, handle: fn([Pixel], Bool))
    fails Problem {
  (rows, line_size) = (pass.rows(@layout), 1 + @layout.size_of(pass.columns(@layout)))

  // No filter looks to the right, and only an index into a palette can be invalid.
  columns = min(pass.columns(@layout), if @layout.colors is :indexed { max_side } else { wanted })
  (size, step) = (@layout.size_of(columns), @layout.size_of(1))
  var pixels = List<Pixel>.filled(columns, [0; 4])

  // The first line has the row above the batch, and `latest` is the last that had a new row.
  var lines = List.filled(line_size, u8(0))
  at_once = batch_size.ceil_div(line_size)
  for first in 0..rows by at_once {
    inflater.read(min(at_once, rows - first) * line_size, edit lines)
    var latest = 0
    for at in line_size..lines.size by line_size {
      is_new = lines.edit_split(at, (edit done, edit rest) => {
        undo_if_new(edit rest[..1 + size], step, done[latest + 1..latest + 1 + size])
      })

      if is_new { latest = at }
      is_repeat = not is_new and (first > 0 or at > line_size)
      if not is_repeat {
        @layout.unpack(lines[latest + 1..latest + 1 + size], edit pixels)
      }

      handle(pixels, is_repeat)
    }

    if latest > 0 { lines.copy_items(latest, 0, 1 + size) }
    lines.truncate(line_size)
  }
}

// Returns whether the line's row differs from the one above, and if so leaves it unfiltered.
simd fn undo_if_new(edit line: [u8], step: Int, above: [u8]) -> Bool fails Problem {
  filter = Filter.all.get(line[0]) else fail :bad_pixels
  if filter is :up | :paeth and filters.leading_zeros(line[1..]) == above.size { return false }
  filters.undo(filter, step, above, edit line[1..])
  line[1..] != above
}

fn color_chunks_of(parts: [Chunk], layout: Layout) -> List<u8> {
  var kept = List<u8>()
  for part in parts {
    is_kept = match part.kind {
      "sRGB" | "gAMA" | "cHRM" | "cICP" | "pHYs" => true
      "iCCP" => layout.colors is not :gray | :gray_alpha  // A gray profile can't describe RGB.
      else => false
    }

    if is_kept { chunks.add(edit kept, part.kind, part.body) }
  }

  kept
}
