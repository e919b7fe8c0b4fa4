// Reads any PNG file.
import gzip
import ../picture { Picture, Pixel }
import ./chunks { Chunk, Problem }
import ./filters { Filter }
import ./layout { Layout }

pub data Decoded {
  picture: Picture,
  was_rounded: Bool,       // Whether the file had 16 bits in each sample, and so lost some.
  color_chunks: List<u8>,  // Whole chunks, which an RGB copy needs to look and print the same.
}

// A grid of pixels that's stored as a picture of its own. An interlaced file has seven.
data Pass { left: Int, top: Int, across: Int, down: Int }

const whole = Pass { left: 0, top: 0, across: 1, down: 1 }

const adam7 = [
  Pass { left: 0, top: 0, across: 8, down: 8 },
  Pass { left: 4, top: 0, across: 8, down: 8 },
  Pass { left: 0, top: 4, across: 4, down: 8 },
  Pass { left: 2, top: 0, across: 4, down: 4 },
  Pass { left: 0, top: 2, across: 2, down: 4 },
  Pass { left: 1, top: 0, across: 2, down: 2 },
  Pass { left: 0, top: 1, across: 1, down: 2 },
]

fn Pass.columns(self, layout: Layout) -> Int { (layout.width - @left).ceil_div(@across) }
fn Pass.rows(self, layout: Layout) -> Int { (layout.height - @top).ceil_div(@down) }

// Each row has a byte for its filter, and then its pixels.
fn Pass.size(self, layout: Layout) -> Int { @rows(layout) * (1 + layout.size_of(@columns(layout))) }

// Deflate can't shrink anything more than this many times.
const best_compression = 1032

pub fn decode(file: [u8]) -> Decoded fails Problem {
  parts = chunks.split(file)
  layout = Layout.read(parts)
  all_passes: List<Pass> = if layout.is_interlaced { adam7.list() } else { [whole] }
  passes = all_passes.filter(pass => pass.columns(layout) > 0)
  var filtered = inflate(parts, passes.sum(pass => pass.size(layout)))

  (width, height) = (layout.width, layout.height)
  var pixels = List<Pixel>.filled(width * height, [0; 4]), at = 0
  for pass in passes {
    read_pass(layout, pass, edit filtered[at..at + pass.size(layout)], edit pixels)
    at += pass.size(layout)
  }

  Decoded {
    picture: Picture { width, height, pixels },
    was_rounded: layout.depth == 16,
    color_chunks: color_chunks(parts, layout),
  }
}

fn inflate(parts: [Chunk], size: Size) -> List<u8> fails Problem {
  var packed = List<u8>()
  for part in parts {
    if part.kind == "IDAT" { packed.extend(part.body) }
  }

  // A damaged header mustn't make a small file take gigabytes.
  if size > packed.size * best_compression { fail :bad_pixels }

  var filtered = List.filled(size, u8(0))
  written = gzip.decompress_into(packed, edit filtered, :zlib) catch _ { fail :bad_pixels }
  if written != size { fail :bad_pixels }
  filtered
}

fn read_pass(layout: Layout, pass: Pass, edit filtered: [u8], edit pixels: [Pixel]) fails Problem {
  columns = pass.columns(layout)
  var above = List.filled(layout.size_of(columns), u8(0))
  var scattered = List<Pixel>.filled(columns, [0; 4])
  for number in 0..pass.rows(layout) {
    edit line = filtered.chunk(number, 1 + above.size)
    filter = Filter.all.get(line[0]) else fail :bad_pixels
    filters.undo(filter, layout.size_of(1), above, edit line[1..])
    above.copy_from(line[1..])

    edit row = pixels.chunk(pass.top + number * pass.down, layout.width)
    if pass.across == 1 {
      layout.unpack(above, edit row)
    } else {
      layout.unpack(above, edit scattered)
      for x, pixel in scattered { row[pass.left + x * pass.across] = pixel }
    }
  }
}

fn color_chunks(parts: [Chunk], layout: Layout) -> List<u8> {
  var kept = List<u8>()
  for part in parts {
    is_kept = match part.kind {
      "sRGB" | "gAMA" | "cHRM" | "cICP" | "pHYs" => true
      "iCCP" => layout.colors is not :gray | :gray_alpha  // A gray profile can't describe RGB.
      else => false
    }

    if is_kept { chunks.add(edit kept, part.kind, part.body) }
  }

  kept
}
