// Whole pictures, which only tests hold, and their files.
import gzip
import random
import ../picture { Pixel, Side }
import ./chunks { Chunk }
import ./filters { Filter }
import ./pieces { Pieces }
import ./reader { Png }

// The pixels go row by row from the top.
pub data Picture { width: Side, height: Side, pixels: List<Pixel> }
  where pixels.size == width * height

pub fn Picture.row(self, y: Int) -> [Pixel] {
  require 0 <= y < @height

  @pixels[y * @width..(y + 1) * @width]
}

pub fn Picture.rows(self, from: Int, to: Int) -> [Pixel] {
  require 0 <= from <= to <= @height

  @pixels[from * @width..to * @width]
}

test "a row is the pixels at one height" {
  picture = Picture { width: 2, height: 3, pixels: List.filled_by(6, i => [u8(i); 4]) }
  expect picture.row(1) == [[2; 4], [3; 4]]
}

// The pieces are small, so that chunks cross from one to the next.
pub fn open(file: [u8]) -> Png {
  Png(Pieces(List.filled_by(file.size / 100 + 1, i => copy file.chunk_up_to(i, 100))))
}

pub fn decode(file: [u8]) -> Picture {
  png = open(file)
  var pixels = List<Pixel>()
  png.each_row((row, _) => pixels.extend(row))
  Picture { width: png.layout.width, height: png.layout.height, pixels }
}

pub fn encode(picture: Picture, has_alpha: Bool = true, extra: [Chunk] = []) -> List<u8> {
  var lines = List<u8>()
  for i, pixel in picture.pixels {
    if i % picture.width == 0 { lines.push(0) }
    lines.extend(pixel[..if has_alpha { 4 } else { 3 }])
  }

  file_of(picture, has_alpha, false, lines, extra)
}

// Where each pass of an interlaced file starts, and how far apart its pixels are.
const adam7 = [
  (0, 0, 8, 8),
  (4, 0, 8, 8),
  (0, 4, 4, 8),
  (2, 0, 4, 4),
  (0, 2, 2, 4),
  (1, 0, 2, 2),
  (0, 1, 1, 2),
]

// The file may be interlaced or have alpha that it doesn't need, and its rows have any filters.
pub fn any_file(picture: Picture, edit rng: random.Rng) -> List<u8> {
  has_alpha = rng.below(3) == 0 or picture.pixels.any(pixel => pixel[3] < 255)
  (is_interlaced, step) = (rng.below(4) == 0, if has_alpha { 4 } else { 3 })
  usual = if rng.below(2) == 0 { Filter.paeth } else { Filter.all[rng.below(5)] }
  var lines = List<u8>()
  for (left, top, across, down) in if is_interlaced { adam7.list() } else { [(0, 0, 1, 1)] } {
    if left >= picture.width { continue }
    var above = List.filled(step * (picture.width - left).ceil_div(across), u8(0))
    for y in top..picture.height by down {
      var row = List<u8>()
      for x in left..picture.width by across { row.extend(picture.row(y)[x][..step]) }
      filter = if rng.below(8) > 0 { usual } else { Filter.all[rng.below(5)] }
      lines.grow_by(1 + row.size, 0)
      filters.apply(filter, step, above, row, edit lines.last_items(1 + row.size))
      above = row
    }
  }

  file_of(picture, has_alpha, is_interlaced, lines, [])
}

fn file_of(
  picture: Picture,
  has_alpha: Bool,
  is_interlaced: Bool,
  lines: [u8],
  extra: [Chunk],
) -> List<u8> {
  kind = [u8(8), if has_alpha { 6 } else { 2 }, 0, 0, u8(Int(is_interlaced))]
  raw_file(picture.width, picture.height, kind, lines, extra)
}

// Its checksums are right, but nothing else needs to be. `kind` is the header's last five bytes:
// the depth, the color type, two zeros and whether it's interlaced. Each line begins with its
// filter.
pub fn raw_file(
  width: Int,
  height: Int,
  kind: [u8],
  lines: [u8],
  extra: [Chunk] = [],
  chunk_size: Int = 1 << 30,
) -> List<u8> {
  var file = copy chunks.signature[..]
  chunks.add(edit file, "IHDR", concat([u32(width).be_bytes(), u32(height).be_bytes(), kind]))
  for chunk in extra { chunks.add(edit file, chunk.kind, chunk.body) }
  for piece in gzip.compress(lines, :zlib).chunks(chunk_size) {
    chunks.add(edit file, "IDAT", piece)
  }

  chunks.add(edit file, "IEND", [])
  file
}
