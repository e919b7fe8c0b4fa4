// Whole pictures, which only tests hold, and their files.
import gzip
import ../picture { Pixel, Side }
import ./chunks
import ./pieces { Pieces }
import ./reader { Png }

// The pixels go row by row from the top.
pub data Picture { width: Side, height: Side, pixels: List<Pixel> }
  where pixels.size == width * height

pub fn Picture.row(self, y: Int) -> [Pixel] {
  require 0 <= y < @height

  @pixels[y * @width..(y + 1) * @width]
}

pub fn Picture.rows(self, from: Int, to: Int) -> [Pixel] {
  require 0 <= from <= to <= @height

  @pixels[from * @width..to * @width]
}

test "a row is the pixels at one height" {
  picture = Picture { width: 2, height: 3, pixels: List.filled_by(6, i => [u8(i); 4]) }
  expect picture.row(1) == [[2; 4], [3; 4]]
}

// The pieces are small, so that chunks cross from one to the next.
pub fn open(file: [u8]) -> Png {
  Png(Pieces(List.filled_by(file.size / 100 + 1, i => copy file.chunk_up_to(i, 100))))
}

pub fn decode(file: [u8]) -> Picture {
  png = open(file)
  var pixels = List<Pixel>()
  png.each_row((row, _) => pixels.extend(row))
  Picture { width: png.layout.width, height: png.layout.height, pixels }
}

// `extra` is whole chunks.
pub fn encode(picture: Picture, has_alpha: Bool = true, extra: [u8] = []) -> List<u8> {
  var lines = List<u8>()
  for i, pixel in picture.pixels {
    if i % picture.width == 0 { lines.push(0) }
    lines.extend(pixel[..if has_alpha { 4 } else { 3 }])
  }

  var file = copy chunks.signature[..]
  (width, height) = (u32(picture.width).be_bytes(), u32(picture.height).be_bytes())
  chunks.add(edit file, "IHDR", concat([
    width,
    height,
    [8, if has_alpha { 6 } else { 2 }, 0, 0, 0],
  ]))
  file.extend(extra)
  chunks.add(edit file, "IDAT", gzip.compress(lines, :zlib))
  chunks.add(edit file, "IEND", [])
  file
}
