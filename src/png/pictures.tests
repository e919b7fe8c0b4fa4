// Turns whole pictures into files and back, for tests.
import gzip
import ../picture { Picture, Pixel }
import ./chunks
import ./reader { Png }

pub fn decode(file: [u8]) -> Picture {
  png = Png(file)
  var pixels = List<Pixel>()
  png.each_row((row, _) => pixels.extend(row))
  Picture { width: png.layout.width, height: png.layout.height, pixels }
}

// `extra` is whole chunks.
pub fn encode(picture: Picture, has_alpha: Bool = true, extra: [u8] = []) -> List<u8> {
  var lines = List<u8>()
  for i, pixel in picture.pixels {
    if i % picture.width == 0 { lines.push(0) }
    lines.extend(pixel[..if has_alpha { 4 } else { 3 }])
  }

  var file = copy chunks.signature[..]
  (width, height) = (u32(picture.width).be_bytes(), u32(picture.height).be_bytes())
  chunks.add(edit file, "IHDR", concat([
    width,
    height,
    [8, if has_alpha { 6 } else { 2 }, 0, 0, 0],
  ]))
  file.extend(extra)
  chunks.add(edit file, "IDAT", gzip.compress(lines, :zlib))
  chunks.add(edit file, "IEND", [])
  file
}
