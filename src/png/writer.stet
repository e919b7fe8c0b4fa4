// Writes a PNG file from strips of rows. Each strip is compressed by itself, so cores can share the
// work, and a strip that many pictures have in common is compressed only once.
import gzip
import parallel
import ../picture { Pixel, Side }
import ./chunks
import ./filters

// Longer strips compress no better to speak of, and this many fit in a core's cache.
const strip_pixels = 1 << 17

pub data Format { width: Side, height: Side, has_alpha: Bool, color_chunks: List<u8> }

pub type Strip {
  rows: Side,
  chunk: List<u8>,  // A whole IDAT chunk, of deflate blocks that end on a byte and aren't final.
  adler: u32,       // The checksum of the filtered rows.
}

fn Format.samples(self) -> Int {
  if @has_alpha { 4 } else { 3 }
}

fn Format.line_size(self) -> Int { 1 + @width * @samples() }

// Compresses some whole rows of a picture.
pub fn Format.compress(self, pixels: [Pixel]) -> List<Strip> {
  require pixels.size % @width == 0

  parallel.map(pixels.chunks(strip_pixels.round_up(@width)).list(), part => @compress_strip(part))
}

fn Format.compress_strip(self, pixels: [Pixel]) -> Strip {
  rows = pixels.size / @width
  var lines = List.filled(rows * @line_size(), u8(0))
  var row = List.filled(@width * @samples(), u8(0)), above = copy row
  for y in 0..rows {
    if @has_alpha {
      pack<4>(pixels.chunk(y, @width), edit row)
    } else {
      pack<3>(pixels.chunk(y, @width), edit row)
    }

    filters.apply(
      @samples(),
      if y > 0 { above[..] } else { none },
      row,
      edit lines.chunk(y, @line_size()),
    )
    swap(edit row, edit above)
  }

  var compressor = gzip.Compressor.new(:raw, :fast), blocks = List<u8>(), chunk = List<u8>()
  compressor.write(lines, edit blocks)
  compressor.flush(edit blocks)
  chunks.add(edit chunk, "IDAT", blocks)
  Strip { rows, chunk, adler: gzip.adler32(lines) }
}

simd fn pack<samples>(pixels: [Pixel], edit row: [u8]) {
  require row.size == samples * pixels.size

  for x in 0..pixels.size {
    for k in 0..samples { row[samples * x + k] = pixels[x][k] }
  }
}

// Returns the file that has these runs of strips, from the top down.
pub fn Format.assemble(self, runs: [[Strip]]) -> List<u8> {
  require runs.sum(run => run.sum(strip => Int(strip.rows))) == @height

  var file = copy chunks.signature[..], adler = u32(1)
  kind: [u8; 5] = [8, if @has_alpha { 6 } else { 2 }, 0, 0, 0]
  chunks.add(edit file, "IHDR", concat([u32(@width).be_bytes(), u32(@height).be_bytes(), kind]))
  file.extend(@color_chunks)
  chunks.add(edit file, "IDAT", zlib_header)
  for run in runs {
    for strip in run {
      file.extend(strip.chunk)
      adler = join_adlers(adler, strip.adler, strip.rows * @line_size())
    }
  }

  chunks.add(edit file, "IDAT", concat([empty_final_block, adler.be_bytes()]))
  chunks.add(edit file, "IEND", [])
  file
}

const zlib_header: [u8; 2] = [0x78, 0x01]
const empty_final_block: [u8; 2] = [0x03, 0x00]
const adler_modulus = 65_521

// Returns the Adler-32 of two runs of bytes, one after the other. Its low half is 1 plus the sum of
// the bytes, and its high half is the sum of the low half's values after each byte.
fn join_adlers(first: u32, second: u32, second_size: Int) -> u32 {
  carried = Int(first & 0xffff) - 1
  low = (Int(second & 0xffff) + carried).floor_mod(adler_modulus)
  high = (Int(first >> 16) + Int(second >> 16) + carried * second_size).floor_mod(adler_modulus)
  u32((high << 16) | low)
}
