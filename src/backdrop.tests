import gzip
import random
import ./bottle
import ./picture { Pixel }
import ./png/chunks
import ./png/pictures { Picture }
import ./samples

fn read_file(file: [u8]) -> (Backdrop, List<Split>) {
  photo = pictures.open(file)
  measured = bottle.parse("axis 2\nradius 0 2\nradius 3 1\nlabel 1 3")
  read(photo, Surface(measured, photo.layout.width, photo.layout.height))
}

// At this width, a batch has only two rows.
const wide = 50_000

test "alpha is kept only if some pixel needs it, however late that comes" {
  var pixels = List<Pixel>.filled(wide * 9, [1, 2, 3, 255])
  clear = each(-1, 0, 2 * wide, pixels.size - 1)
  if clear >= 0 { pixels[clear][3] = 254 }
  (backdrop, splits) = read_file(pictures.encode(Picture { width: wide, height: 9, pixels }))
  expect backdrop.format.samples == if clear >= 0 { 4 } else { 3 }
  expect backdrop.last_row_above == samples.bytes_of(pixels[..wide], backdrop.format.samples)
  expect (backdrop.above.size, backdrop.bands.size, backdrop.below.size, splits.size)
    == (1, 1, 3, 2)
}

// A row of 4 pixels takes one byte, and `indexes` has one for each row.
fn indexed_file(indexes: [u8], filter: u8 = 0, is_interlaced: Bool = false) -> List<u8> {
  var file = copy chunks.signature[..]
  chunks.add(edit file, "IHDR", [0, 0, 0, 4, 0, 0, 0, 4, 2, 3, 0, 0, u8(Int(is_interlaced))])
  chunks.add(edit file, "PLTE", [1, 2, 3, 4, 5, 6, 7, 8, 9])
  chunks.add(edit file, "tRNS", [255, 255, 0])
  chunks.add(edit file, "IDAT", gzip.compress(indexes.flat_map(row => [filter, row]), :zlib))
  chunks.add(edit file, "IEND", [])
  file
}

test "damage is found in every stage, and after a pixel that needs alpha" {
  expect read_file(indexed_file([0, 1, 2, 0])) succeeds
  expect read_file(indexed_file([0, 1, 2])) fails :bad_pixels
  expect read_file(indexed_file([0, 1, 2, 0, 0])) fails :bad_pixels
  expect read_file(indexed_file([0, 1, 2, 0], filter: 5)) fails :bad_pixels
  expect read_file(indexed_file([2, 1, 2, 3])) fails :bad_pixels
  expect read_file(indexed_file([0, 1, 2, 0], is_interlaced: true)) fails :bad_pixels
}

test "an interlaced photo gives what the same pixels do in order" (seed: Int) {
  var rng = random.new(seed)
  indexes: u8 = each(0x55, 0xaa)
  passes = List.filled_by(7, _ => u8(rng.below(256)) & indexes)
  interlaced = indexed_file(passes, is_interlaced: true)
  in_order = pictures.encode(pictures.decode(interlaced))
  expect read_file(interlaced) == read_file(in_order)
}
