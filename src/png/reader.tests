import random
import sim
import ./pictures { Picture, decode }

fn file_of(width: u32, height: u32, kind: [u8], filtered: [u8], extra: [Chunk] = []) -> List<u8> {
  pictures.raw_file(width, height, kind, filtered, extra, chunk_size: 5)
}

const gray: [u8; 5] = [8, 0, 0, 0, 0]
const interlaced_gray: [u8; 5] = [8, 0, 0, 0, 1]
const rgb: [u8; 5] = [8, 2, 0, 0, 0]

fn grays(file: [u8]) -> List<u8> { decode(file).pixels.map(pixel => pixel[0]) }

test "each row is unfiltered against the one above" {
  expect grays(file_of(2, 3, gray, [1, 5, 1, 2, 10, 10, 0, 7, 8])) == [5, 6, 15, 16, 7, 8]
}

test "a row is called a repeat only if it is one" {
  file = file_of(2, 6, gray, [2, 0, 0, 4, 0, 0, 1, 5, 1, 0, 5, 6, 2, 0, 0, 1, 0, 0])
  var repeats = List<Bool>()
  pictures.open(file).each_row((_, is_repeat) => repeats.push(is_repeat))
  expect repeats == [false, true, false, true, true, false]
  expect grays(file) == [0, 0, 0, 0, 5, 6, 5, 6, 5, 6, 0, 0]
}

test "columns that aren't wanted are left out, unless they could be invalid" {
  var rows = List<List<u8>>()
  pictures.open(file_of(3, 2, gray, [1, 5, 1, 1, 4, 1, 1, 9]))
    .each_row(2, (pixels, _) => rows.push(pixels.map(pixel => pixel[0])))
  expect rows == [[5, 6], [6, 7]]

  indexed = file_of(2, 1, [8, 3, 0, 0, 0], [0, 0, 1], [Chunk { kind: "PLTE", body: [1, 2, 3] }])
  expect pictures.open(indexed).each_row(1, (_, _) => {}) fails :bad_pixels
}

test "compressed pixels that are cut short, changed or followed by more are refused" {
  sound = gzip.compress([0, 1, 2], :zlib)
  end = sound.size - 1
  var file = copy chunks.signature[..]
  chunks.add(edit file, "IHDR", concat([[0, 0, 0, 2, 0, 0, 0, 1], gray]))
  chunks.add(edit file, "IDAT", sound[..end])
  last: List<u8> = each([], [~sound[end]], [sound[end], 0])
  chunks.add(edit file, "IDAT", last)
  chunks.add(edit file, "IEND", [])
  expect decode(file) fails :bad_pixels
}

// The standard draws the passes as this pattern, which repeats across the picture.
const pass_numbers = [
  "16462646", "77777777", "56565656", "77777777", "36463646", "77777777", "56565656", "77777777",
]

test "an interlaced picture of any size is put in order" {
  (width, height) = (each(1..11), each(1..11))
  var filtered = List<u8>()
  for number in "1234567".bytes {
    for y in 0..height {
      var row = List<u8>()
      for x in 0..width {
        if pass_numbers[y % 8][x % 8] == number { row.push(u8(y * width + x)) }
      }

      if row.size > 0 { filtered.extend([u8(0)] + row) }
    }
  }

  file = file_of(u32(width), u32(height), interlaced_gray, filtered)
  expect grays(file) == List.filled_by(width * height, i => u8(i))
}

test "too few pixels, too many and an unknown filter are refused" {
  expect decode(file_of(2, 1, gray, [0, 1])) fails :bad_pixels
  expect decode(file_of(2, 1, gray, [0, 1, 2, 3])) fails :bad_pixels
  expect decode(file_of(2, 1, gray, [5, 1, 2])) fails :bad_pixels
  expect decode(file_of(65_535, 65_535, rgb, [0, 1, 2])) fails :bad_pixels
}

test "an interlaced file that's far too short is refused before room is made for its pixels" {
  var rng = random.new(1)
  file = file_of(4000, 4000, [1, 0, 0, 0, 1], List.filled_by(3000, _ => u8(rng.below(256))))
  expect sim.bytes_allocated(() => { expect decode(file) fails :bad_pixels }) < 4000 * 4000
}

test "a color profile is kept, and a comment isn't" {
  extra = [Chunk { kind: "iCCP", body: "profile" }, Chunk { kind: "tEXt", body: "comment" }]
  file = file_of(1, 1, rgb, [0, 1, 2, 3], extra)
  kept = pictures.open(file).color_chunks
  expect kept.contains("iCCPprofile") and not kept.contains("comment")
  expect pictures.open(file_of(1, 1, gray, [0, 1], extra)).color_chunks == []
}

// The checksums are right here, so the damage gets past them.
test "no header, palette or rows make it panic" (noise: List<u8>, is_interlaced: Bool) {
  for (depth, code) in [(1, 0), (16, 0), (8, 2), (16, 2), (2, 3), (8, 3), (16, 4), (8, 6)] {
    kind = [u8(depth), u8(code), 0, 0, u8(Int(is_interlaced))]
    extra = [Chunk { kind: "PLTE", body: noise.repeat(3) }]
    for width in 1..5 {
      file = file_of(u32(width), 1, kind, noise, extra)
      expect (decode(file).width catch _ { width }) == width
    }
  }
}

// At this width, a batch has only seven or nine rows. Most rows repeat the one before.
test "rows and their repeats are right wherever the batches meet" (seed: Int) {
  var rng = random.new(seed), pixels = List<Pixel>()
  (width, height, wanted) = (10_000, 20, 1 + rng.below(40))
  var row = List<Pixel>.filled(width, [0, 0, 0, 255])
  for _ in 0..height {
    if rng.below(3) == 0 {
      row[rng.below(2 * wanted)][rng.below(3)] = u8(rng.below(256))
    }

    pixels.extend(row)
  }

  picture = Picture { width, height, pixels }
  var y = 0
  pictures.open(pictures.any_file(picture, edit rng)).each_row(wanted, (read, is_repeat) => {
    expect read[..wanted] == picture.row(y)[..wanted]
    expect not is_repeat or read[..wanted] == picture.row(y - 1)[..wanted]
    y += 1
  })

  expect y == height
}
