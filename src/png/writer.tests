import random
import ../picture { Pixel }
import ../samples
import ./pictures { Picture }
import ./pieces { Pieces }

type Small = Int where 1 <= it <= 40

// Its green has only four levels, so that it's worth compressing.
fn any_picture(width: Side, height: Side, has_alpha: Bool, seed: Int) -> Picture {
  var rng = random.new(seed), picture = samples.noise(width, height, edit rng)
  for edit pixel in picture.pixels {
    pixel[1] %= 4
    if not has_alpha { pixel[3] = 255 }
  }

  picture
}

fn format_of(picture: Picture, has_alpha: Bool, color_chunks: List<u8> = []) -> Format {
  samples: Samples = if has_alpha { 4 } else { 3 }
  Format { width: picture.width, height: picture.height, samples, color_chunks }
}

// Writes the rows from `top` to `bottom` as spans and gaps, and the others as strips.
fn file_of(picture: Picture, format: Format, top: Int, spans: [Span]) -> List<u8> {
  (size, bottom) = (format.row_size(), top + spans.size)
  bytes = List.filled(size, u8(0)) + samples.bytes_of(picture.pixels, format.samples)
  rows = bytes[size..]
  var file = List<u8>(), writer = format.begin(piece => file.extend(piece))
  if top > 0 {
    writer.add_strip(format.compress(rows[..top * size]), piece => file.extend(piece))
  }

  for y, gap in format.gaps(bytes.chunk(top, size), rows[top * size..bottom * size], spans) {
    writer.add_gap(gap, piece => file.extend(piece))
    if spans.get(y) is some(span) {
      (from, to) = (span.from * format.samples, span.to * format.samples)
      writer.add_span(bytes.chunk(top + y, size)[from..to], rows.chunk(top + y, size)[from..to])
    }
  }

  if bottom < format.height {
    writer.add_strip(format.compress(rows[bottom * size..]), piece => file.extend(piece))
  }

  writer.finish(piece => file.extend(piece))
  file
}

// The wider pictures have gaps that are long enough to be compressed by themselves.
test "a picture reads back, wherever its strips, spans and gaps meet" (
  width: Small,
  height: Small,
  has_alpha: Bool,
  seed: Int,
) {
  var rng = random.new(seed)
  picture = any_picture(width * each(1, 10), height, has_alpha, seed)
  top = rng.below(height + 1)
  spans = List.filled_by(rng.below(height - top + 1), _ => {
    from = rng.below(picture.width + 1)
    Span { from, to: from + rng.below(picture.width - from + 1) }
  })

  expect pictures.decode(file_of(picture, format_of(picture, has_alpha), top, spans)) == picture
}

test "a picture with several chunks of spans reads back, with its color chunks" {
  picture = any_picture(700, 400, false, 1)
  var color_chunks = List<u8>()
  chunks.add(edit color_chunks, "sRGB", [0])
  spans = List.filled(380, Span { from: 100, to: 500 })
  file = file_of(picture, format_of(picture, false, color_chunks), 10, spans)
  expect chunks.split(Pieces([file])).count(place => place.to - place.from >= chunk_size) == 2
  expect pictures.decode(file) == picture and pictures.open(file).color_chunks == color_chunks
}

test "gray grain is saved in far less room than colored grain of the same strength" {
  var rng = random.new(1)
  grain = List.filled_by(3 * 3000 * 8, _ => u8(100 + rng.below(8)))
  [gray, colored] = [0, 1].map(apart => {
    pixels = List<Pixel>.filled_by(3000 * 8, i => {
      [grain[3 * i], grain[3 * i + apart], grain[3 * i + 2 * apart], 255]
    })

    picture = Picture { width: 3000, height: 8, pixels }
    spans = List.filled(4, Span { from: 1500, to: 1510 })
    file = file_of(picture, format_of(picture, false), 4, spans)
    expect pictures.decode(file) == picture
    file.size
  }) else panic("there are two")

  expect gray < colored * 2 / 3
}

test "checksums are joined" (first: List<u8>, second: List<u8>) {
  var joined = Checksum.of(first)
  joined.append(Checksum.of(second))
  expect joined == Checksum.of(first + second)
}
