// How a PNG file lays its pixels out in bytes.
import ../picture { Pixel, Samples, Side }
import ./chunks { Chunk, Problem }
import ./filters

pub table Colors | code: u8 | samples: Int {
  gray           | 0        | 1
  rgb            | 2        | 3
  indexed        | 3        | 1
  gray_alpha     | 4        | 2
  rgb_alpha      | 6        | 4
}

table allows(colors: Colors, depth: u8) -> Bool {
  _                 | 8           => true
  :gray or :indexed | 1 or 2 or 4 => true
  :indexed          | _           => false
  _                 | 16          => true
  _                 | _           => false
}

pub type Layout {
  pub readonly width: Side,
  pub readonly height: Side,
  pub readonly colors: Colors,
  pub readonly depth: Int where 1 <= it <= 16,  // The bits in one sample.
  pub readonly is_interlaced: Bool,
  palette: List<Pixel> = [],
  clear_color: List<u16> = [],  // The samples of the one gray or RGB color that's transparent.
}

pub fn Layout.read(chunks: [Chunk]) -> Layout fails Problem {
  header = chunks.first() else fail :bad_header
  if header.kind != "IHDR" or header.body.size != 13 { fail :bad_header }
  [depth, code, 0, 0, interlace] = header.body[8..] else fail :bad_header
  colors = Colors.all.first_where(each => each.code == code) else fail :bad_header
  if not allows(colors, depth) or interlace > 1 { fail :bad_header }

  var layout = Layout {
    width: read_side(header.body.load_be32(0)),
    height: read_side(header.body.load_be32(4)),
    colors,
    depth,
    is_interlaced: interlace == 1,
  }

  for chunk in chunks[1..] {
    if chunk.kind == "PLTE" {
      if chunk.body.size % 3 != 0 { fail :bad_header }
      layout.palette = chunk.body.chunks(3).map(rgb => [rgb[0], rgb[1], rgb[2], 255])
    } else if chunk.kind == "tRNS" {
      layout.read_transparency(chunk.body)
    } else if chunk.kind != "IDAT" and chunk.kind[0] is 'A'..='Z' {
      fail :unknown_chunk  // A capital means that the chunk can't be skipped.
    }
  }

  layout
}

fn read_side(pixels: u32) -> Side fails Problem {
  if pixels == 0 { fail :bad_header }
  Side.of(pixels) else fail :too_large
}

fn Layout.read_transparency(edit self, body: [u8]) fails Problem {
  match @colors {
    :indexed => {
      if body.size > @palette.size { fail :bad_header }
      for index, opacity in body { @palette[index][3] = opacity }
    }
    :gray | :rgb => {
      if body.size != 2 * @colors.samples { fail :bad_header }
      @clear_color = body.chunks(2).map(sample => sample.load_be16(0))
    }
    :gray_alpha | :rgb_alpha => {}  // These have their own alpha.
  }
}

// The bytes that this many pixels take.
pub fn Layout.size_of(self, pixels: Int) -> Size { (pixels * @colors.samples * @depth).ceil_div(8) }

// In a file that isn't interlaced, the bytes of each row and its filter.
pub fn Layout.line_size(self) -> Int { 1 + @size_of(@width) }

// Undoes the filter of each line but the first, which has the row above them.
pub fn Layout.unfilter(self, edit lines: [u8]) fails Problem {
  if not filters.undo_lines(@size_of(1), @line_size(), edit lines) { fail :bad_pixels }
}

// Whether a pixel could be less than opaque.
pub fn Layout.may_have_alpha(self) -> Bool {
  @colors is :gray_alpha | :rgb_alpha
    or @clear_color.size > 0
    or @palette.any(color => color[3] < 255)
}

// Turns an unfiltered row into pixels. Samples of 16 bits are rounded to 8.
pub fn Layout.unpack(self, row: [u8], edit pixels: [Pixel]) fails Problem {
  require row.size == @size_of(pixels.size)

  if @depth == 8 and @colors is :rgb_alpha {
    unpack_bytes<4>(row, edit pixels)
  } else if @depth == 8 and @colors is :rgb and @clear_color.is_empty() {
    unpack_bytes<3>(row, edit pixels)
  } else {
    for x in 0..pixels.size { pixels[x] = @pixel_at(row, x) }
  }
}

// Turns a whole unfiltered row into a picture's bytes, and returns what `picture.pack` does.
pub fn Layout.repack(self, row: [u8], samples: Samples, edit bytes: [u8]) -> Bool fails Problem {
  require row.size == @size_of(@width), bytes.size == samples * @width

  if @depth == 8 and @colors.samples == samples and @clear_color.is_empty() {
    bytes.copy_from(row)
    return true
  }

  var pixels = List<Pixel>.filled(@width, [0; 4])
  @unpack(row, edit pixels)
  picture.pack(pixels, samples, edit bytes)
}

// Nearly all photos and artwork take this path.
simd fn unpack_bytes<samples>(row: [u8], edit pixels: [Pixel]) {
  require row.size == samples * pixels.size

  for x in 0..pixels.size {
    at = samples * x
    pixels[x] = [row[at], row[at + 1], row[at + 2], if samples == 4 { row[at + 3] } else { 255 }]
  }
}

inline fn Layout.pixel_at(self, row: [u8], x: Int) -> Pixel fails Problem {
  count = @colors.samples
  var samples = [u16(0); 4]
  for k in 0..count { samples[k] = @sample_at(row, x * count + k) }
  if @colors is :indexed { return @palette.get(samples[0]) else fail :bad_pixels }

  first = @to_byte(samples[0])
  opacity: u8 = if @colors is :gray_alpha | :rgb_alpha {
    @to_byte(samples[count - 1])
  } else if samples[..count] == @clear_color {
    0
  } else {
    255
  }

  if count < 3 { return [first, first, first, opacity] }
  [first, @to_byte(samples[1]), @to_byte(samples[2]), opacity]
}

inline fn Layout.sample_at(self, row: [u8], index: Int) -> u16 {
  if @depth == 16 { return row.load_be16(2 * index) }
  bit = index * @depth
  u16((Int(row[bit / 8]) >> (8 - @depth - bit % 8)) & ((1 << @depth) - 1))
}

inline fn Layout.to_byte(self, sample: u16) -> u8 {
  match @depth {
    1 => u8(sample * 255)
    2 => u8(sample * 85)
    4 => u8(sample * 17)
    8 => u8(sample)
    else => u8((Int(sample) + 128) / 257)
  }
}
