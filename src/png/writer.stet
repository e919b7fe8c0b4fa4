// Writes a PNG file from parts that are compressed separately, so that what many pictures have in
// common is compressed only once. That's strips of whole rows, and the gaps between the spans of
// pixels that differ.
import gzip
import ../picture { Samples, Side }
import ./chunks
import ./deflate { Deflater }
import ./filters { Filter }

pub data Format { width: Side, height: Side, samples: Samples, color_chunks: List<u8> }

pub fn Format.row_size(self) -> Int { @width * @samples }

// The Adler-32 of some filtered bytes, and how many there are.
data Checksum { adler: u32 = 1, size: Size = 0 }

fn Checksum.of(bytes: [u8]) -> Checksum {
  Checksum { adler: gzip.adler32(bytes), size: bytes.size }
}

const adler_modulus = 65_521

// An Adler-32's low half is 1 plus the sum of the bytes, and its high half is the sum of the low
// half's values after each byte.
fn Checksum.append(edit self, next: Checksum) {
  carried = Int(@adler & 0xffff) - 1
  low = (Int(next.adler & 0xffff) + carried).floor_mod(adler_modulus)
  high = (Int(@adler >> 16) + Int(next.adler >> 16) + carried * next.size).floor_mod(adler_modulus)
  @adler = u32((high << 16) | low)
  @size += next.size
}

// A whole IDAT chunk, of deflate blocks that end on a byte and aren't final.
pub type Strip { chunk: List<u8>, checksum: Checksum }

// Compresses some whole rows, so that they read the same whatever is put above them.
pub fn Format.compress(self, rows: [u8]) -> Strip {
  require rows.size > 0, rows.size % @row_size() == 0

  (size, count) = (@row_size(), rows.size / @row_size())
  var lines = List.filled(count * (1 + size), u8(0))
  filters.apply(:sub, @samples, rows[..size], rows[..size], edit lines[..1 + size])
  if count > 1 {
    filter = filters.best(@samples, rows.chunk(count / 2 - 1, size), rows.chunk(count / 2, size))
    for y in 1..count {
      (above, row) = (rows.chunk(y - 1, size), rows.chunk(y, size))
      filters.apply(filter, @samples, above, row, edit lines.chunk(y, 1 + size))
    }
  }

  sample = lines.chunk(count / 2, 1 + size)
  level: gzip.Level = if is_worth_searching(sample, blocks_of(sample, :fast).size) {
    :default
  } else {
    :fast
  }

  var chunk = List<u8>()
  chunks.add(edit chunk, "IDAT", blocks_of(lines, level))
  Strip { chunk, checksum: Checksum.of(lines) }
}

fn blocks_of(bytes: [u8], level: gzip.Level) -> List<u8> {
  var compressor = gzip.Compressor.new(:raw, level), blocks = List<u8>()
  compressor.write(bytes, edit blocks)
  compressor.flush(edit blocks)
  blocks
}

// A search for repeats takes several times as long, and finds none in colored grain. Where it does
// find them, as in gray grain, every picture has less to save.
fn is_worth_searching(sample: [u8], quick_size: Size) -> Bool {
  8 * blocks_of(sample, :default).size < 7 * quick_size
}

// The pixels of a row that may differ between pictures, or be below one that does.
pub data Span { from: Size, to: Size } where from <= to

pub fn Span.width(self) -> Size { @to - @from }

// Returns the shortest span that covers both.
pub fn Span.joined(self, other: Span) -> Span {
  Span { from: min(@from, other.from), to: max(@to, other.to) }
}

pub fn Span.covers(self, other: Span) -> Bool { @from <= other.from and other.to <= @to }

// The filtered bytes from the end of one span to the start of the next.
pub type Gap { bytes: List<u8>, is_compressed: Bool, checksum: Checksum }

// A shorter gap is compressed again for each picture, since splicing it in takes two more headers.
const long_gap = 768

// Returns the gap before each of these rows' spans, and then the one after the last. They're
// filtered against the row above, which suits a label, whose shading is smoothed downward.
pub fn Format.gaps(self, above: [u8], rows: [u8], spans: [Span]) -> List<Gap> {
  require above.size == @row_size(), rows.size == spans.size * above.size
  claim result.size == spans.size + 1

  var filtered = List<List<u8>>(), bytes = List<u8>(), line = List.filled(1 + above.size, u8(0))
  for y, span in spans {
    upper = if y == 0 { above } else { rows.chunk(y - 1, above.size) }
    filters.apply(:up, @samples, upper, rows.chunk(y, above.size), edit line)
    bytes.extend(line[..1 + span.from * @samples])
    filtered.push(replace(edit bytes, copy line[1 + span.to * @samples..]))
  }

  filtered.push(bytes)

  var deflater = Deflater()
  sample = filtered[filtered.size / 2]
  searches =
    sample.size >= long_gap and is_worth_searching(sample, quickly(sample, edit deflater).size)
  filtered.map(gap => {
    checksum = Checksum.of(gap)
    if gap.size < long_gap { return Gap { bytes: gap, is_compressed: false, checksum } }
    blocks = if searches { blocks_of(gap, :default) } else { quickly(gap, edit deflater) }
    Gap { bytes: copy blocks[..], is_compressed: true, checksum }
  })
}

fn quickly(bytes: [u8], edit deflater: Deflater) -> List<u8> {
  deflater.add(bytes)
  deflater.flush(blocks => copy blocks)
}

// A file that's being written, from the top down. Each method passes what's ready to `add`.
pub type Writer {
  deflater: Deflater,
  checksum: Checksum,
  expected_size: Size,
  scratch: List<u8> = [],
}

// Compressed spans and gaps are passed on once there are this many bytes of them.
const chunk_size = 1 << 18

const zlib_header: [u8; 2] = [0x78, 0x01]
const empty_final_block: [u8; 2] = [0x03, 0x00]

pub fn Format.begin<E>(self, add: fn([u8]) fails E) -> Writer fails E {
  var head = copy chunks.signature[..]
  kind: [u8; 5] = [8, if @samples == 4 { 6 } else { 2 }, 0, 0, 0]
  chunks.add(edit head, "IHDR", concat([u32(@width).be_bytes(), u32(@height).be_bytes(), kind]))
  head.extend(@color_chunks)
  chunks.add(edit head, "IDAT", zlib_header)
  add(head)
  Writer { deflater: Deflater(), checksum: Checksum {}, expected_size: @height * (1 + @row_size()) }
}

pub fn Writer.add_strip<E>(edit self, strip: Strip, add: fn([u8]) fails E) fails E {
  @flush(add)
  add(strip.chunk)
  @checksum.append(strip.checksum)
}

pub fn Writer.add_gap<E>(edit self, gap: Gap, add: fn([u8]) fails E) fails E {
  if @deflater.size() >= chunk_size { @flush(add) }
  if gap.is_compressed { @deflater.splice(gap.bytes) } else { @deflater.add(gap.bytes) }
  @checksum.append(gap.checksum)
}

// These are the bytes of a span, and those above them.
pub fn Writer.add_span(edit self, above: [u8], bytes: [u8]) {
  require above.size == bytes.size

  @scratch.grow_to(bytes.size, 0)
  filters.subtract_above(above, bytes, edit @scratch[..bytes.size])
  @deflater.add(@scratch[..bytes.size])
  @checksum.append(Checksum.of(@scratch[..bytes.size]))
}

pub fn Writer.finish<E>(edit self, add: fn([u8]) fails E) fails E {
  require @checksum.size == @expected_size

  @flush(add)
  var tail = List<u8>()
  chunks.add(edit tail, "IDAT", concat([empty_final_block, @checksum.adler.be_bytes()]))
  chunks.add(edit tail, "IEND", [])
  add(tail)
}

fn Writer.flush<E>(edit self, add: fn([u8]) fails E) fails E {
  @deflater.flush(blocks => {
    if blocks.size > 0 { chunks.write("IDAT", blocks, add) }
  })
}
