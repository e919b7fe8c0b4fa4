// Writes a PNG file from parts that are compressed separately, so that what many pictures have in
// common is compressed only once. That's strips of whole rows, and the gaps between the spans of
// pixels that differ.
import gzip
import ../picture { Samples, Side }
import ../span { Span }
import ./chunks
import ./deflate { Deflater }
import ./filters { Filter }

pub data Format { width: Side, height: Side, samples: Samples, color_chunks: List<u8> }

pub fn Format.row_size(self) -> Int { @width * @samples }

// The Adler-32 of some filtered bytes, and how many there are.
data Checksum { adler: u32 = 1, size: Size = 0 }

fn Checksum.of(bytes: [u8]) -> Checksum {
  Checksum { adler: gzip.adler32(bytes), size: bytes.size }
}

const adler_modulus = 65_521

// An Adler-32's low half is 1 plus the sum of the bytes, and its high half is the sum of the low
// half's values after each byte.
fn Checksum.append(edit self, next: Checksum) {
  carried = Int(@adler & 0xffff) - 1
  low = (Int(next.adler & 0xffff) + carried).floor_mod(adler_modulus)
  high = (Int(@adler >> 16) + Int(next.adler >> 16) + carried * next.size).floor_mod(adler_modulus)
  @adler = u32((high << 16) | low)
  @size += next.size
}

// A whole IDAT chunk, of deflate blocks that end on a byte and aren't final.
pub type Strip {
  chunk: List<u8>,
  checksum: Checksum,
  pub readonly lines: ProofOnly<List<u8>>,  // What was compressed.
}

// Compresses some whole rows, so that they read the same whatever is put above them.
pub fn Format.compress(self, rows: [u8]) -> Strip {
  require rows.size > 0, rows.size % @row_size() == 0
  claim result.lines.size == rows.size / @row_size() * (1 + @row_size())
  claim every y in 0..rows.size / @row_size() { has_line(result.lines, self, rows, y) }

  (size, count) = (@row_size(), rows.size / @row_size())
  var lines = List.filled(count * (1 + size), u8(0))
  filters.apply(:sub, @samples, rows[..size], rows[..size], edit lines[..1 + size])
  if count > 1 {
    filter = filters.best(@samples, rows.chunk(count / 2 - 1, size), rows.chunk(count / 2, size))
    for y in 1..count {
      invariant every done in 0..y { has_line(lines, self, rows, done) }

      (above, row) = (rows.chunk(y - 1, size), rows.chunk(y, size))
      filters.apply(filter, @samples, above, row, edit lines.chunk(y, 1 + size))
    }
  }

  sample = lines.chunk(count / 2, 1 + size)
  level: gzip.Level = if is_worth_searching(sample, blocks_of(sample, :fast).size) {
    :default
  } else {
    :fast
  }

  var chunk = List<u8>()
  chunks.add(edit chunk, "IDAT", blocks_of(lines, level))
  Strip { chunk, checksum: Checksum.of(lines), lines: proof_only(lines) }
}

// The first row's filter is Sub, which doesn't look at the row above.
spec fn has_line(lines: [u8], format: Format, rows: [u8], y: Int) -> Bool {
  size = format.row_size()
  line = lines.chunk(y, 1 + size)
  if y == 0 {
    return line == filters.line_of(:sub, format.samples, [], rows[..size])
  }

  any filter: Filter {
    line == filters.line_of(filter, format.samples, rows.chunk(y - 1, size), rows.chunk(y, size))
  }
}

fn blocks_of(bytes: [u8], level: gzip.Level) -> List<u8> {
  var compressor = gzip.Compressor.new(:raw, level), blocks = List<u8>()
  compressor.write(bytes, edit blocks)
  compressor.flush(edit blocks)
  blocks
}

// A search for repeats takes several times as long, and finds none in colored grain. Where it does
// find them, as in gray grain, every picture has less to save.
fn is_worth_searching(sample: [u8], quick_size: Size) -> Bool {
  8 * blocks_of(sample, :default).size < 7 * quick_size
}

// The filtered bytes from the end of one row's span to the start of the next. Here a row's span has
// the pixels that may differ between pictures, or be below one that does.
pub type Gap {
  bytes: List<u8>,
  is_compressed: Bool,
  checksum: Checksum,
  pub readonly filtered: ProofOnly<List<u8>>,
}
  claim @is_compressed or @bytes == @filtered

// A row's line, when it's filtered against the row above.
pub spec fn up_line(above: [u8], row: [u8]) -> [u8] { filters.line_of(:up, 1, above, row) }

// Row -1 is `above`.
pub spec fn row_of(above: [u8], rows: [u8], y: Int) -> [u8] {
  if y < 0 { above } else { rows[y * above.size..(y + 1) * above.size] }
}

// What's between the span in row `y` and the one before it, either of which may be missing.
pub spec fn gap_before(y: Int, samples: Samples, above: [u8], rows: [u8], spans: [Span]) -> [u8] {
  (if y == 0 {
    []
  } else {
    up_line(row_of(above, rows, y - 2), row_of(above, rows, y - 1))[1 + spans[y - 1].to * samples..]
  })
    + if y == spans.size {
      []
    } else {
      up_line(row_of(above, rows, y - 1), row_of(above, rows, y))[..1 + spans[y].from * samples]
    }
}

// A shorter gap is compressed again for each picture, since splicing it in takes two more headers.
const long_gap = 768

// Returns the gap before each of these rows' spans, and then the one after the last. They're
// filtered against the row above, which suits a label, whose shading is smoothed downward.
pub fn Format.gaps(self, above: [u8], rows: [u8], spans: [Span]) -> List<Gap> {
  require above.size == @row_size(), rows.size == spans.size * above.size
  require every span in spans { span.to <= @width }
  claim result.size == spans.size + 1
  claim every y, gap in result { gap.filtered == gap_before(y, @samples, above, rows, spans) }

  var filtered = List<List<u8>>(), bytes = List<u8>(), line = List.filled(1 + above.size, u8(0))
  for y, span in spans {
    invariant filtered.size == y and line.size == 1 + above.size
    invariant every done, gap in filtered { gap == gap_before(done, @samples, above, rows, spans) }
    invariant bytes
      == if y == 0 {
        []
      } else {
        up_line(row_of(above, rows, y - 2), row_of(above, rows, y - 1))[1
          + spans[y - 1].to * @samples..]
      }

    upper = if y == 0 { above } else { rows.chunk(y - 1, above.size) }
    filters.apply(:up, @samples, upper, rows.chunk(y, above.size), edit line)
    bytes.extend(line[..1 + span.from * @samples])
    filtered.push(replace(edit bytes, copy line[1 + span.to * @samples..]))
  }

  filtered.push(bytes)

  var deflater = Deflater()
  sample = filtered[filtered.size / 2]
  searches =
    sample.size >= long_gap and is_worth_searching(sample, quickly(sample, edit deflater).size)
  filtered.map(gap => Gap(gap, searches, edit deflater))
}

fn Gap.new(bytes: [u8], searches: Bool, edit deflater: Deflater) -> Gap {
  claim result.filtered == bytes

  checksum = Checksum.of(bytes)
  filtered: ProofOnly<List<u8>> = proof_only(bytes)
  if bytes.size < long_gap {
    return Gap { bytes, is_compressed: false, checksum, filtered }
  }

  blocks = if searches { blocks_of(bytes, :default) } else { quickly(bytes, edit deflater) }
  Gap { bytes: copy blocks[..], is_compressed: true, checksum, filtered }
}

fn quickly(bytes: [u8], edit deflater: Deflater) -> List<u8> {
  deflater.add(bytes)
  deflater.flush(blocks => copy blocks)
}

// A file that's being written, from the top down. Each method passes what's ready to `add`.
pub type Writer {
  deflater: Deflater,
  checksum: Checksum,
  expected_size: Size,
  scratch: List<u8> = [],
  // All that it's been given to compress.
  pub readonly lines: ProofOnly<List<u8>> = proof_only([]),
}

// Compressed spans and gaps are passed on once there are this many bytes of them.
const chunk_size = 1 << 18

const zlib_header: [u8; 2] = [0x78, 0x01]
const empty_final_block: [u8; 2] = [0x03, 0x00]

pub fn Format.begin<E>(self, add: fn([u8]) fails E) -> Writer fails E {
  claim if succeeds { result.lines == [] }

  var head = copy chunks.signature[..]
  kind: [u8; 5] = [8, if @samples == 4 { 6 } else { 2 }, 0, 0, 0]
  chunks.add(edit head, "IHDR", concat([u32(@width).be_bytes(), u32(@height).be_bytes(), kind]))
  head.extend(@color_chunks)
  chunks.add(edit head, "IDAT", zlib_header)
  add(head)
  Writer { deflater: Deflater(), checksum: Checksum {}, expected_size: @height * (1 + @row_size()) }
}

pub fn Writer.add_strip<E>(edit self, strip: Strip, add: fn([u8]) fails E) fails E {
  claim if succeeds { @lines == old @lines + strip.lines }

  @flush(add)
  add(strip.chunk)
  @lines = proof_only(@lines + strip.lines)
  @checksum.append(strip.checksum)
}

pub fn Writer.add_strips<E>(edit self, strips: [Strip], add: fn([u8]) fails E) fails E {
  claim if succeeds { @lines == old @lines + strips.flat_map(strip => strip.lines) }

  for strip in strips { @add_strip(strip, add) }
}

pub fn Writer.add_gap<E>(edit self, gap: Gap, add: fn([u8]) fails E) fails E {
  claim if succeeds { @lines == old @lines + gap.filtered }

  if @deflater.size() >= chunk_size { @flush(add) }
  if gap.is_compressed { @deflater.splice(gap.bytes) } else { @deflater.add(gap.bytes) }
  @lines = proof_only(@lines + gap.filtered)
  @checksum.append(gap.checksum)
}

// These are the bytes of a span, and those above them.
pub fn Writer.add_span(edit self, above: [u8], bytes: [u8]) {
  require above.size == bytes.size
  claim @lines == old @lines + up_line(above, bytes)[1..]

  @scratch.grow_to(bytes.size, 0)
  filters.subtract_above(above, bytes, edit @scratch[..bytes.size])
  @deflater.add(@scratch[..bytes.size])
  @lines = proof_only(@lines + @scratch[..bytes.size])
  @checksum.append(Checksum.of(@scratch[..bytes.size]))
}

pub fn Writer.finish<E>(edit self, add: fn([u8]) fails E) fails E {
  require @checksum.size == @expected_size
  claim @lines == old @lines

  @flush(add)
  var tail = List<u8>()
  chunks.add(edit tail, "IDAT", concat([empty_final_block, @checksum.adler.be_bytes()]))
  chunks.add(edit tail, "IEND", [])
  add(tail)
}

fn Writer.flush<E>(edit self, add: fn([u8]) fails E) fails E {
  @deflater.flush(blocks => {
    if blocks.size > 0 { chunks.write("IDAT", blocks, add) }
  })
}
