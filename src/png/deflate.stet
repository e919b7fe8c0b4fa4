// A quick compressor for the rows that differ in each picture (RFC 1951).
//
// Once they're filtered, those are grain and runs of zeros, in which a search for repeats finds
// next to nothing. So this only has Huffman codes and runs, and learns its codes from a sample.
import hint
import ./filters
import ./huffman { Code }

// The symbols are the bytes, the end of a block, and then the lengths of a run.
const end_of_block = 256
const symbols = 286
const longest_run = 258

// Two bytes' codes, and their total length, then fit in a u32.
const longest_code = 13
const length_bits = 6

// Bytes are coded in groups of this many, and a group of zeros begins a run.
const group = 16

// It learns from all of the first bytes, and then from one in so many.
const first_sample = 1 << 14
const sample_ratio = 32

// The codes are made again each time that the input doubles, within these limits.
const shortest_lesson = 1 << 12
const longest_lesson = 1 << 21

// Where the next bit goes. The `count` bits before it in its byte are also in `pending`.
data Cursor { at: Size = 0, pending: u64 = 0, count: Int where 0 <= it < 8 = 0 }

// It always stores eight bytes, so `bytes` needs that much room.
inline fn Cursor.put(edit self, edit bytes: [u8], bits: u64, length: Int) {
  require 0 <= length <= 56

  (word, total) = (@pending | (bits <<% @count), @count + length)
  bytes.store_le64(@at, word)
  @at += total >> 3
  @pending = word >> (total & 56)
  @count = total & 7
}

inline fn Cursor.put_code(edit self, edit bytes: [u8], code: Code) {
  @put(edit bytes, code.bits, code.length)
}

pub type Deflater {
  buffer: List<u8> = [],
  cursor: Cursor = Cursor {},
  is_in_block: Bool = false,
  codes: List<Code> = [],
  pairs: List<u32> = [],  // For each two bytes, their codes above the total length.
  header: List<u8> = [],  // The start of a block that has these codes, up to `header_end`.
  header_end: Cursor = Cursor {},
  counts: [Int; symbols] = [0; symbols],
  added: Int = 0,
  sampled: Int = 0,
  lesson_end: Int = 0,
}

pub fn Deflater.new() -> Deflater { Deflater {} }

pub fn Deflater.add(edit self, bytes: [u8]) {
  if @sampled <= first_sample + @added / sample_ratio {
    count_symbols(bytes, edit @counts)
    @sampled += bytes.size
  }

  if @added >= @lesson_end {
    @end_block()
    @make_codes()
    @lesson_end = @added + @added.clamp(shortest_lesson, longest_lesson)
  }

  @added += bytes.size
  @make_room(@header.size + 2 * bytes.size)
  if not @is_in_block {
    @buffer[@cursor.at..@cursor.at + @header.size].copy_from(@header)
    @cursor = Cursor { ..@header_end, at: @cursor.at + @header_end.at }
    @is_in_block = true
  }

  @cursor = encode(bytes, @codes, @pairs, edit @buffer, @cursor)
}

// Adds blocks that were compressed earlier. They end on a byte, and refer to nothing before them.
pub fn Deflater.splice(edit self, blocks: [u8]) {
  @end_block()
  @make_room(blocks.size)
  @buffer[@cursor.at..@cursor.at + blocks.size].copy_from(blocks)
  @cursor.at += blocks.size
}

// The size of the output that's waiting to be flushed.
pub fn Deflater.size(self) -> Size { @cursor.at }

// Passes on all of the output so far, as blocks that end on a byte and aren't final.
pub fn Deflater.flush<T: Owned, E>(edit self, use: fn([u8]) -> T fails E) -> T fails E {
  @end_block()
  use(@buffer[..replace(edit @cursor.at, 0)])
}

fn Deflater.make_room(edit self, size: Size) { @buffer.grow_to(@cursor.at + size + 32, 0) }

// An empty stored block comes after it, to reach the end of a byte.
fn Deflater.end_block(edit self) {
  if not @is_in_block { return }
  @cursor.put_code(edit @buffer, @codes[end_of_block])
  @cursor.put(edit @buffer, 0, 3)
  @cursor.put(edit @buffer, 0, (8 - @cursor.count) % 8)
  @cursor.put(edit @buffer, 0xffff_0000, 32)
  @is_in_block = false
}

fn Deflater.make_codes(edit self) {
  @codes = huffman.codes_for(@counts, longest_code)
  (@header, @header_end) = header_for(@codes)
  @pairs.grow_to(1 << 16, 0)
  pair_up(@codes[..256], edit @pairs)

  // Old counts fade, so that the codes follow the picture.
  while @counts.sum() > first_sample {
    for edit count in @counts { count /= 2 }
  }
}

simd fn pair_up(codes: [Code], edit pairs: [u32]) {
  require codes.size == 256, pairs.size == 1 << 16

  var firsts = [u32(0); 256], scales = [u32(0); 256]
  for byte, code in codes {
    firsts[byte] = (u32(code.bits) << length_bits) | u32(code.length)
    scales[byte] = u32(1) << (length_bits + code.length)
  }

  for second, code in codes {
    edit row = pairs.chunk(second, 256)
    (bits, length) = (u32(code.bits), u32(code.length))
    for first in 0..256 { row[first] = firsts[first] + bits * scales[first] + length }
  }
}

// A header lists the codes' lengths in a code of its own, whose lengths come in this order.
const header_order = [16, 17, 18, 0, 8, 7, 9, 6, 10, 5, 11, 4, 12, 3, 13, 2, 14, 1, 15]
const repeat_length = 16  // Two more bits say whether that's 3, 4, 5 or 6 times.

fn header_for(codes: [Code]) -> (List<u8>, Cursor) {
  // Only the first distance is used, but some decoders want two.
  lengths = codes.map(code => Int(code.length)) + [1, 1]
  var entries = List<(Int, Int)>(), counts = [0; 19]
  for same in lengths.chunks_by(length => length) {
    var left = same.size
    while left > 0 {
      times = if left < same.size and left >= 3 { min(left, 6) } else { 1 }
      symbol = if times > 1 { repeat_length } else { same[0] }
      entries.push((symbol, times))
      counts[symbol] += 1
      left -= times
    }
  }

  var bytes = List.filled(2 * symbols, u8(0)), cursor = Cursor {}
  cursor.put(edit bytes, 0b100, 3)  // It isn't final, and has its own codes.
  cursor.put(edit bytes, (symbols - 257) | ((2 - 1) << 5) | ((19 - 4) << 10), 14)
  length_codes = huffman.codes_for(counts, 7)
  for symbol in header_order { cursor.put(edit bytes, u64(length_codes[symbol].length), 3) }
  for (symbol, times) in entries {
    cursor.put_code(edit bytes, length_codes[symbol])
    if symbol == repeat_length { cursor.put(edit bytes, u64(times - 3), 2) }
  }

  bytes.truncate(cursor.at)
  (bytes, cursor)
}

inline fn is_zeros(bytes: [u8], at: Size) -> Bool {
  require at + group <= bytes.size

  (bytes.load_le64(at) | bytes.load_le64(at + 8)) == 0
}

// Passes on the length of each run that repeats the zero at `from`, and returns where they end.
inline fn each_run(bytes: [u8], from: Size, handle: fn(Int)) -> Size {
  var at = from + 1
  end = from + filters.leading_zeros(bytes[from..])
  while end - at >= 3 {
    length = min(end - at, longest_run)
    handle(length)
    at += length
  }

  at
}

// Returns a run's symbol, and the number of extra bits after it that give the exact length.
inline fn run_symbol(length: Int) -> (Int, Int) {
  require 3 <= length <= longest_run

  if length == longest_run { return (symbols - 1, 0) }
  extra = max((length - 3).bit_width() - 3, 0)
  (end_of_block + 1 + 4 * extra + ((length - 3) >> extra), extra)
}

simd fn count_symbols(bytes: [u8], edit counts: [Int; symbols]) {
  var at: Size = 0
  while at + group <= bytes.size {
    if is_zeros(bytes, at) {
      counts[0] += 1
      at = each_run(bytes, at, length => { counts[run_symbol(length).0] += 1 })
    } else {
      for byte in bytes[at..at + group] { counts[byte] += 1 }
      at += group
    }
  }

  for byte in bytes[at..] { counts[byte] += 1 }
}

simd fn encode(bytes: [u8], codes: [Code], pairs: [u32], edit out: [u8], start: Cursor) -> Cursor {
  require codes.size == symbols, pairs.size == 1 << 16

  var cursor = start, at: Size = 0
  while at + group <= bytes.size {
    if is_zeros(bytes, at) {
      cursor.put_code(edit out, codes[0])
      at = each_run(bytes, at, length => {
        (symbol, extra) = run_symbol(length)
        cursor.put_code(edit out, codes[symbol])

        // The 0 after the extra bits is the code for a distance of 1.
        cursor.put(edit out, u64((length - 3) & ((1 << extra) - 1)), extra + 1)
      })
    } else {
      part = bytes[at..at + group]
      cursor.put_two(edit out, code_four(pairs, part[0..4]), code_four(pairs, part[4..8]))
      cursor.put_two(edit out, code_four(pairs, part[8..12]), code_four(pairs, part[12..16]))
      at += group
    }
  }

  for byte in bytes[at..] { cursor.put_code(edit out, codes[byte]) }
  cursor
}

data Bits { bits: u64, length: Int where 0 <= it < 1 << length_bits }

inline fn code_four(pairs: [u32], bytes: [u8]) -> Bits {
  require pairs.size == 1 << 16, bytes.size == 4

  (first, second) = (u64(pairs[bytes.load_le16(0)]), u64(pairs[bytes.load_le16(2)]))
  Bits {
    bits: (first >> length_bits) | ((second >> length_bits) <<% Int(first & 63)),
    length: Int((first + second) & 63),
  }
}

inline fn Cursor.put_two(edit self, edit bytes: [u8], first: Bits, second: Bits) {
  if first.length + second.length <= 56 {
    @put(edit bytes, first.bits | (second.bits <<% first.length), first.length + second.length)
  } else {
    hint.cold_path()
    @put(edit bytes, first.bits, first.length)
    @put(edit bytes, second.bits, second.length)
  }
}
