// A quick compressor for the rows that differ in each picture (RFC 1951).
//
// Once they're filtered, those are grain and runs of zeros, in which a search for repeats finds
// next to nothing. So this only has Huffman codes and runs, and learns its codes from a sample.
import masks
import ./filters
import ./huffman { Code }

// The symbols are the bytes, the end of a block, and then the lengths of a run.
const end_of_block = 256
const symbols = 286
const longest_run = 258

// This many bits can be put at once, and so can any four codes.
const most_bits = 56
const longest_code = most_bits / 4

// Bytes are coded this many at a time, in vectors.
const block_size = 64

// Those vectors can hold the codes of this many bytes, which are the nearest to zero.
const near_bytes = 32

// Fewer zeros than this are shorter as they are than as a run.
const shortest_run = 8

// It learns from all of the first bytes, and then from one in so many.
const first_sample = 1 << 14
const sample_ratio = 64

// The codes are made again each time that the input doubles, within these limits.
const shortest_lesson = 1 << 12
const longest_lesson = 1 << 21

// Where the next bit goes. The `count` bits before it in its byte are also in `pending`.
data Cursor { at: Size = 0, pending: u64 = 0, count: Int where 0 <= it < 8 = 0 }

// It always stores eight bytes, so `bytes` needs that much room.
inline fn Cursor.put(edit self, edit bytes: [u8], bits: u64, length: Int) {
  require 0 <= length <= most_bits

  (word, total) = (@pending | (bits <<% @count), @count + length)
  bytes.store_le64(@at, word)
  @at += total >> 3
  @pending = word >> (total & 56)
  @count = total & 7
}

inline fn Cursor.put_code(edit self, edit bytes: [u8], code: Code) {
  @put(edit bytes, code.bits, code.length)
}

pub type Deflater {
  buffer: List<u8> = [],
  cursor: Cursor = Cursor {},
  is_in_block: Bool = false,
  codes: List<Code> = [],
  // By a byte's low bits, its code above 8 bits of length.
  near: [u32; near_bytes] = [0; near_bytes],
  header: List<u8> = [],  // The start of a block that has these codes, up to `header_end`.
  header_end: Cursor = Cursor {},
  counts: [Int; symbols] = [0; symbols],
  added: Int = 0,
  sampled: Int = 0,
  lesson_end: Int = 0,
}

pub fn Deflater.new() -> Deflater { Deflater {} }

pub fn Deflater.add(edit self, bytes: [u8]) {
  if @sampled <= first_sample + @added / sample_ratio {
    count_symbols(bytes, edit @counts)
    @sampled += bytes.size
  }

  if @added >= @lesson_end {
    @end_block()
    @make_codes()
    @lesson_end = @added + @added.clamp(shortest_lesson, longest_lesson)
  }

  @added += bytes.size
  @make_room(@header.size + 2 * bytes.size)
  if not @is_in_block {
    @buffer[@cursor.at..@cursor.at + @header.size].copy_from(@header)
    @cursor = Cursor { ..@header_end, at: @cursor.at + @header_end.at }
    @is_in_block = true
  }

  @cursor = encode(bytes, @codes, @near, edit @buffer, @cursor)
}

// Adds blocks that were compressed earlier. They end on a byte, and refer to nothing before them.
pub fn Deflater.splice(edit self, blocks: [u8]) {
  @end_block()
  @make_room(blocks.size)
  @buffer[@cursor.at..@cursor.at + blocks.size].copy_from(blocks)
  @cursor.at += blocks.size
}

// The size of the output that's waiting to be flushed.
pub fn Deflater.size(self) -> Size { @cursor.at }

// Passes on all of the output so far, as blocks that end on a byte and aren't final.
pub fn Deflater.flush<T: Owned, E>(edit self, use: fn([u8]) -> T fails E) -> T fails E {
  @end_block()
  use(@buffer[..replace(edit @cursor.at, 0)])
}

fn Deflater.make_room(edit self, size: Size) { @buffer.grow_to(@cursor.at + size + 32, 0) }

// An empty stored block comes after it, to reach the end of a byte.
fn Deflater.end_block(edit self) {
  if not @is_in_block { return }
  @cursor.put_code(edit @buffer, @codes[end_of_block])
  @cursor.put(edit @buffer, 0, 3)
  @cursor.put(edit @buffer, 0, (8 - @cursor.count) % 8)
  @cursor.put(edit @buffer, 0xffff_0000, 32)
  @is_in_block = false
}

fn Deflater.make_codes(edit self) {
  @codes = huffman.codes_for(@counts, longest_code)
  (@header, @header_end) = header_for(@codes)
  for difference in -near_bytes / 2..near_bytes / 2 {
    code = @codes[u8.wrap(difference)]
    @near[difference.floor_mod(near_bytes)] = (u32(code.bits) << 8) | u32(code.length)
  }

  // Old counts fade, so that the codes follow the picture.
  while @counts.sum() > first_sample {
    for edit count in @counts { count /= 2 }
  }
}

// A header lists the codes' lengths in a code of its own, whose lengths come in this order.
const header_order = [16, 17, 18, 0, 8, 7, 9, 6, 10, 5, 11, 4, 12, 3, 13, 2, 14, 1, 15]
const repeat_length = 16  // Two more bits say whether that's 3, 4, 5 or 6 times.

fn header_for(codes: [Code]) -> (List<u8>, Cursor) {
  // Only the first distance is used, but some decoders want two.
  lengths = codes.map(code => Int(code.length)) + [1, 1]
  var entries = List<(Int, Int)>(), counts = [0; 19]
  for same in lengths.chunks_by(length => length) {
    var left = same.size
    while left > 0 {
      times = if left < same.size and left >= 3 { min(left, 6) } else { 1 }
      symbol = if times > 1 { repeat_length } else { same[0] }
      entries.push((symbol, times))
      counts[symbol] += 1
      left -= times
    }
  }

  var bytes = List.filled(2 * symbols, u8(0)), cursor = Cursor {}
  cursor.put(edit bytes, 0b100, 3)  // It isn't final, and has its own codes.
  cursor.put(edit bytes, (symbols - 257) | ((2 - 1) << 5) | ((19 - 4) << 10), 14)
  length_codes = huffman.codes_for(counts, 7)
  for symbol in header_order { cursor.put(edit bytes, u64(length_codes[symbol].length), 3) }
  for (symbol, times) in entries {
    cursor.put_code(edit bytes, length_codes[symbol])
    if symbol == repeat_length { cursor.put(edit bytes, u64(times - 3), 2) }
  }

  bytes.truncate(cursor.at)
  (bytes, cursor)
}

// A block of bytes, one byte, or so many copies of a zero that came just before.
type Part = block(at: Size) | byte(u8) | run(length: Int)

inline fn each_part(bytes: [u8], handle: fn(Part)) {
  // It takes time to go from run to run, which only pays if there's no grain.
  most_between_runs = if 8 * count_others(bytes) < bytes.size { block_size / 4 } else { 0 }
  var at: Size = 0
  while at + block_size <= bytes.size {
    others = masks.bitmask_x64(k => bytes[at + k] != 0)
    if others.count_ones() > most_between_runs {
      handle(:block(at))
      at += block_size
      continue
    }

    zeros = if others == 0 {
      filters.leading_zeros(bytes[at..])
    } else {
      masks.first_set_bit(others)
    }

    end = at + zeros
    handle(:byte(bytes[at]))
    at += 1
    while end - at >= shortest_run {
      length = min(end - at, longest_run)
      handle(:run(length))
      at += length
    }
  }

  for byte in bytes[at..] { handle(:byte(byte)) }
}

// Returns about how many of the bytes aren't zero.
inline fn count_others(bytes: [u8]) -> Int {
  var count = 0, at: Size = 0
  while at + block_size <= bytes.size {
    count += 4 * masks.bitmask_x64(k => bytes[at + k] != 0).count_ones()
    at += 4 * block_size
  }

  count
}

// Returns a run's symbol, and the number of extra bits after it that give the exact length.
inline fn run_symbol(length: Int) -> (Int, Int) {
  require 3 <= length <= longest_run

  if length == longest_run { return (symbols - 1, 0) }
  extra = max((length - 3).bit_width() - 3, 0)
  (end_of_block + 1 + 4 * extra + ((length - 3) >> extra), extra)
}

simd fn count_symbols(bytes: [u8], edit counts: [Int; symbols]) {
  each_part(bytes, part => match part {
    :block(at) => for byte in bytes[at..at + block_size] { counts[byte] += 1 }
    :byte(byte) => counts[byte] += 1
    :run(length) => counts[run_symbol(length).0] += 1
  })
}

simd fn encode(
  bytes: [u8],
  codes: [Code],
  near: [u32; near_bytes],
  edit out: [u8],
  start: Cursor,
) -> Cursor {
  require codes.size == symbols

  var cursor = start
  table = near
  each_part(bytes, part => match part {
    :block(at) => {
      block = bytes[at..at + block_size]
      if not cursor.put_near_block(edit out, block, table) {
        cursor.put_block(edit out, block, codes)
      }
    }
    :byte(byte) => cursor.put_code(edit out, codes[byte])
    :run(length) => {
      (symbol, extra) = run_symbol(length)
      cursor.put_code(edit out, codes[symbol])

      // The 0 after the extra bits is the code for a distance of 1.
      cursor.put(edit out, u64((length - 3) & ((1 << extra) - 1)), extra + 1)
    }
  })

  cursor
}

inline fn Cursor.put_block(edit self, edit out: [u8], block: [u8], codes: [Code]) {
  require block.size == block_size, codes.size == symbols

  for at in 0..block_size by 4 {
    var bits = u64(0), length = 0
    for k in 0..4 {
      code = codes[block[at + k]]
      bits |= u64(code.bits) <<% length
      length += code.length
    }

    @put(edit out, bits, length)
  }
}

// Joins the codes in fours, eights and then sixteens. Returns false, having put nothing, if a byte
// isn't near zero or the codes are too long for that.
inline fn Cursor.put_near_block(
  edit self,
  edit out: [u8],
  block: [u8],
  near: [u32; near_bytes],
) -> Bool {
  require block.size == block_size

  if masks.bitmask_x64(k => block[k] +% near_bytes / 2 >= near_bytes) != 0 { return false }

  // Only the low byte of a sum of entries is a length. If that's too long, the bits aren't used.
  var words = [u32(0); 16], fours = [u32(0); 16], sums = [u32(0); 16]
  for k in 0..16 { words[k] = block.load_le32(4 * k) }
  for j in 0..4 {
    var entries = [u32(0); 16]
    for k in 0..16 { entries[k] = near[(words[k] >> (8 * j)) & (near_bytes - 1)] }
    for k in 0..16 { fours[k] |= (entries[k] >> 8) <<% Int(sums[k] & 31) }
    for k in 0..16 { sums[k] = sums[k] +% entries[k] }
  }

  for k in 0..16 { sums[k] &= 255 }
  if masks.bitmask_x16(k => sums[k] > most_bits / 2) != 0 { return false }

  var eights = [u64(0); 8], lengths = [u64(0); 8]
  for k in 0..8 {
    eights[k] = u64(fours[2 * k]) | (u64(fours[2 * k + 1]) <<% Int(sums[2 * k] & 63))
  }

  for k in 0..8 { lengths[k] = u64(sums[2 * k]) + u64(sums[2 * k + 1]) }

  var sixteens = [u64(0); 4], totals = [u64(0); 4], too_long = u32(0)
  for k in 0..4 {
    sixteens[k] = eights[2 * k] | (eights[2 * k + 1] <<% Int(lengths[2 * k] & 63))
  }

  for k in 0..4 { totals[k] = lengths[2 * k] + lengths[2 * k + 1] }
  for k in 0..4 {
    too_long |= if totals[k] > most_bits { u32(1) << k } else { 0 }
  }

  if too_long == 0 {
    for k in 0..4 { @put(edit out, sixteens[k], Int(totals[k])) }
  } else {
    for k in 0..8 { @put(edit out, eights[k], Int(lengths[k])) }
  }

  true
}
