import gzip
import random

fn flushed(edit deflater: Deflater) -> List<u8> { deflater.flush(blocks => copy blocks) }

fn expect_to_hold(blocks: [u8], bytes: [u8]) {
  var inflated = List.filled(bytes.size, u8(0))
  expect gzip.decompress_into(concat([blocks, [0x03, 0x00]]), edit inflated, :raw) == bytes.size
  expect inflated == bytes
}

// Each piece has its own kind of bytes, so the codes that were learned often suit it badly.
test "any bytes read back, wherever they're flushed or other blocks are spliced in" (seed: Int) {
  var rng = random.new(seed), deflater = Deflater(), other = Deflater()
  var bytes = List<u8>(), blocks = List<u8>()
  for _ in 0..rng.below(30) {
    (rarity, spread) = (1 << rng.below(10), 2 << rng.below(8))
    piece = List.filled_by(rng.below(1 << rng.below(13)), _ => {
      if rng.below(rarity) == 0 { u8.wrap(rng.below(spread) - spread / 2) } else { 0 }
    })

    bytes.extend(piece)
    if rng.below(4) == 0 {
      other.add(piece)
      deflater.splice(flushed(edit other))
    } else {
      deflater.add(piece)
    }

    if rng.below(4) == 0 { blocks.append(flushed(edit deflater)) }
  }

  expect_to_hold(blocks + flushed(edit deflater), bytes)
}

test "a run of each length reads back" {
  var deflater = Deflater(), bytes = List<u8>()
  for length in 0..600 {
    piece = List.filled(length, u8(0)) + [7]
    bytes.extend(piece)
    deflater.add(piece)
  }

  blocks = flushed(edit deflater)
  expect_to_hold(blocks, bytes)
  expect blocks.size < bytes.size / 30
}

test "the rarest bytes fit, with the longest codes" {
  var deflater = Deflater()
  (common, rare) = (List.filled(4000, u8(1)), List.filled_by(9000, i => u8(100 + i % 100)))
  deflater.add(common)
  deflater.add(rare)
  expect_to_hold(flushed(edit deflater), common + rare)
}

test "grain takes little more room than the library's compressor needs" {
  var rng = random.new(1), deflater = Deflater()
  grain = List.filled_by(100_000, _ => u8.wrap(rng.below(9) - rng.below(9)))
  for row in grain.chunks(5000) { deflater.add(row) }
  expect flushed(edit deflater).size < gzip.compress(grain, :raw).size * 102 / 100
}
