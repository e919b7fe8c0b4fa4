// Makes the Huffman codes that deflate uses (RFC 1951, section 3.2.2).

pub type Length = Int where 1 <= it <= 15

// A symbol's bits, in the order that they're written: lowest first.
pub data Code { bits: u16, length: Length }

// Returns a code for each symbol, even one that wasn't counted, with at most `longest` bits.
pub fn codes_for(counts: [Int], longest: Length) -> List<Code> {
  require 2 <= counts.size <= 1 << (longest - 1)

  // The rarest symbols are counted as more and more common, until the tree is shallow enough.
  var symbols = List.filled_by(counts.size, symbol => symbol), least = counts.sum() + 1
  symbols.sort_by_int(symbol => counts[symbol])
  loop {
    depths = leaf_depths(symbols.map(symbol => max(counts[symbol] << longest, least)))
    if depths.all(depth => depth <= longest) {
      var lengths = List<Length>.filled(counts.size, 1)
      for rank, symbol in symbols { lengths[symbol] = depths[rank] }
      return canonical_codes(lengths)
    }

    least += least / 2 + 1
  }
}

// The weights rise, and so do those of the branches as they're made. So the lightest node that has
// no parent yet is always the next leaf or the next branch.
fn leaf_depths(leaves: [Int]) -> List<Int> {
  var weights = copy leaves, parents = List.filled(2 * leaves.size - 1, 0)
  var leaf = 0, branch = leaves.size
  for parent in leaves.size..parents.size {
    var weight = 0
    for _ in 0..2 {
      is_leaf = leaf < leaves.size and (branch == parent or weights[leaf] <= weights[branch])
      child = if is_leaf { leaf } else { branch }
      if is_leaf { leaf += 1 } else { branch += 1 }
      weight += weights[child]
      parents[child] = parent
    }

    weights.push(weight)
  }

  var depths = List.filled(parents.size, 0)
  for node in reverse 0..parents.size - 1 { depths[node] = depths[parents[node]] + 1 }
  depths.truncate(leaves.size)
  depths
}

fn canonical_codes(lengths: [Length]) -> List<Code> {
  var counts = [0; 16], next = [0; 16]
  for length in lengths { counts[length] += 1 }
  for length in 1..16 { next[length] = 2 * (next[length - 1] + counts[length - 1]) }
  lengths.map(length => {
    next[length] += 1
    Code { bits: u16(next[length] - 1).reverse_bits() >> (16 - length), length }
  })
}

test "the standard's example has the standard's codes" {
  expect canonical_codes([3, 3, 3, 3, 3, 2, 4, 4]).map(code => code.bits)
    == [0b010, 0b110, 0b001, 0b101, 0b011, 0b00, 0b0111, 0b1111]
}

test "a commoner symbol has a shorter code" {
  expect codes_for([10, 80, 10, 20], 7).map(code => code.length) == [3, 1, 3, 2]
}

// A decoder refuses a code that has too many patterns, or leaves one unused.
test "the codes use every pattern of bits, however uneven the counts" (powers: [u8; 40]) {
  codes = codes_for(powers.map(power => (1 << (Int(power) % 40)) - 1), 7)
  expect codes.all(code => code.length <= 7)
  expect codes.sum(code => 1 << (7 - code.length)) == 1 << 7
}
