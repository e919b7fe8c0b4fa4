// A file's bytes, in pieces that several cores can read at once, and that can be freed one by one.

// All but the last have `piece_size` bytes. A copy shares them.
pub type Pieces { pieces: List<Frozen<List<u8>>>, piece_size: Size, pub readonly size: Size }
  where piece_size > 0

pub fn Pieces.new(take pieces: List<List<u8>>) -> Pieces {
  require pieces.size > 0
  require every i in 1..pieces.size { pieces[i].size <= pieces[i - 1].size == pieces[0].size }

  (piece_size, size) = (max(pieces[0].size, 1), pieces.sum(piece => piece.size))
  var shared = List<Frozen<List<u8>>>()
  for piece in take pieces { shared.push(Frozen.of(piece)) }
  Pieces { pieces: shared, piece_size, size }
}

// Returns the bytes from `from` on, as far as `to` or the end of their piece.
pub fn Pieces.part(self, from: Size, to: Size) -> [u8] {
  require from < to <= @size

  start = from % @piece_size
  @pieces[from / @piece_size][start..min(start + to - from, @piece_size)]
}

pub fn Pieces.each_part(self, from: Size, to: Size, handle: fn([u8])) {
  var at = from
  while at < to {
    part = @part(at, to)
    handle(part)
    at += part.size
  }
}

// Returns none if the file ends first.
pub fn Pieces.bytes(self, from: Size, to: Size) -> List<u8>? {
  if to > @size { return none }
  var bytes = List<u8>()
  @each_part(from, to, part => bytes.extend(part))
  bytes
}

// Lets go of the pieces that are wholly before `at`, which mustn't be asked for again.
pub fn Pieces.drop_before(edit self, at: Size) {
  for number in reverse 0..at / @piece_size {
    if @pieces[number].is_empty() { break }
    @pieces[number] = Frozen.of([])
  }
}

test "any bytes can be read, across pieces and after earlier ones are dropped" {
  (size, from, to) = (each(1..=7), each(0..4), each(4..=7))
  all: List<u8> = [1, 2, 3, 4, 5, 6, 7]
  var pieces = Pieces(all.chunks(size).map(piece => copy piece))
  pieces.drop_before(from)
  expect pieces.bytes(from, to) == copy all[from..to] and pieces.bytes(from, 8) is none
}
