// The outer layer of a PNG file: a signature, and then chunks that each have a checksum.
import crc
import ./pieces { Pieces }

pub const signature: [u8; 8] = [0x89, 'P', 'N', 'G', '\r', '\n', 0x1a, '\n']

pub table Problem | message: Str {
  not_png         | "it isn't a PNG file"
  truncated       | "the PNG file is cut short"
  bad_checksum    | "the PNG file is damaged: a checksum is wrong"
  bad_header      | "the PNG file is damaged: its header is invalid"
  bad_pixels      | "the PNG file is damaged: its pixels can't be read"
  unknown_chunk   | "the PNG file needs a feature that isn't in the standard"
  too_large       | "it's more than 65,535 pixels wide or high"
}

Problem is Shown {
  fn text(self) -> Text { @message }
}

pub data Chunk { kind: [u8], body: [u8] }

// Where a chunk's body is in its file.
pub data Place { kind: List<u8>, from: Size, to: Size }

// Finds the chunks that come before IEND.
pub fn split(file: Pieces) -> List<Place> fails Problem {
  if file.bytes(0, signature.size) != signature.list() { fail :not_png }
  var places = List<Place>(), at: Size = signature.size
  loop {
    head = file.bytes(at, at + 8) else fail :truncated
    end = at + 8 + Int(head.load_be32(0))
    checksum = file.bytes(end, end + 4) else fail :truncated
    var found = u32(0)
    file.each_part(at + 4, end, part => { found = crc.crc32(found, part) })
    if checksum.load_be32(0) != found { fail :bad_checksum }
    if head[4..] == "IEND" { return places }
    places.push(Place { kind: copy head[4..], from: at + 8, to: end })
    at = end + 4
  }
}

pub fn add(edit file: List<u8>, kind: [u8], body: [u8]) {
  file.reserve(body.size + 12)
  write(kind, body, bytes => file.extend(bytes))
}

pub fn write<E>(kind: [u8], body: [u8], sink: fn([u8]) fails E) fails E {
  require kind.size == 4, body.size < 1 << 31

  sink(u32(body.size).be_bytes())
  sink(kind)
  sink(body)
  sink(crc.crc32(crc.crc32(0, kind), body).be_bytes())
}
