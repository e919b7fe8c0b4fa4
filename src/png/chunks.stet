// The outer layer of a PNG file: a signature, and then chunks that each have a checksum.
import crc

pub const signature: [u8; 8] = [0x89, 'P', 'N', 'G', '\r', '\n', 0x1a, '\n']

pub table Problem | message: Str {
  not_png         | "it isn't a PNG file"
  truncated       | "the PNG file is cut short"
  bad_checksum    | "the PNG file is damaged: a checksum is wrong"
  bad_header      | "the PNG file is damaged: its header is invalid"
  bad_pixels      | "the PNG file is damaged: its pixels can't be read"
  unknown_chunk   | "the PNG file needs a feature that isn't in the standard"
  too_large       | "it's more than 65,535 pixels wide or high"
}

Problem is Shown {
  fn text(self) -> Text { @message }
}

pub data Chunk { kind: [u8], body: [u8] }

// Returns the chunks that come before IEND.
pub fn split(file: [u8]) -> List<Chunk> fails Problem {
  var rest = file.strip_prefix(signature) else fail :not_png
  var chunks = List<Chunk>()
  loop {
    end = 8 + Int(rest.be32(0) else fail :truncated)
    checksum = rest.be32(end) else fail :truncated
    if checksum != crc.crc32(0, rest[4..end]) { fail :bad_checksum }
    if rest[4..8] == "IEND" { return chunks }
    chunks.push(Chunk { kind: rest[4..8], body: rest[8..end] })
    rest = rest[end + 4..]
  }
}

pub fn add(edit file: List<u8>, kind: [u8], body: [u8]) {
  file.reserve(body.size + 12)
  write(kind, body, bytes => file.extend(bytes))
}

pub fn write<E>(kind: [u8], body: [u8], sink: fn([u8]) fails E) fails E {
  require kind.size == 4, body.size < 1 << 31

  sink(u32(body.size).be_bytes())
  sink(kind)
  sink(body)
  sink(crc.crc32(crc.crc32(0, kind), body).be_bytes())
}
