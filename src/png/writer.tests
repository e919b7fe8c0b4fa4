import random
import ../picture { Picture }
import ./pictures
import ./reader

type Small = Int where 1 <= it <= 40

fn noise(width: Side, height: Side, has_alpha: Bool, seed: Int) -> Picture {
  var rng = random.new(seed)
  pixels = List<Pixel>.filled_by(width * height, _ => {
    opacity = if has_alpha { rng.below(256) } else { 255 }
    [u8(rng.below(256)), u8(rng.below(4)), u8(rng.below(256)), u8(opacity)]
  })

  Picture { width, height, pixels }
}

test "a picture reads back, wherever its strips meet" (
  width: Small,
  height: Small,
  cut: u8,
  has_alpha: Bool,
  seed: Int,
) {
  picture = noise(width, height, has_alpha, seed)
  format = Format { width, height, has_alpha, color_chunks: [] }
  at = Int(cut) % (height + 1) * width
  (upper, lower) = (format.compress(picture.pixels[..at]), format.compress(picture.pixels[at..]))
  expect pictures.decode(format.assemble([upper, lower])) == picture
}

test "a picture with several strips reads back, with its color chunks" {
  picture = noise(700, 400, false, 1)
  var color_chunks = List<u8>()
  chunks.add(edit color_chunks, "sRGB", [0])
  format = Format { width: 700, height: 400, has_alpha: false, color_chunks }
  strips = format.compress(picture.pixels)
  expect strips.size == 3
  file = format.assemble([strips])
  expect pictures.decode(file) == picture and reader.Png(file).color_chunks == color_chunks
}

test "checksums are joined" (first: List<u8>, second: List<u8>) {
  joined = join_adlers(gzip.adler32(first), gzip.adler32(second), second.size)
  expect joined == gzip.adler32(first + second)
}
