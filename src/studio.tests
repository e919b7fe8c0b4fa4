// Most of the studio's tests are in studio/, by subject. This file has the helpers that they share.
import random
import ./png/chunks { Chunk }
import ./png/pictures { Picture }
import ./samples { noise }

pub fn wrap(
  photo: Picture,
  measured: Bottle,
  artwork: Picture,
  marks: [Mark],
  extra: [Chunk] = [],
) -> List<u8> {
  has_alpha = photo.pixels.any(pixel => pixel[3] < 255) or photo.width % 2 == 0
  studio = Studio(pictures.open(pictures.encode(photo, has_alpha, extra)), measured)
  picture_file(studio, pictures.encode(artwork), marks)
}

pub fn studio_of(photo: Picture, measured: Bottle) -> Studio {
  Studio(pictures.open(pictures.encode(photo)), measured)
}

pub fn site_of(studio: Studio) -> read Site { studio.site }

pub fn picture_file(studio: Studio, artwork: [u8], marks: [Mark], bleed: Int = 0) -> List<u8> {
  var file = List<u8>()
  whole = pictures.open(artwork)
  wrapped = studio.wrap(Artwork.cut_from(whole, bleed) else panic("some is left"), marks, 50)
  var begun = studio.begin(bytes => file.extend(bytes))
  studio.finish(edit begun, wrapped.front, bytes => file.extend(bytes))
  file
}

test "a picture keeps the photo's color chunks" {
  var rng = random.new(1)
  srgb = concat([[0, 0, 0, 1], "sRGB", [0, 0xae, 0xce, 0x1c, 0xe9]])
  measured = bottle.parse("axis 2\nlabel 0 1\nradius 0 1\nradius 1 1")
  file = wrap(
    noise(4, 2, edit rng),
    measured,
    noise(3, 3, edit rng),
    [],
    [Chunk { kind: "sRGB", body: [0] }],
  )
  expect pictures.open(file).color_chunks == srgb
}
