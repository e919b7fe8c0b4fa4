import random
import ./png/pictures { Picture }
import ./samples

fn size_left(width: Side, height: Side, bleed: Bleed) -> (Int, Int)? {
  pixels = List<Pixel>.filled(width * height, [0; 4])
  file = pictures.open(pictures.encode(Picture { width, height, pixels }))
  left = try Artwork.cut_from(file, bleed)
  (left.width, left.height)
}

test "the bleed comes off all four sides, and may leave nothing" {
  expect size_left(9, 7, 0) == (9, 7)
  expect size_left(9, 7, 3) == (3, 1)
  expect size_left(9, 6, 3) is none
  expect size_left(6, 9, 3) is none
  expect size_left(9, 7, 32_767) is none
}

test "the top row isn't called a repeat of the bleed above it" {
  file =
    pictures.open(pictures.encode(Picture { width: 5, height: 5, pixels: List.filled(25, [9; 4]) }))
  var repeats = List<Bool>()
  left = Artwork.cut_from(file, 1) else panic("there's some left")
  left.each_row(3, (_, is_repeat) => repeats.push(is_repeat))
  expect repeats == [false, true, true]
}

test "from any kind of file, the rows are those inside the bleed" (seed: Int) {
  var rng = random.new(seed)
  (bleed, width, height) = (rng.below(10), 1 + rng.below(20), 1 + rng.below(20))
  whole = samples.any_artwork(width + 2 * bleed, height + 2 * bleed, edit rng)
  (file, wanted) = (pictures.open(pictures.any_file(whole, edit rng)), 1 + rng.below(width))
  var rows = List<List<Pixel>>()
  left = Artwork.cut_from(file, bleed) else panic("there's some left")
  left.each_row(wanted, (pixels, is_repeat) => {
    expect not is_repeat or rows.last() == copy pixels
    rows.push(pixels)
  })

  expect rows == List.filled_by(height, y => copy whole.row(bleed + y)[bleed..bleed + wanted])
}
