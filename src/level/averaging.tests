import random
import ../bottle
import ../light
import ../picture { alpha }
import ../plain/front as plain_front
import ../plain/ink as plain_ink
import ../png/pictures { Picture }
import ../samples { Wrapping }
import ../turn { Turn }
import ./surface { Surface }

fn inks_of(front: Front, row: Row, label_length: Size) -> List<Ink> {
  var inks = List<Ink>()
  for stroke in average(front, row, label_length) { inks.grow_to(stroke.end, stroke.ink) }
  inks
}

// An ink has 16 bits, so this sees differences that a finished picture would usually hide.
test "every ink is exactly the plain version's" (seed: Int) {
  var rng = random.new(seed)
  photo = samples.any_photo(4 + rng.below(1 << rng.below(9)), 1 + rng.below(12), edit rng)
  height = 1 + rng.below(1 << rng.below(6))
  Wrapping { surface, artwork, turn, .. } = samples.any_wrapping(photo, height, edit rng)
  (front, plain) = (samples.front_of(artwork, turn), plain_front.Front(artwork, turn))
  for row in surface.rows {
    expect inks_of(front, row, surface.length) == plain_ink.average(plain, row, surface.length)
  }
}

const jar = "axis 30.3\nradius 0 29\nradius 7 20.5\nlabel 0 7"

// Returns the inks of each row, for artwork that's repeated until it goes all the way around.
fn wrapped(height: Int, pattern: fn(Int, Int) -> Pixel) -> List<List<Ink>> {
  surface = Surface(bottle.parse(jar), 60, 7)
  width = surface.girth(height).round_up(2)  // So that stripes alternate across the seam too.
  pixels = List.filled_by(width * height, i => pattern(i % width, i / width))
  turn = Turn { girth: width, outer_width: width, middle: 3 }
  front = samples.front_of(Picture { width, height, pixels }, turn)
  surface.rows.map(row => inks_of(front, row, surface.length))
}

test "a flat color is the same everywhere, even across the seam" (red: u8, green: u8, blue: u8) {
  expected = [light.from_srgb(red), light.from_srgb(green), light.from_srgb(blue), light.full]
  for inks in wrapped(each(1, 7, 30), (_, _) => [red, green, blue, 255]) {
    expect inks.all(ink => ink == expected)
  }
}

test "fine stripes become half of the light" {
  are_upright = each(true, false)
  rows = wrapped(150, (x, y) => {
    if (if are_upright { x } else { y }) % 2 == 0 { [255; 4] } else { [0, 0, 0, 255] }
  })

  // Each pixel covers more than 12 stripes, so one stripe more or less changes it by under 5%.
  for inks in rows {
    expect inks.all(ink => 45 <= Int(ink[0]) * 100 / light.full < 55)
  }
}

test "a hairline is never skipped, wherever it is on the front" {
  for line in 0..78 {
    for inks in wrapped(20, (x, _) => if x == line { [255; 4] } else { [0, 0, 0, 255] }) {
      expect inks.any(ink => ink[0] > 0)
    }
  }
}

test "the color of a transparent pixel doesn't bleed" {
  for inks in wrapped(30, (x, _) => if x % 2 == 0 { [0, 0, 255, 255] } else { [255, 255, 0, 0] }) {
    expect inks.all(ink => ink[0] == 0 and ink[1] == 0 and ink[2] == ink[alpha])
  }
}
