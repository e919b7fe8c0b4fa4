// Drawn cut-outs: their hidden colors, their glass and their backdrop, and wording that falls on
// it.
import random
import ../artwork { Artwork }
import ../bottle { Bottle }
import ../level/surface { Surface }
import ../picture { Pixel }
import ../png/pictures { Picture }
import ../rays { Jar, photo_side }
import ../readability { Trouble }
import ../samples
import ../site { Site }
import ../span { Span }
import ../studio { Studio, picture_file, site_of, studio_of, wrap }
import ../turn { Turn }
import ../wording { Mark }

fn bodies_of(studio: Studio) -> [Span] { studio.bodies }

fn with_hidden_colors(picture: Picture, color: fn() -> Pixel) -> Picture {
  var changed = copy picture
  for edit pixel in changed.pixels {
    if pixel[3] == 0 { pixel[..3].copy_from(color()[..3]) }
  }

  changed
}

// Says of each pixel of the photo whether its middle is inside the jar's outline.
fn inside_outline(jar: Jar) -> List<Bool> {
  halves = List.filled_by(photo_side, y => jar.half_width(F64(y) + 0.5))
  List.filled_by(photo_side * photo_side, i => {
    (F64(i % photo_side) + 0.5 - jar.axis).abs() < halves[i / photo_side]
  })
}

// Of a clear jar, all that shows is a wall that's one pixel thick.
fn cut_out(inside: [Bool], is_clear: Bool) -> Picture {
  pixels = List<Pixel>.filled_by(inside.size, i => {
    is_wall = [-1, 1, -photo_side, photo_side].any(step => inside.get(i + step) != true)
    [120, 120, 120, if inside[i] and (is_wall or not is_clear) { 255 } else { 0 }]
  })

  Picture { width: photo_side, height: photo_side, pixels }
}

// The label may run to the jar's rim and its foot, or stop short of them.
fn with_any_label(jar: Jar, edit rng: random.Rng) -> Bottle {
  jar.measured(above: rng.below(2) * rng.below(9), below: rng.below(2) * rng.below(9))
}

// Wraps opaque artwork all the way round, and expects it on just the pixels inside the outline.
fn expect_label_only_inside(inside: [Bool], photo: Picture, measured: Bottle) {
  studio = studio_of(photo, measured)
  :tilted(tiling) = Site(measured, photo_side, photo_side) else panic("the jar is tilted")
  artwork = Picture { width: 300, height: 1, pixels: List.filled(300, [255, 0, 0, 255]) }
  for i, pixel in pictures.decode(picture_file(studio, pictures.encode(artwork), [])).pixels {
    (x, y) = (i % photo_side, i / photo_side)
    if not inside[i] { expect (x, y, pixel) == (x, y, photo.pixels[i]) }
    if inside[i] and tiling.share_at(x, y) > 0 { expect (x, y, pixel[3]) != (x, y, 0) }
  }
}

fn black_box(mark: Mark, width: Int, height: Int) -> Picture {
  pixels = List<Pixel>.filled_by(width * height, i => {
    is_inside = 0 <= i % width - mark.left < mark.width and 0 <= i / width - mark.top < mark.height
    [0, 0, 0, if is_inside { 255 } else { 0 }]
  })

  Picture { width, height, pixels }
}

fn trouble_with(mark: Mark, studio: Studio, artwork: [u8], marks: [Mark]) -> Trouble? {
  file = pictures.open(artwork)
  wrapped = studio.wrap(Artwork.cut_from(file, 0) else panic("it has no bleed"), marks, 30)
  wrapped.warnings.first_where(warning => warning.name == mark.name)?.trouble
}

fn has_ink_on_backdrop(painted: Picture, photo: Picture, reach: Int) -> Bool {
  for i, pixel in painted.pixels {
    if pixel == [255; 4] { continue }
    for down in -reach..=reach {
      for across in -reach..=reach {
        if photo.pixels.get(i + down * photo_side + across) == [0; 4] { return true }
      }
    }
  }

  false
}

test "no color that's hidden in the photo or the artwork changes what can be seen" (seed: Int) {
  var rng = random.new(seed)
  photo = samples.any_cut_out(4 + rng.below(100), 1 + rng.below(20), edit rng)
  measured = samples.any_bottle(photo, edit rng)
  artwork = samples.any_artwork(1 + rng.below(200), 1 + rng.below(8), edit rng)
  [other_photo, other_artwork] = [photo, artwork].map(picture => {
    with_hidden_colors(picture, () => samples.any_pixel(edit rng))
  }) else panic("there are two")

  one = pictures.decode(wrap(photo, measured, artwork, []))
  other = pictures.decode(wrap(other_photo, measured, other_artwork, []))
  expect with_hidden_colors(one, () => [0; 4]) == with_hidden_colors(other, () => [0; 4])
}

test "at any tilt, no color that's hidden in the photo changes what can be seen" (seed: Int) {
  set_time_limit(120s)
  var rng = random.new(seed)
  (jar, photo) = (rays.any_jar(edit rng), samples.any_cut_out(photo_side, photo_side, edit rng))
  artwork = samples.any_artwork(1 + rng.below(200), 1 + rng.below(8), edit rng)
  other_photo = with_hidden_colors(photo, () => samples.any_pixel(edit rng))
  one = pictures.decode(wrap(photo, jar.measured(), artwork, []))
  other = pictures.decode(wrap(other_photo, jar.measured(), artwork, []))
  expect with_hidden_colors(one, () => [0; 4]) == with_hidden_colors(other, () => [0; 4])
}

test "an opaque label is lit on a cut-out as it is on that photo on a white page" (seed: Int) {
  var rng = random.new(seed)
  photo = samples.any_cut_out(4 + rng.below(100), 1 + rng.below(20), edit rng)
  measured = samples.any_bottle(photo, edit rng)
  surface = Surface(measured, photo.width, photo.height)
  (girth, color) = (surface.girth(1), samples.any_pixel(edit rng, is_opaque: true))
  artwork = Picture { width: girth, height: 1, pixels: List.filled(girth, color) }
  page = Picture { ..photo, pixels: photo.pixels.map(samples.on_white_page) }
  on_cut_out = pictures.decode(wrap(photo, measured, artwork, []))
  on_page = pictures.decode(wrap(page, measured, artwork, []))
  for i, row in surface.rows {
    y = surface.top + i
    for x in row.left..row.right() {
      sides = [photo.row(y)[row.left..x + 1], photo.row(y)[x..row.right()]]
      if row.coverage(x - row.left) == 256 and sides.all(side => side.any(pixel => pixel[3] > 0)) {
        expect on_cut_out.row(y)[x] == on_page.row(y)[x]
      }
    }
  }
}

test "at any tilt, clear glass of any shape gets all of its label" (seed: Int) {
  set_time_limit(120s)
  var rng = random.new(seed)
  jar = rays.any_jar(edit rng)
  inside = inside_outline(jar)
  expect_label_only_inside(inside, cut_out(inside, is_clear: true), with_any_label(jar, edit rng))
}

test "at any tilt, a cut-out of any shape that's measured too large has no rim" (seed: Int) {
  set_time_limit(120s)
  var rng = random.new(seed)
  jar = rays.any_jar(edit rng)
  inside = inside_outline(rays.narrowed(jar, 4.0 * rng.float()))
  measured = with_any_label(jar, edit rng)
  for is_clear in [false, true] {
    expect_label_only_inside(inside, cut_out(inside, is_clear), measured)
  }
}

// The backdrop is a notch that runs in from one side of a white photo. Painting a box in black on
// the photo without its notch shows where that box falls.
test "level or tilted, wording is reported just when some of it falls on the backdrop" (seed: Int) {
  set_time_limit(120s)
  var rng = random.new(seed), jar = rays.any_jar(edit rng)
  if rng.below(2) == 0 { jar.tilt = 0.0 }
  (top, rows, depth, is_left) =
    (20 + rng.below(70), 1 << rng.below(6), rng.below(100), rng.below(2) == 0)
  notched = rays.photo_of((x, y) => {
    from_side = if is_left { x } else { photo_side - 1 - x }
    if top <= y < top + rows and from_side < depth { [0; 4] } else { [255; 4] }
  })

  [whole, cut] = [rays.photo_of((_, _) => [255; 4]), notched].map(photo => {
    studio_of(photo, jar.measured())
  }) else panic("there are two")

  // The boxes are near each other, and may be on both sides of the seam.
  (girth, height) = (site_of(whole).girth(12), 12)
  first = rng.below(girth)
  marks = List.filled_by(4, number => {
    (left, row) = ((first + rng.below(girth / 4)) % girth, rng.below(height))
    (across, down) = (min(girth - left, 4), min(height - row, 4))
    Mark {
      name: "{number}",
      left,
      top: row,
      width: 1 + rng.below(across),
      height: 1 + rng.below(down),
    }
  })

  for mark in marks {
    artwork = pictures.encode(black_box(mark, girth, height))
    trouble = trouble_with(mark, cut, artwork, marks)
    if trouble_with(mark, whole, artwork, marks) is some(other) {
      expect trouble == other
      continue
    }

    // A sliver of a box may be too thin to darken its pixel, so the pixels beside that count too.
    painted = pictures.decode(picture_file(whole, artwork, marks))
    if trouble is none {
      expect not has_ink_on_backdrop(painted, notched, reach: 0)
    } else {
      expect trouble == :on_backdrop and has_ink_on_backdrop(painted, notched, reach: 1)
    }
  }
}

test "a speck of wording is never readable on an empty photo, nor on a full one's backdrop" (
  seed: Int,
) {
  set_time_limit(120s)
  var rng = random.new(seed), jar = rays.any_jar(edit rng)
  if rng.below(4) == 0 { jar.tilt = 0.0 }
  for opacity in [u8(0), 255] {
    photo = rays.photo_of((_, _) => [9, 9, 9, opacity])
    studio = studio_of(photo, jar.measured())
    girth = site_of(studio).girth(3000)
    turn = Turn([], girth, girth)
    for _ in 0..300 {
      left = girth / 4 + rng.below(girth / 2)
      mark = Mark { name: "speck", left, top: rng.below(3000), width: 1, height: 1 }
      trouble = site_of(studio).check(mark, turn, bodies_of(studio), 3000, 0)
      expect if opacity == 0 { trouble is not none } else { trouble != :on_backdrop }
    }
  }
}
