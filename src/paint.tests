import math { tau }
import random
import ./cutout { is_backdrop }
import ./front { Front }
import ./level/averaging
import ./level/painter as level_painter
import ./level/surface { Surface }
import ./picture { on_white }
import ./plain/front as plain_front
import ./plain/ink as plain_ink
import ./plain/lighting as plain_lighting
import ./plain/paint as plain_paint
import ./png/pictures { Picture }
import ./samples { Wrapping, decoded, encoded, gray, luminance, noise, overlap }
import ./tilted/painter as tilted_painter
import ./tilted/tiling { Share }
import ./turn { Turn }

const photo_width = 40

// A bottle with straight sides, whose label is all of the photo's 4 rows.
data Jar { axis: F64, top_radius: F64, flare: F64 }

fn Jar.surface(self) -> Surface {
  radii = "radius 0 {@top_radius}\nradius 4 {@top_radius + 4.0 * @flare}"
  Surface(bottle.parse("axis {@axis}\nlabel 0 4\n{radii}"), photo_width, 4)
}

fn photo_of(color: fn(Int) -> Pixel) -> Picture {
  Picture { width: photo_width, height: 4, pixels: List.filled_by(4 * photo_width, color) }
}

fn wrap(photo: Picture, jar: Jar, artwork: Picture, middle: Int) -> List<Pixel> {
  surface = jar.surface()
  girth = surface.girth(artwork.height)
  turn = Turn { girth, outer_width: min(artwork.width, girth), middle }
  label_rows(photo, surface, samples.front_of(artwork, turn), 4, Ground.bare())
}

// Returns the photo's rows from the label's top to its bottom, with the label on them.
fn label_rows(
  photo: Picture,
  surface: Surface,
  front: Front,
  count: Samples,
  ground: Ground,
) -> List<Pixel> {
  var pixels = copy photo.rows(surface.top, surface.bottom())
  for i, measured in samples.lits_of(photo, surface, count) {
    (row, lit) = (surface.rows[i], Lit { shades: measured.shades, glints: measured.glints })
    edit on_bottle = pixels.chunk(i, photo.width)[row.left..row.right()]
    bare = samples.bytes_of(on_bottle, count)
    var painted = List.filled(bare.size, u8(99))
    body = cutout.body_of(samples.bytes_of(photo.row(surface.top + i), count), count, row.columns())
    level_painter.paint_row(
      edit painted,
      bare,
      count,
      row,
      body,
      averaging.average(front, row, surface.length),
      lit,
      ground,
    )
    for x, edit pixel in on_bottle { pixel[..count].copy_from(painted.chunk(x, count)) }
  }

  pixels
}

test "with a ground or without, every pixel is exactly src/plain's" (seed: Int, count: Samples) {
  var rng = random.new(seed)
  var photo = samples.any_cut_out(4 + rng.below(100), 1 + rng.below(8), edit rng)
  if count == 3 {
    for edit pixel in photo.pixels { pixel[alpha] = 255 }
  }

  Wrapping { surface, artwork, turn, .. } = samples.any_wrapping(photo, 1 + rng.below(8), edit rng)
  lits = plain_lighting.measure(photo, surface)
  plain = plain_paint.label_rows(photo, surface, lits, plain_front.Front(artwork, turn))
  front = samples.front_of(artwork, turn)
  expect label_rows(photo, surface, front, count, Ground(front)) == plain
  expect label_rows(photo, surface, front, count, Ground.bare()) == plain
}

// This version works in floats, and visits every pixel of the artwork for each of the photo's.
// It's for an evenly lit gray bottle.
fn plain_pixel(jar: Jar, artwork: Picture, middle: F64, x: F64, y: F64) -> [F64; 3] {
  radius = jar.top_radius + jar.flare * (y + 0.5)
  covered = overlap(x, x + 1.0, jar.axis - radius, jar.axis + radius)
  if covered == 0.0 { return [120.0; 3] }

  girth = plain_girth(jar, artwork.height)
  left = middle + girth * ((x - jar.axis) / radius).clamp(-1.0, 1.0).asin() / tau
  right = middle + girth * ((x + 1.0 - jar.axis) / radius).clamp(-1.0, 1.0).asin() / tau
  (top, bottom) = (y * F64(artwork.height) / 4.0, (y + 1.0) * F64(artwork.height) / 4.0)

  var mixed = [decoded(120); 3]
  for i, pixel in artwork.pixels {
    (column, row) = (F64(i % artwork.width), F64(i / artwork.width))
    if column >= girth { continue }
    across = [-girth, 0.0, girth].sum(lap => overlap(column + lap, column + lap + 1.0, left, right))
    share = across / (right - left) * overlap(row, row + 1.0, top, bottom) / (bottom - top)
    for k in 0..3 {
      mixed[k] += covered * share * F64(pixel[3]) / 255.0 * (decoded(pixel[k]) - decoded(120))
    }
  }

  [encoded(mixed[0]), encoded(mixed[1]), encoded(mixed[2])]
}

fn plain_girth(jar: Jar, artwork_height: Int) -> F64 {
  widest = jar.top_radius + max(0.5 * jar.flare, 3.5 * jar.flare)
  (tau * widest * F64(artwork_height) / (4.0 * (1.0 + jar.flare * jar.flare).sqrt())).ceil()
}

// These lengths and slopes are exact in 256ths of a pixel, so both versions see the same bottle.
fn any_jar(edit rng: random.Rng) -> Jar {
  Jar {
    axis: 19.0 + F64(rng.below(32)) / 16.0,
    top_radius: 9.0 + F64(rng.below(32)) / 16.0,
    flare: [0.0, 0.75, -0.75, 1.875, -1.875][rng.below(5)],
  }
}

type ArtworkHeight = Int where 1 <= it <= 9

test "every pixel is within one level of the version in floats" (
  seed: Int,
  width: u8,
  height: ArtworkHeight,
  choice: u16,
) {
  var rng = random.new(seed)
  jar = any_jar(edit rng)
  artwork = noise(Int(width) % 150 + 1, height, edit rng, opacities: 512)
  middle = Int(choice) % (2 * jar.surface().girth(height))
  for i, pixel in wrap(photo_of(_ => gray(120)), jar, artwork, middle) {
    plain = plain_pixel(jar, artwork, F64(middle) / 2.0, F64(i % photo_width), F64(i / photo_width))
    for k in 0..3 { expect (F64(pixel[k]) - plain[k]).abs() < 1.0 }
  }
}

// Returns a pixel with some ink on top of it, before it's rounded. `covered` is the bottle's share.
fn plain_layers(photographed: Pixel, ink: Ink, covered: F64, lit: plain_lighting.Lit) -> [F64; 4] {
  full = F64(light.full)
  (inked, photo_opacity) = (F64(ink[alpha]) / full, F64(photographed[alpha]) / 255.0)
  opacity = covered * inked + (1.0 - covered * inked) * photo_opacity
  var mixed = [255.0 * opacity; 4]
  for k in 0..3 {
    bare = photo_opacity * decoded(photographed[k])
    lit_ink = (F64(ink[k]) * F64(lit.shade) / full + inked * F64(lit.shine[k])) / full
    white_light = inked + (1.0 - inked) * photo_opacity
    on_bottle = min(lit_ink + (1.0 - inked) * bare, white_light)
    mixed[k] = encoded((covered * on_bottle + (1.0 - covered) * bare) / opacity)
  }

  mixed
}

// The ink and the light in each pixel are src/plain's, so this is only about how they're layered.
test "on any cut-out, the label lies on top of the photo and leaves the backdrop" (seed: Int) {
  var rng = random.new(seed)
  photo = samples.any_cut_out(4 + rng.below(100), 1 + rng.below(8), edit rng)
  Wrapping { surface, artwork, turn, .. } = samples.any_wrapping(photo, 1 + rng.below(8), edit rng)
  front = samples.front_of(artwork, turn)
  labeled = label_rows(photo, surface, front, 4, each(Ground(front), Ground.bare()))
  for y, lits in plain_lighting.measure(photo, surface) {
    row = surface.rows[y]
    bare = photo.row(surface.top + y)[row.left..row.right()]
    inks = plain_ink.average(plain_front.Front(artwork, turn), row, surface.length)
    for x, pixel in labeled.chunk(y, photo.width)[row.left..row.right()] {
      is_backdrop = [bare[..x + 1], bare[x..]].any(run => run.all(seen => seen[alpha] == 0))
      if is_backdrop or inks[x][alpha] == 0 {
        expect pixel == bare[x]
      } else {
        mixed = plain_layers(bare[x], inks[x], F64(row.coverage(x)) / 256.0, lits[x])
        expect (F64(pixel[alpha]) - mixed[alpha]).abs() < 0.500001
        for k in 0..3 { expect (F64(pixel[k]) - mixed[k]).abs() < 1.0 }
      }
    }
  }
}

test "repainting the back changes nothing" (seed: Int, height: ArtworkHeight, choice: u16) {
  var rng = random.new(seed)
  (jar, photo) = (any_jar(edit rng), noise(photo_width, 4, edit rng, opacities: 512))
  girth = jar.surface().girth(height)
  artwork = noise(girth, height, edit rng, opacities: 512)
  middle = Int(choice) % (2 * girth)
  var repainted = copy artwork
  for i in 0..artwork.pixels.size {
    // A column is on the back if both of its edges are a quarter turn or more from the middle.
    is_behind = [i % girth, i % girth + 1].all(edge => {
      girth <= 2 * (2 * edge - middle).floor_mod(2 * girth) <= 3 * girth
    })

    if is_behind { repainted.pixels[i] = [255, 0, 255, 255] }
  }

  expect repainted != artwork
  expect wrap(photo, jar, repainted, middle) == wrap(photo, jar, artwork, middle)
}

const can = Jar { axis: 20.0, top_radius: 16.0, flare: 0.0 }

fn flat(width: Int, color: Pixel) -> Picture {
  Picture { width, height: 4, pixels: List.filled(4 * width, color) }
}

test "only the pixels under a short label change" (seed: Int) {
  var rng = random.new(seed)
  photo = noise(photo_width, 4, edit rng, opacities: 512)

  // 16 columns are half a radian to each side, which is 7.6 pixels.
  for i, pixel in wrap(photo, can, flat(16, gray(120)), 16) {
    if not (12 <= i % photo_width < 28) { expect pixel == photo.pixels[i] }
    expect pixel[alpha] >= photo.pixels[i][alpha]
  }

  expect wrap(photo, can, flat(101, [9, 9, 9, 0]), 101) == photo.pixels
}

test "a highlight shines on black ink" {
  photo = photo_of(i => if i % photo_width == 12 { [255; 4] } else { [60, 30, 0, 255] })
  painted = wrap(photo, can, flat(101, [0, 0, 0, 255]), 101)
  expect painted[11..14] == [[0, 0, 0, 255], [254, 254, 254, 255], [0, 0, 0, 255]]
}

test "a shadow falls on white ink" {
  photo = photo_of(i => if i % photo_width < 24 { gray(200) } else { gray(120) })
  painted = wrap(photo, can, flat(101, [255; 4]), 101)
  expect painted[23..25] == [[255; 4], [157, 157, 157, 255]]
}

// This bottle fills the photo.
const wide_can = Jar { axis: 20.0, top_radius: 20.0, flare: 0.0 }
const black: Pixel = [0, 0, 0, 255]
const white: Pixel = [255; 4]

// Returns a row of a label in one ink, on a bottle with one color in each column.
fn lit_label(ink: Pixel, columns: [Pixel], jar: Jar = wide_can) -> List<Pixel> {
  painted = wrap(photo_of(i => columns[i % photo_width]), jar, flat(101, ink), 101)
  copy painted[..photo_width]
}

// Channels are often at their ends, or nearly, since that's where a photo is hardest to read.
fn any_color(edit rng: random.Rng) -> Pixel { samples.any_pixel(edit rng, is_opaque: true) }

fn is_neutral(color: Pixel) -> Bool { color[0] == color[1] and color[1] == color[2] }

fn striped(body: Pixel, stripe: Pixel, from: Int, to: Int) -> List<Pixel> {
  List.filled_by(photo_width, x => if from <= x < to { stripe } else { body })
}

test "a streak of any color that's no brighter than the bottle only shades it" (seed: Int) {
  var rng = random.new(seed)
  (one, other) = (any_color(edit rng), any_color(edit rng))
  (body, streak) = if luminance(one) >= luminance(other) { (one, other) } else { (other, one) }
  width = 1 + rng.below(photo_width - 1)
  from = rng.below(photo_width - width + 1)
  columns = striped(body, streak, from, from + width)
  expect lit_label(black, columns)[from..from + width].all(pixel => pixel == black)
  expect lit_label(white, columns)[from..from + width].all(pixel => is_neutral(pixel))
}

// A color is a mix of white and another if each channel is the same amount of light plus the same
// share of the other's. `tinted` may be off by a level in each channel, since it was rounded.
fn is_mix_of_white_and(color: Pixel, tinted: Pixel) -> Bool {
  [low, middle, high] = [0, 1, 2].sorted_by(k => color[k]) else panic("there are three")
  if color[low] == color[high] { return is_neutral(tinted) }

  least = [0, 1, 2].map(k => decoded(tinted[k].saturating_sub(1)))
  most = [0, 1, 2].map(k => decoded(tinted[k].saturating_add(1)))
  seen = [0, 1, 2].map(k => decoded(color[k]))
  along = (seen[middle] - seen[low]) / (seen[high] - seen[low])
  has_its_hue = least[middle] <= most[low] + along * (most[high] - most[low])
    and most[middle] >= least[low] + along * (least[high] - least[low])
  is_no_deeper = most[low] * seen[high] >= least[high] * seen[low]
  tinted[low] <= tinted[middle] <= tinted[high] and has_its_hue and is_no_deeper
}

// The photo is stripes of any widths and colors, and the horizons may cross a pixel.
test "black ink only ever takes on the color that the photo has there" (seed: Int) {
  var rng = random.new(seed), columns = List<Pixel>()
  while columns.size < photo_width {
    columns.grow_by(1 + rng.below(1 << rng.below(5)), any_color(edit rng))
  }

  jar = Jar { ..wide_can, top_radius: 20.0 - F64(rng.below(4)) / 4.0 }
  for x, pixel in lit_label(black, columns, jar) {
    expect is_mix_of_white_and(columns[x], pixel)
    expect [0, 1, 2].all(k => pixel[k] <= columns[x][k])
  }
}

// The highlight adds white light, more toward its middle, until the camera clips it.
test "a white highlight with soft edges is white or gray on a bottle of any color" (seed: Int) {
  var rng = random.new(seed)
  body = any_color(edit rng)
  var columns = List.filled(photo_width, body)
  for i, added in [0.05, 0.2, 0.5, 1.0, 0.7, 0.3, 0.1] {
    for k in 0..3 {
      columns[10 + i][k] = u8((encoded(decoded(body[k]) + added) + 0.5).to_int_clamped(0, 255))
    }
  }

  label = lit_label(black, columns)
  for x in 10..17 { expect is_mix_of_white_and(columns[x], label[x]) }
  expect is_neutral(label[13])

  // Shine is light that the photo has gained, and a bottle that's nearly white has little to gain.
  if luminance(body) < 0.8 { expect label[13][0] >= 89 }
  if luminance(body) < 0.7 { expect label[13][0] >= 120 }
  if body.any(level => level <= 190) { expect label[13][0] >= 150 }
}

test "a white highlight is neutral on pale lavender, and as bright as the bottle leaves room for" {
  expect lit_label(black, striped([226, 222, 253, 255], white, 12, 16))[14] == [115, 115, 115, 255]
}

test "a white highlight shows on lemon yellow, which is nearly as bright" {
  shine = lit_label(black, striped([255, 255, 0, 255], white, 12, 16))[14]
  expect is_neutral(shine) and shine[0] >= 150
}

// Returns a dim color, and one with from `least` to `most` times its light.
fn dim_and_bright(least: F64, most: F64, edit rng: random.Rng) -> (Pixel, Pixel) {
  loop {
    (dim, bright) = (any_color(edit rng), any_color(edit rng))
    if least * luminance(dim) <= luminance(bright) < most * luminance(dim) { return (dim, bright) }
  }
}

test "a band within the limit shines, and the label beside it keeps its color" (seed: Int) {
  var rng = random.new(seed)
  (body, band) = dim_and_bright(3.0, each(3.1, 1e6), edit rng)
  width = 1 + rng.below(photo_width / 2 - 1)
  from = 1 + rng.below(photo_width - width - 1)
  columns = striped(body, band, from, from + width)
  (on_black, on_white) = (lit_label(black, columns), lit_label(white, columns))
  for x in 0..photo_width {
    expect on_white[x].all(level => level >= 230)
    if from <= x < from + width {
      expect on_black[x][..3].any(level => decoded(level) >= luminance(band) / 2.0)
    } else {
      expect on_black[x] == black
    }
  }
}

test "a band with soft edges is a highlight all the way across" (body: u8) {
  // It rises in a bell, from columns 8 and 26 to at least four times the bottle's light.
  (base, rise) = (decoded(body / 2), max(3.0 * decoded(body / 2), each(0.0, 0.3, 0.7)))
  columns = List<Pixel>.filled_by(photo_width, x => {
    bell = if 8 < x < 26 { (1.0 - (tau * F64(x - 8) / 18.0).cos()) / 2.0 } else { 0.0 }
    level = u8((encoded(base + rise * bell) + 0.5).to_int_clamped(0, 255))
    [level, level, level, 255]
  })

  expect lit_label(white, columns).all(pixel => pixel[0] >= 230)
  expect decoded(lit_label(black, columns)[17][0]) >= 0.8 * rise
}

type LitBand = faint | faint_on_one_side | to_the_edge | over_half

test "a broad band that's outside the limit is shading" (seed: Int, kind: LitBand) {
  var rng = random.new(seed)
  is_faint = kind is :faint | :faint_on_one_side
  (body, band) = dim_and_bright(1.1, if is_faint { 2.0 } else { 1e6 }, edit rng)
  width = if kind is :over_half { 21 + rng.below(19) } else { 10 + rng.below(10) }
  from = if kind is :to_the_edge { 0 } else { 1 + rng.below(photo_width - width) }
  var columns = striped(body, band, from, from + width)
  if kind is :faint_on_one_side { columns[from + width..].fill(black) }

  is_mirrored = rng.below(2) == 0
  if is_mirrored { columns.reverse() }
  expect lit_label(black, columns).all(pixel => pixel == black)
  for x, pixel in lit_label(white, columns) { expect (pixel == white) == (columns[x] == band) }
}

test "whatever share of each pixel the label covers, it's exactly src/plain's" (
  seed: Int,
  count: Samples,
) {
  var rng = random.new(seed)
  photo = samples.any_cut_out(4 + rng.below(100), 1, edit rng)
  Wrapping { surface, artwork, turn, .. } = samples.any_wrapping(photo, 4, edit rng)
  (row, front) = (surface.rows[0], samples.front_of(artwork, turn))
  (strokes, measured) =
    (averaging.average(front, row, surface.length), samples.lits_of(photo, surface, count)[0])
  shares = List<Share>.filled_by(row.width(), _ => u16((rng.below(768) - 256).clamp(0, subpixels)))
  bare = samples.bytes_of(photo.row(0)[row.left..row.right()], count)
  var painted = List.filled(bare.size, u8(99)), inks = List<Ink>()
  lit = Lit { shades: measured.shades, glints: measured.glints }
  tilted_painter.paint_row(edit painted, bare, count, shares, strokes, lit, Ground(front))
  for stroke in strokes { inks.grow_to(stroke.end, stroke.ink) }
  for x, share in shares {
    var expected = pixel_at(bare, count, x)
    if share > 0 {
      shine = lit.glints.first_where(glint => glint.x == x)?.shine else no_shine
      expected = plain_paint.paint_pixel(expected, inks[x], share, plain_lighting.Lit {
        shade: lit.shades[x],
        shine,
      })
    }

    expect pixel_at(painted, count, x) == expected
  }
}
