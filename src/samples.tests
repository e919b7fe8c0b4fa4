// Draws the photos, bottles and artwork on which the tests compare the program with src/plain.
import random
import ./bottle { Bottle }
import ./front { Front }
import ./level/surface { Surface }
import ./light { Light }
import ./lighting { Glint }
import ./lighting/shading
import ./picture { Pixel, Samples }
import ./png/pictures { Picture }
import ./turn { Turn }

pub fn gray(level: Int) -> Pixel { [u8(level), u8(level), u8(level), 255] }

// Channels are often at their ends, and so is the opacity.
pub fn any_pixel(edit rng: random.Rng, is_opaque: Bool = false) -> Pixel {
  var pixel = [u8(255); 4]
  for k in 0..3 { pixel[k] = u8((rng.below(320) - 32).clamp(0, 255)) }
  if not is_opaque { pixel[3] = u8((rng.below(768) - 128).clamp(0, 255)) }
  pixel
}

// Every byte is random. The opacity is drawn below `opacities` and then held to 255, so with 512,
// half of the pixels are opaque.
pub fn noise(width: Int, height: Int, edit rng: random.Rng, opacities: Int = 256) -> Picture {
  pixels = List<Pixel>.filled_by(width * height, _ => {
    opacity = min(rng.below(opacities), 255)
    [u8(rng.below(256)), u8(rng.below(256)), u8(rng.below(256)), u8(opacity)]
  })

  Picture { width, height, pixels }
}

// Upright stripes of any widths and colors, with no grain, a little or nothing else.
pub fn any_photo(width: Int, height: Int, edit rng: random.Rng) -> Picture {
  (body, grain) = (any_pixel(edit rng, true), [0, 2, 8, 255][rng.below(4)])
  var columns = List.filled(width, body)
  is_opaque = rng.below(3) > 0
  for _ in 0..rng.below(5) {
    from = rng.below(width)
    to = min(from + 1 + rng.below(width.ceil_div(1 << rng.below(4))), width)
    columns[from..to].fill(any_pixel(edit rng, is_opaque))
  }

  pixels = List.filled_by(width * height, i => {
    var pixel = columns[i % width]
    for k in 0..3 {
      pixel[k] = u8((pixel[k] + rng.below(2 * grain + 1) - grain).clamp(0, 255))
    }

    pixel
  })

  Picture { width, height, pixels }
}

// The same, with a few stretches of each row at any opacity. They're often fully transparent, and
// often run in from a side.
pub fn any_cut_out(width: Int, height: Int, edit rng: random.Rng) -> Picture {
  var pixels = any_photo(width, height, edit rng).pixels
  for y in 0..height {
    for _ in 0..rng.below(6) {
      size = 1 + rng.below(width.ceil_div(1 << rng.below(4)))
      from = (rng.below(2 * width) - width / 2).clamp(0, width - size)
      opacity = u8(rng.below(2) * rng.below(256))
      for edit pixel in pixels.chunk(y, width)[from..from + size] { pixel[3] = opacity }
    }
  }

  Picture { width, height, pixels }
}

// Its side may be straight, tapered, or jump about from row to row.
pub fn any_bottle(photo: Picture, edit rng: random.Rng) -> Bottle {
  require photo.width >= 4

  axis = 128 * photo.width - rng.below(2) * rng.below(64 * photo.width)
  (widest, step) = (256 + (axis - 256) / (1 + rng.below(2)), [1, photo.height][rng.below(2)])
  (top, flare) = (rng.below(photo.height) / 2, rng.below(widest - 255) >> rng.below(10))
  bottom = photo.height - rng.below(photo.height - top) / 2
  var text = "axis {F64(axis) / 256.0}\nlabel {top} {bottom}\n"
  for i in 0..=photo.height / step {
    text.add("radius {i * step} {F64(widest - rng.below(flare + 1)) / 256.0}\n")
  }

  bottle.parse(text) catch e { panic("{e}") }
}

// Boxes, rules and specks on a ground, any of which may be partly or wholly transparent.
pub fn any_artwork(width: Int, height: Int, edit rng: random.Rng) -> Picture {
  var pixels = List.filled(width * height, any_pixel(edit rng))
  for _ in 0..rng.below(1 << rng.below(6)) {
    (color, is_speckled) = (any_pixel(edit rng), rng.below(4) == 0)
    (left, top) = (rng.below(width) * rng.below(2), rng.below(height))
    right = min(left + 1 + (rng.below(2 * width) >> rng.below(6)), width)
    for y in top..=top + rng.below(height - top) {
      for x in left..right {
        pixels[y * width + x] = if is_speckled { any_pixel(edit rng) } else { color }
      }
    }
  }

  Picture { width, height, pixels }
}

// A label on a level camera's bottle.
pub data Wrapping { bottle: Bottle, surface: Surface, artwork: Picture, turn: Turn }

pub fn any_wrapping(photo: Picture, artwork_height: Int, edit rng: random.Rng) -> Wrapping {
  any_wrapping_of(any_bottle(photo, edit rng), photo, artwork_height, edit rng)
}

// The artwork may be short or overlap itself, and any of its columns may face the camera.
pub fn any_wrapping_of(
  measured: Bottle,
  photo: Picture,
  artwork_height: Int,
  edit rng: random.Rng,
) -> Wrapping {
  surface = Surface(measured, photo.width, photo.height) catch e { panic("{e}") }
  girth = surface.girth(artwork_height)
  artwork = any_artwork(1 + rng.below(min(2 * girth, 1000)), artwork_height, edit rng)
  Wrapping { bottle: measured, surface, turn: any_turn(artwork, girth, edit rng), artwork }
}

pub fn any_turn(artwork: Picture, girth: Int, edit rng: random.Rng) -> Turn {
  Turn { girth, outer_width: min(artwork.width, girth), middle: rng.below(2 * girth) }
}

// Surrounds artwork with a margin, which may be anything or may carry its edges on outward.
pub fn with_bleed(label: Picture, bleed: Int, edit rng: random.Rng) -> Picture {
  (width, height) = (label.width + 2 * bleed, label.height + 2 * bleed)
  (margin, carries_on) = (any_artwork(width, height, edit rng), rng.below(3) == 0)
  pixels = List.filled_by(width * height, i => {
    (x, y) = (i % width - bleed, i / width - bleed)
    nearest = (x.clamp(0, label.width - 1), y.clamp(0, label.height - 1))
    if carries_on or nearest == (x, y) { label.row(nearest.1)[nearest.0] } else { margin.pixels[i] }
  })

  Picture { width, height, pixels }
}

pub fn front_of(artwork: Picture, turn: Turn) -> Front {
  var front = Front(turn)
  for y in 0..artwork.height { front.add_row(artwork.row(y)) }
  front
}

pub fn bytes_of(pixels: [Pixel], count: Samples) -> List<u8> {
  pixels.flat_map(pixel => copy pixel[..count])
}

// One row's lighting, which a Lit only borrows.
pub data Measured { shades: List<Light>, glints: List<Glint> }

pub fn lits_of(photo: Picture, surface: Surface, count: Samples = 4) -> List<Measured> {
  splits = List.filled_by(surface.rows.size, i => {
    row = surface.rows[i]
    lighting.split_row(
      bytes_of(photo.row(surface.top + i)[row.left..row.right()], count),
      count,
      row,
    )
  })

  shades = shading.shades(surface.rows, splits.map(split => split.mattes))
  List.filled_by(splits.size, i => Measured { shades: shades[i], glints: splits[i].glints })
}

pub fn overlap(a: F64, b: F64, c: F64, d: F64) -> F64 { max(min(b, d) - max(a, c), 0.0) }

pub fn decoded(code: u8) -> F64 {
  if code <= 10 { F64(code) / 3294.6 } else { ((F64(code) + 14.025) / 269.025).pow(2.4) }
}

pub fn encoded(share: F64) -> F64 {
  if share <= 0.0031308 { share * 3294.6 } else { 269.025 * share.pow(1.0 / 2.4) - 14.025 }
}

pub fn on_white_page(pixel: Pixel) -> Pixel {
  opacity = F64(pixel[3]) / 255.0
  var seen = [u8(255); 4]
  for k in 0..3 {
    seen[k] = u8((F64(pixel[k]) * opacity + 255.0 * (1.0 - opacity) + 0.5).to_int_clamped(0, 255))
  }

  seen
}

// The amount of light in a color, by the sRGB standard.
pub fn luminance(color: Pixel) -> F64 {
  0.2126 * decoded(color[0]) + 0.7152 * decoded(color[1]) + 0.0722 * decoded(color[2])
}
