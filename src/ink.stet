// The ink that a label lays on a pixel, and the sums that either camera averages it from.
import ./angles { full_turn }
import ./front { Patch }
import ./light
import ./picture { Pixel, alpha }

// The light that a piece of label reflects in red, green and blue, and then its opacity, all from 0
// to `light.full`. The colors are already multiplied by the opacity.
pub type Ink = [u16; 4]

pub const no_ink: Ink = [0; 4]

// Pixels of the photo that have the same ink, from the end of the stroke before them.
pub data Stroke { end: u16, ink: Ink }

// Whether the strokes go from left to right, and end with a row of this many pixels.
pub spec fn fill_a_row(strokes: [Stroke], width: Int) -> Bool {
  strokes.size > 0
    and strokes[strokes.size - 1].end == width
    and strokes[0].end > 0
    and every i in 1..strokes.size { strokes[i - 1].end < strokes[i].end }
}

pub proof fn strokes_rise(strokes: [Stroke]) {
  require every i in 1..strokes.size { strokes[i - 1].end < strokes[i].end }
  claim every j in 0..strokes.size {
    every i in 0..j { strokes[i].end < strokes[j].end }
  }
}

// The ink of the stroke that a pixel is in.
pub spec fn at(strokes: [Stroke], x: Int) -> Ink {
  if strokes.find_where(stroke => x < stroke.end) is some(i) { strokes[i].ink } else { no_ink }
}

// A column is this wide in the units of a position, so a position is just an angle times the girth.
pub const column = full_turn

// The four numbers of an Ink, added up over some columns. As floats they're one vector with no
// guards, and have far more precision than an Ink needs.
pub type Sums = [F64; 4]

// A patch's position, from the left horizon.
pub fn start_of(patch: Patch) -> Int { patch.offset * (column / 4) }

const lights: [F64; 256] = lights_as_floats()

fn lights_as_floats() -> [F64; 256] {
  var floats = [0.0; 256]
  for code in 0..256 { floats[code] = F64(light.from_srgb(u8(code))) }
  floats
}

// The weight is for each level of the pixel's opacity.
pub inline fn plus_levels(sums: Sums, pixel: Pixel, weight: F64) -> Sums {
  share = weight * F64(pixel[alpha])
  opaque = [lights[pixel[0]], lights[pixel[1]], lights[pixel[2]], F64(light.full)]
  var total = sums
  for k in 0..4 { total[k] += share * opaque[k] }
  total
}

// Averaging this one color by sums would give the same. Before it's rounded, this is a number of
// 255ths, which is never within their error of a half.
pub fn of_color(color: Pixel) -> Ink {
  var ink = no_ink
  for k in 0..4 {
    opaque = if k == alpha { light.full } else { Int(light.from_srgb(color[k])) }
    ink[k] = u16((opaque * Int(color[alpha]) + 127) / 255)
  }

  ink
}

pub inline fn of_sums(sums: Sums, scale: F64) -> Ink {
  var ink = no_ink
  for k in 0..4 {
    ink[k] = u16((sums[k] * scale + 0.5).to_int_clamped(0, light.full))
  }

  ink
}
