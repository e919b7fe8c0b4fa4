// The amounts of light in a row of the photo. Every pixel of a cut-out counts as it looks on a
// white page.
import ../light { Light }
import ../picture { Samples, on_white, pixel_at }

// The light in a pixel's red, green and blue, and then its brightness.
pub type Levels = [Light; 4]

pub const bright = 3

// The Levels of a row, with a list for each of the four, so that a vector holds many pixels.
pub type Planes = [List<Light>; 4]

pub inline fn levels_at(planes: Planes, x: Int) -> Levels {
  [planes[0][x], planes[1][x], planes[2][x], planes[bright][x]]
}

pub fn set_levels(edit planes: Planes, x: Int, levels: Levels) {
  for k in 0..4 { planes[k][x] = levels[k] }
}

pub inline fn color_at(bytes: [u8], samples: Samples, x: Int) -> [Light; 3] {
  seen = on_white(pixel_at(bytes, samples, x))
  [light.from_srgb(seen[0]), light.from_srgb(seen[1]), light.from_srgb(seen[2])]
}

pub fn levels_of(color: [Light; 3]) -> Levels {
  [color[0], color[1], color[2], brightness_of(color)]
}

pub fn planes_of(bytes: [u8], samples: Samples) -> Planes {
  if samples == 3 { planes_in<3>(bytes) } else { planes_in<4>(bytes) }
}

simd fn planes_in<samples>(bytes: [u8]) -> Planes {
  proved require samples == 3 or samples == 4
  claim every plane in result { plane.size == bytes.size / samples }
  claim every x in 0..bytes.size / samples {
    levels_at(result, x) == levels_of(color_at(bytes, samples, x))
  }

  count = bytes.size / samples
  var reds = List.filled(count, u16(0)), greens = copy reds, blues = copy reds
  for x in 0..count {
    color = color_at(bytes, samples, x)
    (reds[x], greens[x], blues[x]) = (color[0], color[1], color[2])
  }

  var brights = List.filled(count, u16(0))
  for x in 0..count { brights[x] = brightness_of([reds[x], greens[x], blues[x]]) }
  [reds, greens, blues, brights]
}

// The weights are red, green and blue's shares of brightness, in 256ths.
pub inline fn brightness_of(color: [Light; 3]) -> Light {
  // That's the sRGB standard's luminance, to within a 400th of full light.
  claim (
    10_000 * Int(result) - (2126 * Int(color[0]) + 7152 * Int(color[1]) + 722 * Int(color[2]))
  ).abs() <= 25 * light.full

  u16((54 * u32(color[0]) + 183 * u32(color[1]) + 19 * u32(color[2])) / 256)
}

pub fn strongest(color: [Light; 3]) -> Int {
  claim (every level in color { level <= result }) and any level in color { level == result }

  Int(max(color[0], max(color[1], color[2])))
}
