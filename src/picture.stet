// The pixels of a picture, and the limits on its size.

// The fixed-point arithmetic that wraps a label is sized for pictures up to this wide and high.
pub const max_side = 65_535

pub type Side = Int where 1 <= it <= max_side

// A line between two rows or two columns, counted from the picture's top or left edge.
pub type Edge = Int where 0 <= it <= max_side

// Red, green and blue in sRGB, and then alpha, which the others aren't multiplied by.
pub type Pixel = [u8; 4]

pub const alpha = 3

// The bytes that a pixel takes in a finished picture's rows, which have alpha only if they need it.
pub type Samples = Int where 3 <= it <= 4

pub inline fn pixel_at(bytes: [u8], samples: Samples, x: Int) -> Pixel {
  at = samples * x
  [bytes[at], bytes[at + 1], bytes[at + 2], if samples == 4 { bytes[at + alpha] } else { 255 }]
}

// How a pixel looks on a white page.
pub inline fn on_white(pixel: Pixel) -> [u8; 3] {
  // Each channel is the nearest level to the mix of its own and white's.
  claim every k in 0..3 {
    -127 <= 255 * result[k] - (pixel[k] * pixel[alpha] + 255 * (255 - pixel[alpha])) <= 127
  }

  if pixel[alpha] == 255 { return [pixel[0], pixel[1], pixel[2]] }
  var seen = [u8(0); 3]
  for k in 0..3 {
    seen[k] = 255 - u8((Int(255 - pixel[k]) * Int(pixel[alpha]) + 127) / 255)
  }

  seen
}

// Stores each pixel in so many bytes. Returns false if that leaves out an alpha that's needed.
pub fn pack(pixels: [Pixel], samples: Samples, edit bytes: [u8]) -> Bool {
  require bytes.size == samples * pixels.size

  if samples == 3 { return pack_opaque(pixels, edit bytes) }
  for x, pixel in pixels { bytes.store_le32(4 * x, pixel.load_le32(0)) }
  true
}

simd fn pack_opaque(pixels: [Pixel], edit bytes: [u8]) -> Bool {
  require bytes.size == 3 * pixels.size

  var least = u8(255)
  for x in 0..pixels.size {
    for k in 0..3 { bytes[3 * x + k] = pixels[x][k] }
    least = min(least, pixels[x][alpha])
  }

  least == 255
}
