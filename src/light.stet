// Converts between sRGB and amounts of light. Only amounts of light can be averaged or added: in
// sRGB, fine black and white stripes would come out too dark.

pub const full = 65_535

// From 0 for black to `full` for white.
pub type Light = u16

const lights: [Light; 256] = all_lights()
const codes: [u8; full + 1] = nearest_codes()

fn light_of(code: F64) -> Light {
  level = code / 255.0
  share = if level <= 0.04045 { level / 12.92 } else { ((level + 0.055) / 1.055).pow(2.4) }
  u16((share * F64(full)).round().to_int() else panic("a share is from 0 to 1"))
}

fn all_lights() -> [Light; 256] {
  var all = [u16(0); 256]
  for code in 0..256 { all[code] = light_of(F64(code)) }
  all
}

fn nearest_codes() -> [u8; full + 1] {
  var nearest = [u8(255); full + 1], from = 0
  for code in 0..255 {
    to = Int(light_of(F64(code) + 0.5))
    nearest[from..to].fill(u8(code))
    from = to
  }

  nearest
}

pub inline fn from_srgb(code: u8) -> Light { lights[code] }
pub inline fn to_srgb(light: Light) -> u8 { codes[light] }

// The build checks the tables, since a proof can't follow `pow`.
const codes_rise_slowly: Bool = rises_slowly(codes)

fn rises_slowly(table: [u8]) -> Bool {
  every i in 0..table.size - 3 {
    table[i] <= table[i + 1] <= table[i + 2] <= table[i + 3] <= Int(table[i]) + 1
  }
}

pub proof fn near_lights_have_near_codes(dim: Light, bright: Light) {
  require dim <= bright <= dim + 3
  claim to_srgb(dim) <= to_srgb(bright) <= to_srgb(dim) + 1

  prove codes_rise_slowly

  spec i = min(Int(dim), full - 3)
  prove codes[i] <= codes[i + 1] <= codes[i + 2] <= codes[i + 3] <= codes[i] + 1
}

const codes_survive_the_trip: Bool = every code in 0..256 { codes[lights[code]] == code }

pub proof fn code_survives_the_trip(code: u8) {
  claim to_srgb(from_srgb(code)) == code

  prove codes_survive_the_trip
}

pub proof fn codes_keep_the_order(one: Light, other: Light) {
  claim if one <= other { to_srgb(one) <= to_srgb(other) }

  prove every next in Int(one)..Int(other) + 1 { to_srgb(one) <= to_srgb(u16(next)) } by {
    if next > one { near_lights_have_near_codes(u16(next - 1), u16(next)) }
  }
}

test "every sRGB code survives the trip" {
  for code in 0..256 { expect to_srgb(from_srgb(u8(code))) == code }
}

expect from_srgb(0) == 0 and from_srgb(255) == full and to_srgb(full / 2) == 188
