// The lemmas that ../pixel.stet uses.
part of pixel

spec fn light_of(color: Color) -> [Light; 3] {
  [light.from_srgb(color[0]), light.from_srgb(color[1]), light.from_srgb(color[2])]
}

pub proof fn light_is_fair(
  photographed: Pixel,
  ink: Ink,
  coverage: Coverage,
  shade: Light,
  shine: [Light; 3],
) {
  require lighting.is_true_to(shine, light_of(on_white(photographed)))
  claim is_lit_fairly(
    paint_pixel(photographed, ink, coverage, shade, shine),
    photographed,
    ink,
    coverage,
    shine,
  )

  spec (painted, page) =
    (paint_pixel(photographed, ink, coverage, shade, shine), on_white(photographed))
  if fills(ink, coverage) {
    opaque_ink_is_painted_alike(ink)
    prove painted == paint_pixel(opaque(page), ink, coverage, shade, shine)
    shine_is_painted_fairly(opaque(page), page, ink, coverage, shade, shine)
  } else {
    shine_is_painted_fairly(photographed, page, ink, coverage, shade, shine)
  }
}

spec fn is_paler(page: Color, pixel: Pixel) -> Bool {
  every j in 0..3, k in 0..3 {
    page[j] >= pixel[j] and if page[j] > page[k] { pixel[j] > pixel[k] }
  }
}

proof fn shine_is_painted_fairly(
  beneath: Pixel,
  page: Color,
  ink: Ink,
  coverage: Coverage,
  shade: Light,
  shine: [Light; 3],
) {
  require lighting.is_true_to(shine, light_of(page)), is_paler(page, beneath)
  claim every j in 0..3, k in 0..3 {
    painted = paint_pixel(beneath, ink, coverage, shade, shine)
    light.to_srgb(shine[j]) <= page[j]
      and painted[j] >= min(light.to_srgb(shine[j]), beneath[j])
      and if ink[j] == 0 and ink[k] == 0 {
        painted[j] <= page[j] and if painted[j] > painted[k] { beneath[j] > beneath[k] }
      }
  } by {
    spec (bare, other_bare) = (light.from_srgb(beneath[j]), light.from_srgb(beneath[k]))
    spec (seen, other_seen) = (light.from_srgb(page[j]), light.from_srgb(page[k]))
    light.code_survives_the_trip(beneath[j])
    light.code_survives_the_trip(beneath[k])
    light.code_survives_the_trip(page[j])
    light.code_survives_the_trip(page[k])
    light.codes_keep_the_order(shine[j], seen)
    if ink[alpha] > 0 {
      spec (below, above) = (beneath[alpha], ink[alpha])
      spec mixed = partly_under_ink(bare, below, ink[j], above, coverage, shade, shine[j])
      spec other = partly_under_ink(other_bare, below, ink[k], above, coverage, shade, shine[k])

      light.codes_keep_the_order(shine[j], mixed)
      light.codes_keep_the_order(bare, mixed)
      light.codes_keep_the_order(mixed, shine[j])
      light.codes_keep_the_order(mixed, bare)
      light.codes_keep_the_order(mixed, other)
      light.codes_keep_the_order(other_bare, bare)
      light.codes_keep_the_order(other_seen, seen)
      if bare <= other_bare and shine[j] <= shine[k] {
        black_ink_keeps_the_order(
          bare,
          other_bare,
          below,
          shine[j],
          shine[k],
          above,
          coverage,
          shade,
        )
      }
    }
  }
}

proof fn black_ink_keeps_the_order(
  dim: Light,
  bright: Light,
  bare_opacity: u8,
  dim_shine: Light,
  bright_shine: Light,
  opacity: Opacity,
  coverage: Coverage,
  shade: Light,
) {
  require dim <= bright, dim_shine <= bright_shine
  claim partly_under_ink(dim, bare_opacity, 0, opacity, coverage, shade, dim_shine)
    <= partly_under_ink(bright, bare_opacity, 0, opacity, coverage, shade, bright_shine)

  spec low = under_ink(dim, bare_opacity, 0, opacity, shade, dim_shine)
  spec high = under_ink(bright, bare_opacity, 0, opacity, shade, bright_shine)
  mixing_keeps_the_order(
    low,
    high,
    opacity_of_both(bare_opacity, opacity) * coverage,
    dim,
    bright,
    opacity_of_both(bare_opacity, 0) * (subpixels - coverage),
  )
}

proof fn mixing_keeps_the_order(
  low: Light,
  high: Light,
  on: Weight,
  dim: Light,
  bright: Light,
  off: Weight,
) {
  require low <= high, dim <= bright, on > 0
  claim mix(low, on, dim, off) <= mix(high, on, bright, off)
}

// Whatever colors two fully transparent pixels hide, they count as the same light, and look the
// same once they're painted.
pub proof fn hidden_color_is_never_seen(
  one: Pixel,
  other: Pixel,
  ink: Ink,
  coverage: Coverage,
  shade: Light,
  shine: [Light; 3],
) {
  require one[alpha] == 0, other[alpha] == 0
  claim on_white(one) == on_white(other)
  claim {
    painted = paint_pixel(one, ink, coverage, shade, shine)
    other_painted = paint_pixel(other, ink, coverage, shade, shine)
    painted == other_painted or painted[alpha] == 0 and other_painted[alpha] == 0
  }

  if ink[alpha] > 0 {
    prove every k in 0..3 {
      paint_pixel(one, ink, coverage, shade, shine)[k]
        == paint_pixel(other, ink, coverage, shade, shine)[k]
    } by {
      spec (bare, other_bare) = (light.from_srgb(one[k]), light.from_srgb(other[k]))
      clear_glass_adds_nothing(bare, other_bare, ink[k], ink[alpha], coverage, shade, shine[k])
    }
  }
}

proof fn clear_glass_adds_nothing(
  one: Light,
  other: Light,
  color: Light,
  opacity: Opacity,
  coverage: Coverage,
  shade: Light,
  shine: Light,
) {
  claim partly_under_ink(one, 0, color, opacity, coverage, shade, shine)
    == partly_under_ink(other, 0, color, opacity, coverage, shade, shine)
}

pub proof fn opaque_ink_is_painted_alike(ink: Ink) {
  require ink[alpha] == light.full
  claim every bare: Pixel, shade: Light, shine: [Light; 3] {
    opaque(under_opaque_ink(factors_of(ink), shade, shine))
      == paint_pixel(bare, ink, subpixels, shade, shine)
  }
}
