// The lemmas that ../paint.stet uses.
part of paint

proof fn near_shades_have_near_colors(factors: [Factor; 3], dim: Int, bright: Int) {
  require 0 <= dim <= bright <= min(dim + 3, light.full)
  claim every k in 0..3 {
    (low, high) = (
      under_opaque_ink(factors, u16(dim), no_shine)[k],
      under_opaque_ink(factors, u16(bright), no_shine)[k],
    )
    low <= high <= low + 1
  } by {
    light.near_lights_have_near_codes(
      opaque_light(factors[k], u16(dim), 0),
      opaque_light(factors[k], u16(bright), 0),
    )
  }
}

proof fn light_is_fair(
  photographed: Color,
  ink: Ink,
  coverage: Coverage,
  shade: Light,
  shine: [Light; 3],
) {
  require lighting.is_true_to(shine, [
    light.from_srgb(photographed[0]),
    light.from_srgb(photographed[1]),
    light.from_srgb(photographed[2]),
  ])
  claim is_lit_fairly(
    paint_pixel(photographed, ink, coverage, shade, shine),
    photographed,
    ink,
    shine,
  )

  spec painted = paint_pixel(photographed, ink, coverage, shade, shine)
  prove every j in 0..3, k in 0..3 {
    painted[j] >= light.to_srgb(shine[j])
      and if ink[j] == 0 and ink[k] == 0 {
        painted[j] <= photographed[j]
          and if painted[j] > painted[k] { photographed[j] > photographed[k] }
      }
  } by {
    spec (bare, other_bare) = (light.from_srgb(photographed[j]), light.from_srgb(photographed[k]))
    spec mixed = partly_under_ink(bare, ink[j], ink[alpha], coverage, shade, shine[j])
    spec other = partly_under_ink(other_bare, ink[k], ink[alpha], coverage, shade, shine[k])
    prove if ink[alpha] > 0 {
      painted[j] == light.to_srgb(mixed) and painted[k] == light.to_srgb(other)
    }

    light.code_survives_the_trip(photographed[j])
    light.code_survives_the_trip(photographed[k])
    light.codes_keep_the_order(shine[j], bare)
    light.codes_keep_the_order(shine[j], mixed)
    light.codes_keep_the_order(mixed, bare)
    light.codes_keep_the_order(mixed, other)
    light.codes_keep_the_order(other_bare, bare)
    if bare <= other_bare {
      black_ink_keeps_the_order(bare, other_bare, shine[j], shine[k], ink[alpha], coverage, shade)
    }
  }
}

proof fn black_ink_keeps_the_order(
  dim: Light,
  bright: Light,
  dim_shine: Light,
  bright_shine: Light,
  opacity: u16,
  coverage: Coverage,
  shade: Light,
) {
  require dim <= bright, dim_shine <= bright_shine
  claim partly_under_ink(dim, 0, opacity, coverage, shade, dim_shine)
    <= partly_under_ink(bright, 0, opacity, coverage, shade, bright_shine)
}

proof fn strokes_rise(strokes: [Stroke]) {
  require every i in 1..strokes.size { strokes[i - 1].end < strokes[i].end }
  claim every j in 0..strokes.size {
    every i in 0..j { strokes[i].end < strokes[j].end }
  }
}

proof fn glints_rise(glints: [Glint]) {
  require every i in 1..glints.size { glints[i - 1].x < glints[i].x }
  claim every j in 0..glints.size {
    every i in 0..j { glints[i].x < glints[j].x }
  }
}

proof fn opaque_ink_is_painted_alike(ink: Ink) {
  require ink[alpha] == light.full
  claim every bare: Color, shade: Light, shine: [Light; 3] {
    under_opaque_ink(factors_of(ink), shade, shine)
      == paint_pixel(bare, ink, subpixels, shade, shine)
  }
}
