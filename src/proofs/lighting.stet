// The lemmas that ../lighting.stet uses.
part of lighting

proof fn light_over_low_floor_shines(
  color: [Light; 3],
  floor: Levels,
  left: [Light; 3],
  right: [Light; 3],
) {
  require every k in 0..4 { floor[k] <= max(levels_of(left)[k], levels_of(right)[k]) }
  claim floor[bright] + grain_over(floor) <= most_matte(left, right)
  claim any k in 0..3 {
    color[k] - floor[k] - grain_over(floor) >= brightness_of(color) - most_matte(left, right)
  }
}
