test "an opening matches its definition" (first: Light, rest: List<Light>, choice: u8) {
  levels = [first] + rest
  width = Int(choice) % levels.size + 1
  for x, opened in open(levels, width) {
    var highest = u16(0)
    for start in max(x - width + 1, 0)..=min(x, levels.size - width) {
      highest = max(highest, levels[start..start + width].min() else panic("empty"))
    }

    expect opened == highest
  }
}
