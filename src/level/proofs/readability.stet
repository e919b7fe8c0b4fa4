// The lemmas that ../readability.stet uses.
part of readability

proof fn no_row_widens_wording(
  mark: Mark,
  share: F64,
  surface: Surface,
  artwork_height: Side,
  size: Percent,
) {
  require mark.top < artwork_height, 0.0 <= share <= 1.0
  require every row in surface.rows {
    if has_some_of(row, mark, surface.length, artwork_height) {
      is_at_least(size, row, share, surface.widest, 1e-6)
    }
  }

  claim 100.0 * share >= F64(size) - 1e-3

  prove surface.rows[surface.rows.size - 1].to * artwork_height > mark.top * surface.length

  if surface.rows.find_where(row => row.to * artwork_height > mark.top * surface.length)
      is some(i) {
    prove surface.rows[i].from * artwork_height <= mark.top * surface.length
    prove has_some_of(surface.rows[i], mark, surface.length, artwork_height)
    taper_only_narrows(share, surface.rows[i].radius, surface.widest, size)
  }
}

proof fn taper_only_narrows(share: F64, radius: Radius, widest: Radius, size: Percent) {
  require 0.0 <= share <= 1.0,
    radius <= widest,
    F64(size) <= 100.0 * share * F64(radius) / F64(widest) + 1e-6
  claim 100.0 * share >= F64(size) - 1e-3
}
