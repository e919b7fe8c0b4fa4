// Takes a cut-out's backdrop out of a tilted label, and leaves its clear glass in.
import ../picture { alpha }
import ../span { Span }
import ./profile { whole }
import ./tiled_photo { TiledPhoto }
import ./tiling { TiledRow, Tiling }

// Takes the backdrop out of a tiling's shares, given the body in each of its rows.
pub fn remove_backdrop(edit tiling: Tiling, edit bodies: [Span], photo: TiledPhoto) {
  require bodies.size == tiling.rows.size

  // A pixel only loses its share if it's outside the body that was given, and none gains one.
  claim tiling.rows.size == (old tiling).rows.size
    and every i, row in tiling.rows { keeps((old bodies)[i], (old tiling).rows[i], row) }

  for i, is_glass in glass_without_walls(tiling, bodies, photo) {
    edit row = tiling.rows[i]
    if is_glass { bodies[i] = row.columns() }
    keep_only(bodies[i], edit row)
  }
}

spec fn keeps(body: Span, before: TiledRow, after: TiledRow) -> Bool {
  after.width() == before.width() and every i, share in after.shares {
    share == before.shares[i] or share == 0 and not body.has(before.left + i)
  }
}

// A label dips past the height of its last ring, where the walls may have ended or spread out. So
// there, clear glass goes on along the axis until it meets something. This says in which rows.
fn glass_without_walls(tiling: Tiling, bodies: [Span], photo: TiledPhoto) -> List<Bool> {
  (axis, (from, to)) = (whole(tiling.profile.axis), tiling.profile.rows())
  var found = List.filled(tiling.rows.size, false), was_glass = false
  for y in from..to {
    i = tiling.profile.mirrored_row(y) - tiling.top
    is_past_rings = F64(y) >= tiling.profile.bottom
    is_clear = photo.at(tiling, axis, tiling.top + i)[alpha] == 0
    found[i] = is_past_rings and was_glass and is_clear and not bodies[i].has(axis)
    was_glass = is_clear and (found[i] or bodies[i].has(axis))
  }

  found
}

fn keep_only(body: Span, edit row: TiledRow) {
  // Just the pixels outside the body lose their shares, and none gains one.
  claim row.width() == (old row).width() and every i, share in row.shares {
    share == if body.has(row.left + i) { (old row).shares[i] } else { 0 }
  }

  (from, to) = (body.from - row.left, body.to - row.left)
  row.shares[..from.clamp(0, row.width())].fill(0)
  row.shares[to.clamp(0, row.width())..].fill(0)
}
