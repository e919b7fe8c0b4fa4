// Checks wording for a tilted camera: first its size, and then whether it's on a cut-out's
// backdrop.
import math { pi }
import ../picture { Side }
import ../readability { Percent, Trouble, angles_of, facing, is_between_horizons }
import ../span { Span }
import ../turn { Turn }
import ../wording { Mark }
import ./profile { Profile, hair }
import ./tiling { Tile, Tiling, full_depth }

// Returns what's wrong with the wording, if any of it is hidden, or is narrower or lower than
// `limit` percent of its flat size.
pub fn check(
  mark: Mark,
  turn: Turn,
  profile: Profile,
  artwork_height: Side,
  limit: Percent,
) -> Trouble? {
  require mark.left + mark.width <= turn.girth

  // Whatever the limit, wording is called out of sight exactly when some of it is past a horizon or
  // hidden.
  claim (result is some(:out_of_sight))
    == (not is_between_horizons(mark, turn)
      or any piece in pieces_of(mark, turn, profile, artwork_height) { piece.is_hidden })
  claim result is not some(:on_backdrop)

  // Other wording is reported exactly when some of it is under the limit, with its smallest size.
  claim if result is none {
    every piece in pieces_of(mark, turn, profile, artwork_height) { piece.size >= limit }
  }

  claim if result is some(:squeezed(size)) {
    pieces = pieces_of(mark, turn, profile, artwork_height)
    size < limit
      and (every piece in pieces { piece.size >= size })
      and any piece in pieces { piece.size == size }
  }

  pieces = pieces_of(mark, turn, profile, artwork_height)
  if 2 * turn.reach(mark) >= turn.girth or pieces.any(piece => piece.is_hidden) {
    return :out_of_sight
  }

  smallest = pieces.min_by(piece => piece.size) else panic("the segments share out the label")
  if smallest.size < limit { :squeezed(smallest.size) } else { none }
}

// The part of some wording that's on one segment of the side. Its size is rounded down.
data Piece { is_hidden: Bool, size: Percent }

fn pieces_of(mark: Mark, turn: Turn, profile: Profile, artwork_height: Side) -> List<Piece> {
  (from, to) = profile.depths_of(mark.top, mark.top + mark.height, artwork_height)
  inner_reach = max(turn.reach(mark) - 2 * mark.width, 0)
  (outer, inner) = (facing(mark, turn), (pi * F64(inner_reach) / F64(turn.girth)).cos())
  var pieces = List<Piece>()
  for i, segment in profile.segments {
    (top, bottom) = (segment.height_at(from), segment.height_at(to))
    if bottom - top < hair { continue }

    width = outer * min(segment.radius_at(top), segment.radius_at(bottom)) / profile.widest

    // Where the side leans away from the camera, it's lowest nearest to the middle.
    lean = segment.flare * profile.dip
    height = (1.0 + min(lean * outer, lean * inner)) / segment.slant
    pieces.push(Piece {
      is_hidden: outer <= profile.shadow_at(i, top),
      size: (100.0 * min(width, height) + hair).to_int_clamped(0, 100),
    })
  }

  pieces
}

// Whether any of the wording is in a pixel that's outside its row's body. It has to be all in
// sight.
pub fn is_on_backdrop(
  mark: Mark,
  turn: Turn,
  tiling: Tiling,
  bodies: [Span],
  artwork_height: Side,
) -> Bool {
  require bodies.size == tiling.rows.size

  (left, right) = angles_of(mark, turn)
  box = Tile {
    left: u32(left),
    right: u32(right),
    top: u32(mark.top * full_depth / artwork_height),
    bottom: u32(((mark.top + mark.height) * full_depth).ceil_div(artwork_height)),
  }

  // A box that's much smaller than a pixel may slip between the tiles, so its middle is tried too.
  (x, y) = tiling.middle_of(box)
  for i, row in tiling.rows {
    if tiling.top + i == y and not bodies[i].has(x) { return true }

    (from, to) = (bodies[i].from - row.left, bodies[i].to - row.left)
    if row.shows_any_of(box, 0, min(from, row.width()))
        or row.shows_any_of(box, max(to, 0), row.width()) {
      return true
    }
  }

  false
}
