// The plain version of ../front.stet, which copies every pixel.
import ../picture { Edge, Pixel }
import ../png/pictures { Picture }
import ../turn { Girth, Turn }

// Some whole columns of the artwork.
pub data Patch {
  first_column: Edge,
  offset: Int,  // From the left horizon to the patch's left edge, in quarter columns.
  picture: Picture,
}

// There are two patches if the label's seam is in view. The bottle is bare between them.
pub type Front { pub readonly girth: Girth, pub readonly patches: List<Patch> }

pub fn Front.new(artwork: Picture, turn: Turn) -> Front {
  require turn.outer_width <= artwork.width

  var patches = List<Patch>()
  for lap in -1..=1 {
    if cut(artwork, turn, lap) is some(patch) { patches.push(patch) }
  }

  Front { girth: turn.girth, patches }
}

// Returns what's between the horizons when the artwork is moved this many times around the bottle.
// A column that a horizon crosses is included, and only the part in front of it is ever averaged.
fn cut(artwork: Picture, turn: Turn, lap: Int) -> Patch? {
  left_horizon = 2 * turn.middle - turn.girth - 4 * lap * turn.girth
  right_horizon = left_horizon + 2 * turn.girth
  from = max(left_horizon.floor_div(4), 0)
  to = min(right_horizon.ceil_div(4), turn.outer_width)
  if from >= to { return none }
  Patch { first_column: from, offset: 4 * from - left_horizon, picture: crop(artwork, from, to) }
}

fn crop(artwork: Picture, from: Int, to: Int) -> Picture {
  require 0 <= from < to <= artwork.width

  var pixels = List<Pixel>()
  pixels.reserve((to - from) * artwork.height)
  for y in 0..artwork.height { pixels.extend(artwork.row(y)[from..to]) }

  Picture { width: to - from, height: artwork.height, pixels }
}
