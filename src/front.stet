// Cuts out the part of the artwork that faces the camera. Painting is given only this part, so it
// has no way to show the back.
import ./picture { Edge, Picture, Pixel }
import ./turn { Girth, Turn }

// Some whole columns of the artwork.
pub data Patch {
  first_column: Edge,
  offset: Int,  // From the left horizon to the patch's left edge, in quarter columns.
  picture: Picture,
}

// There are two patches if the label's seam is in view. The bottle is bare between them.
pub type Front { pub readonly girth: Girth, pub readonly patches: List<Patch> }

pub fn Front.new(artwork: Picture, turn: Turn) -> Front {
  require turn.outer_width <= artwork.width

  // A patch has the artwork's own pixels, and only from columns that face the camera.
  claim every patch in result.patches {
    is_copied(patch.picture, artwork, patch.first_column)
      and patch.first_column + patch.picture.width <= turn.outer_width
      and every x in patch.first_column..patch.first_column + patch.picture.width {
        faces_camera(x, turn)
      }
  }

  // No column that faces the camera is left out.
  claim every x in 0..turn.outer_width {
    if faces_camera(x, turn) {
      any patch in result.patches { 0 <= x - patch.first_column < patch.picture.width }
    }
  }

  var patches = List<Patch>()
  for lap in -1..=1 {
    if cut(artwork, turn, lap) is some(patch) { patches.push(patch) }
  }

  Front { girth: turn.girth, patches }
}

// Whether any of the column is less than a quarter turn from the middle, going either way around.
// The lengths are in quarter columns.
spec fn faces_camera(column: Int, turn: Turn) -> Bool {
  apart = (4 * column + 2 - 2 * turn.middle).abs()
  min(apart, 4 * turn.girth - apart) - 2 < turn.girth
}

spec fn is_copied(piece: Picture, artwork: Picture, from: Int) -> Bool {
  piece.height == artwork.height
    and 0 <= from
    and from + piece.width <= artwork.width
    and every y in 0..piece.height {
      every x in 0..piece.width {
        piece.pixels[y * piece.width + x] == artwork.pixels[y * artwork.width + from + x]
      }
    }
}

// Returns what's between the horizons when the artwork is moved this many times around the bottle.
// A column that a horizon crosses is included, and only the part in front of it is ever averaged.
fn cut(artwork: Picture, turn: Turn, lap: Int) -> Patch? {
  left_horizon = 2 * turn.middle - turn.girth - 4 * lap * turn.girth
  right_horizon = left_horizon + 2 * turn.girth
  from = max(left_horizon.floor_div(4), 0)
  to = min(right_horizon.ceil_div(4), turn.outer_width)
  if from >= to { return none }
  Patch { first_column: from, offset: 4 * from - left_horizon, picture: crop(artwork, from, to) }
}

fn crop(artwork: Picture, from: Int, to: Int) -> Picture {
  require 0 <= from < to <= artwork.width
  claim result.width == to - from and is_copied(result, artwork, from)

  var pixels = List<Pixel>()
  pixels.reserve((to - from) * artwork.height)
  for y in 0..artwork.height {
    invariant pixels.size == y * (to - from)
    invariant every done in 0..y {
      every x in 0..to - from {
        pixels[done * (to - from) + x] == artwork.pixels[done * artwork.width + from + x]
      }
    }

    pixels.extend(artwork.row(y)[from..to])
  }

  Picture { width: to - from, height: artwork.height, pixels }
}
