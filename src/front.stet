// Cuts out the part of the artwork that faces the camera. Painting is given only this part, so it
// has no way to show the back.
import masks
import ./picture { Edge, Pixel, Side }
import ./turn { Girth, Turn }

// Pixels of one color, from the end of the run before them. Most of a label is a few long runs.
pub data Run { end: u16, color: Pixel }

// Some whole columns of the artwork.
pub data Patch {
  first_column: Edge,
  width: Side,
  offset: Int,  // From the left horizon to the patch's left edge, in quarter columns.
  rows: List<List<Run>> = [],
}

// There are two patches if the label's seam is in view. The bottle is bare between them.
pub type Front { pub readonly girth: Girth, pub readonly patches: List<Patch> }

// Chooses the columns. The artwork's rows are then added from the top down.
pub fn Front.new(turn: Turn) -> Front {
  // A patch has only columns that face the camera.
  claim every patch in result.patches {
    patch.first_column + patch.width <= turn.outer_width
      and every x in patch.first_column..patch.first_column + patch.width { faces_camera(x, turn) }
  }

  // No column that faces the camera is left out.
  claim every x in 0..turn.outer_width {
    if faces_camera(x, turn) {
      any patch in result.patches { 0 <= x - patch.first_column < patch.width }
    }
  }

  // Each patch is as far from the middle of the bottle as it is from the turn's middle.
  claim result.girth == turn.girth and every patch in result.patches {
    apart = 4 * patch.first_column - 2 * turn.middle
    patch.rows.is_empty()
      and any lap in -1..=1 { patch.offset - turn.girth == apart + 4 * lap * turn.girth }
  }

  var patches = List<Patch>()
  for lap in -1..=1 {
    if cut(turn, lap) is some(patch) { patches.push(patch) }
  }

  Front { girth: turn.girth, patches }
}

// Whether any of the column is less than a quarter turn from the middle, going either way around.
// The lengths are in quarter columns.
spec fn faces_camera(column: Int, turn: Turn) -> Bool {
  apart = (4 * column + 2 - 2 * turn.middle).abs()
  min(apart, 4 * turn.girth - apart) - 2 < turn.girth
}

// Returns what's between the horizons when the artwork is moved this many times around the bottle.
// A column that a horizon crosses is included, and only the part in front of it is ever averaged.
fn cut(turn: Turn, lap: Int) -> Patch? {
  left_horizon = 2 * turn.middle - turn.girth - 4 * lap * turn.girth
  right_horizon = left_horizon + 2 * turn.girth
  from = max(left_horizon.floor_div(4), 0)
  to = min(right_horizon.ceil_div(4), turn.outer_width)
  if from >= to { return none }
  Patch { first_column: from, width: to - from, offset: 4 * from - left_horizon }
}

// How many of the artwork's columns it needs, from the left.
pub fn Front.reach(self) -> Side {
  @patches.map(patch => patch.first_column + patch.width).max() else 1
}

// `pixels` is a row of the artwork, which may be known to repeat the one before.
pub fn Front.add_row(edit self, pixels: [Pixel], is_repeat: Bool = false) {
  claim @has_columns_of(old self)

  // Each patch gains a row with the artwork's own pixels from its columns, and nothing else
  // changes.
  claim every i, patch in @patches { has_gained(patch, (old @patches)[i], pixels, is_repeat) }

  for edit patch in @patches {
    runs = if is_repeat {
      patch.rows[patch.rows.size - 1]
    } else {
      runs_of(pixels[patch.first_column..patch.first_column + patch.width])
    }

    patch.rows.push(runs)
  }
}

pub spec fn Front.has_columns_of(self, other: Front) -> Bool {
  @girth == other.girth
    and @patches.size == other.patches.size
    and every i, patch in @patches { place_of(patch) == place_of(other.patches[i]) }
}

spec fn place_of(patch: Patch) -> (Int, Int, Int) {
  (patch.first_column, patch.width, patch.offset)
}

spec fn has_gained(patch: Patch, earlier: Patch, pixels: [Pixel], is_repeat: Bool) -> Bool {
  (from, to) = (earlier.first_column, earlier.first_column + earlier.width)
  place_of(patch) == place_of(earlier)
    and patch.rows.last() is some(runs)
    and patch.rows == earlier.rows + [runs]
    and if is_repeat {
      earlier.rows.last() == runs
    } else {
      to <= pixels.size and are_runs_of(runs, pixels[from..to])
    }
}

pub fn Front.run_count(self) -> Int { @patches.sum(patch => patch.rows.sum(runs => runs.size)) }

// Returns the color that more than half of the front has, or else one that's fairly common. Each
// pixel of another color cancels one of the leader's.
pub fn Front.commonest_color(self) -> Pixel {
  var leader = [u8(0); 4], lead = 0
  for patch in @patches {
    for y in 0..patch.rows.size by patch.rows.size / sampled_rows + 1 {
      var start = 0
      for run in patch.rows[y] {
        lead += if run.color == leader { run.end - start } else { start - run.end }
        if lead < 0 { (leader, lead) = (run.color, -lead) }
        start = run.end
      }
    }
  }

  leader
}

const sampled_rows = 64

simd fn runs_of(pixels: [Pixel]) -> List<Run> {
  require 1 <= pixels.size <= u16.max_value()
  claim are_runs_of(result, pixels)

  var runs = List<Run>(), at: Size = 0
  while at + 17 <= pixels.size {
    invariant at < pixels.size and are_runs_before(runs, pixels, at)

    (block, shifted) = (words_of(pixels[at..at + 16]), words_of(pixels[at + 1..at + 17]))
    var ends = u64(masks.bitmask_x16(k => block[k] != shifted[k]))
    spec var from = 0
    while ends != 0 {
      invariant 0 <= from <= 16 and are_runs_before(runs, pixels, at + from)
      invariant every k in 0..64 {
        has_bit(ends, k) == (from <= k < 16 and pixels[at + k] != pixels[at + k + 1])
      }

      last = at + masks.first_set_bit(ends)
      prove every x in at + from..last { pixels[x] == pixels[x + 1] }

      prove are_runs_before(runs, pixels, last)
      spec from = last + 1 - at
      runs.push(Run { end: u16(last + 1), color: pixels[last] })
      ends = masks.clear_first_set_bit(ends)
    }

    at += 16
  }

  for end in at + 1..pixels.size + 1 {
    invariant are_runs_before(runs, pixels, end - 1)

    if end == pixels.size or pixels[end] != pixels[end - 1] {
      runs.push(Run { end: u16(end), color: pixels[end - 1] })
    }
  }

  runs.shrink_to_fit()
  runs
}

inline fn words_of(pixels: [Pixel]) -> [u32; 16] {
  require pixels.size == 16
  claim every k in 0..16 { result[k] == word_of(pixels[k]) }

  var bytes = [u8(0); 64], words = [u32(0); 16]
  for k in 0..64 { bytes[k] = pixels[k / 4][k % 4] }
  for k in 0..16 { words[k] = bytes.load_le32(4 * k) }
  words
}

spec fn word_of(pixel: Pixel) -> Int {
  pixel[0] + 0x100 * Int(pixel[1]) + 0x1_0000 * Int(pixel[2]) + 0x100_0000 * Int(pixel[3])
}

spec fn are_runs_of(runs: [Run], pixels: [Pixel]) -> Bool {
  start_of(runs, runs.size) == pixels.size and have_colors_of(runs, pixels)
}

spec fn start_of(runs: [Run], index: Int) -> Int {
  if index == 0 { 0 } else { runs[index - 1].end }
}

spec fn have_colors_of(runs: [Run], pixels: [Pixel]) -> Bool {
  every i, run in runs {
    start_of(runs, i) < run.end <= pixels.size
      and every x in start_of(runs, i)..Int(run.end) { pixels[x] == run.color }
  }
}

// The runs are right so far, and the one that's still open goes on at least as far as pixel `at`.
spec fn are_runs_before(runs: [Run], pixels: [Pixel], at: Int) -> Bool {
  start = start_of(runs, runs.size)
  have_colors_of(runs, pixels)
    and start <= at <= pixels.size
    and every x in start..at { at < pixels.size and pixels[x] == pixels[at] }
}
