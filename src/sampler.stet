// Averages the artwork that falls in each pixel of a tilted camera's photo.
//
// Most blocks of pixels lie inside one color, and just take that. For the rest, it adds up the runs
// that each of a pixel's tiles covers.
import ./front { Front, Patch, Run }
import ./ink { Ink, Stroke, Sums, column, no_ink }
import ./picture { Pixel }
import ./tiling { Tile, TiledRow, block_width, full_depth }

// For 64 columns of a row, a bit for each one that a run ends with, and how many runs end before.
data Word { ends: u64 = 0, earlier: u16 = 0 }

// A row of the photo crosses many of the artwork's, so it needs to find a column's run at once.
// This has the words for each row of each of a front's patches, unless the row is a single run.
pub type Sampler { words: List<List<List<Word>>> }

pub fn Sampler.new(front: Front) -> Sampler {
  Sampler { words: front.patches.map(patch => patch.rows.map(runs => words_of(runs, patch.width))) }
}

fn words_of(runs: [Run], width: Int) -> List<Word> {
  if runs.size == 1 { return [] }

  var words = List.filled(width.ceil_div(64), Word {})
  for run in runs {
    words[(run.end - 1) / 64].ends |= u64(1) << ((run.end - 1) % 64)
  }

  for i in 1..words.size {
    words[i].earlier = words[i - 1].earlier + u16(words[i - 1].ends.count_ones())
  }

  words
}

// Returns which run a position is in.
inline fn run_at(words: [Word], position: Size) -> Int {
  if words.is_empty() { return 0 }
  word = words[position / column / 64]
  word.earlier + (word.ends & ((u64(1) << (position / column % 64)) - 1)).count_ones()
}

// Returns the average ink in each of the row's pixels. `front` is the one that it was made for.
pub simd fn Sampler.average(self, front: Front, row: TiledRow) -> List<Stroke> {
  claim ink.fill_a_row(result, row.width())

  var strokes = List<Stroke>(), done = 0
  while done < row.width() {
    invariant done <= row.width()
      and if done == 0 { strokes.is_empty() } else { ink.fill_a_row(strokes, done) }

    end = min(done + block_width, row.width())
    flat = if row.bounds[done / block_width] is some(bound) {
      @flat_ink(front, bound)
    } else {
      no_ink
    }

    if flat is some(all) {
      extend(edit strokes, end, all)
    } else {
      for x in done..end {
        invariant if x == 0 { strokes.is_empty() } else { ink.fill_a_row(strokes, x) }

        extend(edit strokes, x + 1, @mixed_ink(front, row.tiles_in(x, x + 1)))
      }
    }

    done = end
  }

  strokes
}

inline fn extend(edit strokes: List<Stroke>, end: Int, next: Ink) {
  if edit strokes.last() is some(last) and last.ink == next {
    last.end = u16(end)
  } else {
    strokes.push(Stroke { end: u16(end), ink: next })
  }
}

// Where a tile is on a patch. A column is `column` wide, and a row is `full_depth` high.
data Window { left: Int, right: Int, top: Size, bottom: Size }

inline fn window_of(tile: Tile, patch: Patch, girth: Int) -> Window {
  Window {
    left: Int(tile.left) * girth - ink.start_of(patch),
    right: Int(tile.right) * girth - ink.start_of(patch),
    top: Int(tile.top) * patch.rows.size,
    bottom: Int(tile.bottom) * patch.rows.size,
  }
}

// Returns the ink in a rectangle, if it's all one color or all beside the label.
inline fn Sampler.flat_ink(self, front: Front, bound: Tile) -> Ink? {
  for i, patch in front.patches {
    window = window_of(bound, patch, front.girth)
    if window.right <= 0 or window.left >= patch.width * column { continue }
    if window.left < 0 { return none }

    var color: Pixel? = none
    for y in window.top / full_depth..window.bottom.ceil_div(full_depth) {
      run = patch.rows[y][run_at(@words[i][y], window.left)]
      if Int(run.end) * column < window.right or (color else run.color) != run.color { return none }
      color = run.color
    }

    return ink.of_color(color else panic("a tile isn't empty"))
  }

  no_ink
}

// As for a level camera, each piece of artwork counts by its own area, however crowded it is.
inline fn Sampler.mixed_ink(self, front: Front, tiles: [Tile]) -> Ink {
  var sums: Sums = [0.0; 4], area = 0.0
  for tile in tiles {
    area += F64(Int(tile.right - tile.left) * front.girth) * F64(tile.bottom - tile.top)
    for i, patch in front.patches {
      window = window_of(tile, patch, front.girth)
      (left, right) = (max(window.left, 0), min(window.right, patch.width * column))
      if left >= right { continue }

      for y in window.top / full_depth..window.bottom.ceil_div(full_depth) {
        height = min((y + 1) * full_depth, window.bottom) - max(y * full_depth, window.top)
        (runs, weight) = (patch.rows[y], F64(height) / F64(patch.rows.size))
        var at = left, next = run_at(@words[i][y], left)
        while at < right {
          end = min(Int(runs[next].end) * column, right)
          sums = ink.plus(sums, runs[next].color, weight * F64(end - at))
          (at, next) = (end, next + 1)
        }
      }
    }
  }

  if tiles.is_empty() { no_ink } else { ink.of_sums(sums, 1.0 / area) }
}
