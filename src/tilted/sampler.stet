// Averages the artwork that falls in each pixel of a tilted camera's photo.
//
// Most blocks of pixels lie inside one color, and just take that. For the rest, it adds up the runs
// that each of a pixel's tiles covers.
import ../front { Front, Patch }
import ../ink { Ink, Stroke, Sums, column, no_ink }
import ../picture { Pixel }
import ../turn { Girth }
import ./tiling { Tile, TiledRow, block_width, full_depth }

// For 64 columns of a row, a bit for each one that a run ends with, and how many runs end before.
data Word { ends: u64 = 0, earlier: u16 = 0 }

// One row of a patch.
data Line {
  first_word: u32,
  end: u16,  // The next row that's different.
}

// A row of the photo crosses many of a patch's, so it needs to find a column's run at once.
data Index { lines: List<Line>, words: List<Word> }

// It has an index for each of a front's patches.
pub type Sampler { indexes: List<Index> }

pub fn Sampler.new(front: Front) -> Sampler { Sampler { indexes: front.patches.map(index_of) } }

fn index_of(patch: Patch) -> Index {
  // The rows that are a single run share the first words.
  (height, size) = (patch.rows.size, patch.width.ceil_div(64))
  var words = List.filled(size, Word {}), lines = List<Line>()
  while lines.size < height {
    runs = patch.rows[lines.size]
    end = lines.size
      + (patch.rows[lines.size..].find_where(other => other != runs) else height - lines.size)
    lines.grow_to(end, Line {
      first_word: if runs.size == 1 { 0 } else { u32(words.size) },
      end: u16(end),
    })

    if runs.size == 1 { continue }

    words.grow_by(size, Word {})
    edit added = words.last_items(size)
    for run in runs {
      added[(run.end - 1) / 64].ends |= u64(1) << ((run.end - 1) % 64)
    }

    for i in 1..size {
      added[i].earlier = added[i - 1].earlier + u16(added[i - 1].ends.count_ones())
    }
  }

  Index { lines, words }
}

// Returns which of a line's runs a position is in.
inline fn Index.run_at(self, line: Line, position: Size) -> Int {
  word = @words[Int(line.first_word) + position / column / 64]
  word.earlier + (word.ends & ((u64(1) << (position / column % 64)) - 1)).count_ones()
}

// Returns the average ink in each of the row's pixels. `front` is the one that it was made for.
pub simd fn Sampler.average(self, front: Front, row: TiledRow) -> List<Stroke> {
  claim ink.fill_a_row(result, row.width())

  var strokes = List<Stroke>(), done = 0
  while done < row.width() {
    end = min(done + block_width, row.width())
    flat = if row.bounds[done / block_width] is some(bound) {
      @flat_color(front, bound)
    } else {
      clear
    }

    if flat is some(color) {
      extend(edit strokes, end, ink.of_color(color))
    } else {
      inks = @mixed_inks(front, row, done, end)
      for x in done..end {
        invariant fill_to(strokes, x)

        extend(edit strokes, x + 1, inks[x - done])
      }
    }

    done = end
  }

  strokes
}

spec fn fill_to(strokes: [Stroke], end: Int) -> Bool {
  if end == 0 { strokes.is_empty() } else { ink.fill_a_row(strokes, end) }
}

inline fn extend(edit strokes: List<Stroke>, end: Int, next: Ink) {
  if edit strokes.last() is some(last) and last.ink == next {
    last.end = u16(end)
  } else {
    strokes.push(Stroke { end: u16(end), ink: next })
  }
}

const clear: Pixel = [0; 4]

// Where a tile is on a patch. A column is `column` wide, and a row is `full_depth` high.
data Window { left: Int, right: Int, top: Size, bottom: Size }

inline fn window_of(tile: Tile, patch: Patch, girth: Girth) -> Window {
  (start, height) = (ink.start_of(patch), Int(u16(patch.rows.size)))
  Window {
    left: Int(tile.left) * girth - start,
    right: Int(tile.right) * girth - start,
    top: Int(tile.top) * height,
    bottom: Int(tile.bottom) * height,
  }
}

// Returns the color in a rectangle if it has only one, and `clear` if it's all beside the label.
inline fn Sampler.flat_color(self, front: Front, bound: Tile) -> Pixel? {
  for i, patch in front.patches {
    (index, window) = (@indexes[i], window_of(bound, patch, front.girth))
    if window.right <= 0 or window.left >= patch.width * column { continue }
    if window.left < 0 { return none }

    var color: Pixel? = none, y = window.top / full_depth
    while y * full_depth < window.bottom {
      run = patch.rows[y][index.run_at(index.lines[y], window.left)]
      if Int(run.end) * column < window.right or (color else run.color) != run.color { return none }
      (color, y) = (run.color, index.lines[y].end)
    }

    return color
  }

  clear
}

// As for a level camera, each piece of artwork counts by its own area, however crowded it is.
inline fn Sampler.mixed_inks(
  self,
  front: Front,
  row: TiledRow,
  from: Int,
  to: Int,
) -> [Ink; block_width] {
  var sums: [Sums; block_width] = [[0.0; 4]; block_width], inks = [no_ink; block_width]
  for i, patch in front.patches {
    for x in from..to {
      row.tiles.prefetch(Int(row.starts[x]) + 2 * block_width)
      var total = sums[x - from]
      for tile in row.tiles_in(x, x + 1) {
        total = @indexes[i].plus(total, patch, window_of(tile, patch, front.girth))
      }

      sums[x - from] = total
    }
  }

  // A window's area is its tile's times the girth and the height, and an opaque pixel has 255
  // levels.
  scale = 255.0 * F64(front.girth) * F64(front.patches.first()?.rows.size else 1)
  for x in from..to {
    var area = 0
    for tile in row.tiles_in(x, x + 1) {
      area += Int(tile.right - tile.left) * Int(tile.bottom - tile.top)
    }

    if area > 0 {
      inks[x - from] = ink.of_sums(sums[x - from], 1.0 / (scale * F64(area)))
    }
  }

  inks
}

// Adds the artwork in a window, which may be partly or wholly beside the patch.
inline fn Index.plus(self, sums: Sums, patch: Patch, window: Window) -> Sums {
  (left, right) = (max(window.left, 0), min(window.right, patch.width * column))
  if left >= right { return sums }

  var total = sums, top = window.top
  while top < window.bottom {
    (line, runs) = (@lines[top / full_depth], patch.rows[top / full_depth])
    bottom = min(Int(line.end) * full_depth, window.bottom)
    var at = left, next = @run_at(line, left)
    while at < right {
      end = min(Int(runs[next].end) * column, right)
      total = ink.plus_levels(total, runs[next].color, F64(bottom - top) * F64(end - at))
      (at, next) = (end, next + 1)
    }

    top = bottom
  }

  total
}
