// Cuts the narrow peaks off a row of levels, and leaves the rest (a morphological opening).
import cpu/simd512
import ./light { Light }

const lanes = 32

// Returns, for each pixel, the highest level that some run of `width` pixels that includes it stays
// at or above. A run may go past a horizon, where the level is `beyond`.
pub simd fn open(levels: [Light], width: Int, beyond: Light = 0) -> List<Light> {
  require 1 <= width <= levels.size
  claim result.size == levels.size and every x, level in levels { result[x] <= level }

  // A peak that's narrower than `width` is cut down to its higher side.
  claim every left in 0..levels.size, right in left..min(
    left + width + 1,
    levels.size,
  ), x in left..right { result[x] <= max(levels[left], levels[right]) }

  // One that's at least that wide stays.
  claim every start in 0..levels.size - width + 1, x in start..start + width {
    any i in start..start + width { result[x] >= levels[i] }
  }

  simd512.enable()
  margin = width - 1
  var runs = List.filled(levels.size + 2 * margin + lanes, beyond)
  runs[margin..margin + levels.size].copy_from(levels)
  spec padded = runs
  fold_runs(edit runs, levels.size + 2 * margin, width, :lowest)
  spec lows = runs
  fold_runs(edit runs, levels.size + margin, width, :highest)

  // Each pixel ends up at least as high as the lowest level of any run that it's in.
  prove every start in 0..levels.size - width + 1, x in start..start + width {
    runs[x] >= lows[start + margin]
      and lows[start + margin]
        == extreme_of(padded, start + margin, start + margin + width, :lowest)
  }

  runs.truncate(levels.size)
  runs
}

type Extreme = lowest | highest

inline fn Extreme.pick(self, a: Light, b: Light) -> Light {
  if self is :lowest { min(a, b) } else { max(a, b) }
}

spec fn extreme_of(levels: [Light], from: Int, to: Int, extreme: Extreme) -> Light {
  require 0 <= from < to <= levels.size
  decreases to - from
  claim every i in from..to { extreme.pick(result, levels[i]) == result }
  claim any i in from..to { levels[i] == result }

  if to - from == 1 { return levels[from] }
  extreme.pick(extreme_of(levels, from, to - 1, extreme), levels[to - 1])
}

// Replaces each of the first `count` levels that begins a whole run of `width` with that run's
// extreme. Each pass doubles the length of the runs, until the last.
inline fn fold_runs(edit levels: [Light], count: Int, width: Int, extreme: Extreme) {
  proved require 1 <= width <= count <= levels.size - lanes
  claim every i in 0..count - width + 1 {
    levels[i] == extreme_of(old levels, i, i + width, extreme)
  }

  var covered = 1
  while covered < width {
    // Each level is the extreme of a run that's `covered` long, and two that overlap make a longer.
    invariant every i in 0..count - covered + 1 {
      levels[i] == extreme_of(old levels, i, i + covered, extreme)
    }

    step = min(covered, width - covered)
    pick_pairs(edit levels, count - covered - step + 1, step, extreme)
    covered += step
  }
}

// Replaces each of the first `count` levels with the extreme of it and the one `step` further on.
inline fn pick_pairs(edit levels: [Light], count: Int, step: Int, extreme: Extreme) {
  proved require 0 <= count and 0 <= step and count + step <= levels.size - lanes + 1
  claim every i in 0..count {
    levels[i] == extreme.pick((old levels)[i], (old levels)[i + step])
  }

  var at = 0
  while at < count {
    var picked = [u16(0); lanes]
    (here, ahead) = (levels[at..at + lanes], levels[at + step..at + step + lanes])
    for k in 0..lanes { picked[k] = extreme.pick(here[k], ahead[k]) }
    levels[at..at + lanes].copy_from(picked)
    at += lanes
  }
}
