// Cuts the bleed off a label's file. Wrapping is given only what's left, so it has no way to show
// the bleed.
import ./picture { Pixel, Side }
import ./png/chunks { Problem }
import ./png/reader { Png }

// How many of a file's pixels are cut off each of its four sides.
pub type Bleed = Int where 0 <= it <= 32_767

// What's left of a file. Its rows and columns are counted from its own top left corner.
pub type Artwork {
  file: read Png,
  bleed: Bleed,
  pub readonly width: Side,
  pub readonly height: Side,
}
  claim @width + 2 * @bleed == @file.layout.width and @height + 2 * @bleed == @file.layout.height

// Returns none if nothing would be left.
pub fn Artwork.cut_from(file: Png, bleed: Bleed) -> Artwork? {
  claim (result is none) == (2 * bleed >= min(file.layout.width, file.layout.height))
  claim if result is some(left) {
    (left.width, left.height) == (file.layout.width - 2 * bleed, file.layout.height - 2 * bleed)
  }

  Artwork {
    file,
    bleed,
    width: try Side.of(file.layout.width - 2 * bleed),
    height: try Side.of(file.layout.height - 2 * bleed),
  }
}

// Calls `handle` with the first `wanted` columns of each row from the top down, and whether they're
// known to be the same as in the row before. The whole file is still checked.
pub fn Artwork.each_row(self, wanted: Side, handle: fn([Pixel], Bool)) fails Problem {
  var file_y = 0
  @file.each_row(@bleed + wanted, (pixels, is_repeat) => {
    // The top row has none before it, even if the file repeats the bleed's last row there.
    if @kept_of(pixels, file_y, wanted) is some(kept) {
      handle(kept, is_repeat and file_y > @bleed)
    }

    file_y += 1
  })
}

// Returns the first `wanted` columns that are left of one of the file's rows, if any are.
fn Artwork.kept_of(self, pixels: [Pixel], file_y: Int, wanted: Side) -> [Pixel]? {
  require wanted <= @width

  // Exactly the rows between the top and bottom bleeds are kept, from the left bleed's end on.
  claim (result is not none) == (@bleed <= file_y < @file.layout.height - @bleed)
  claim if result is some(kept) { kept == pixels[@bleed..@bleed + wanted] }

  // No pixel that's kept is in the bleed, on any side of the file.
  claim if result is some(kept) {
    every x in @bleed..@bleed + kept.size { not @is_in_bleed(x, file_y) }
  }

  if @bleed <= file_y < @bleed + @height { pixels[@bleed..@bleed + wanted] } else { none }
}

spec fn Artwork.is_in_bleed(self, x: Int, y: Int) -> Bool {
  min(min(x, @file.layout.width - 1 - x), min(y, @file.layout.height - 1 - y)) < @bleed
}
