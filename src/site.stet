// Where the label goes in the photo. A level camera sees each ring as one row, and so has simpler
// tables than a tilted one.
//
// Each camera's own code is in level/ or tilted/, and they share the rest. Only this module and
// studio.stet choose between them.
import ./bottle { Bottle }
import ./level/readability as level_readability
import ./level/surface { Surface }
import ./lines { Mistake }
import ./picture { Edge, Side }
import ./readability { Percent, Trouble }
import ./span { Span }
import ./tilted/readability as tilted_readability
import ./tilted/tiling { Tiling }
import ./turn { Turn }
import ./wording { Mark }

pub type Site = level(Surface) | tilted(Tiling)

pub fn Site.new(bottle: Bottle, photo_width: Side, photo_height: Side) -> Site fails Mistake {
  // With no tilt, the tables are those of a level camera.
  claim if succeeds { (result is :level(_)) == (bottle.tilt == 0.0) }

  if bottle.tilt == 0.0 { return :level(Surface(bottle, photo_width, photo_height)) }
  :tilted(Tiling(bottle, photo_width, photo_height))
}

// The first of the photo's rows that has the label.
pub fn Site.top(self) -> Edge {
  match self {
    :level(surface) => surface.top
    :tilted(tiling) => tiling.top
  }
}

pub fn Site.height(self) -> Size {
  match self {
    :level(surface) => surface.rows.size
    :tilted(tiling) => tiling.rows.size
  }
}

pub fn Site.bottom(self) -> Int { @top() + @height() }

// The columns that a label may reach, in one of its rows.
pub fn Site.columns(self, index: Int) -> Span {
  require 0 <= index < @height()

  // The claims about the photo outside the label rest on this, so it's pinned to the tables.
  claim if self is :level(surface) {
    result.from == surface.rows[index].left and result.width() == surface.rows[index].width()
  }

  claim if self is :tilted(tiling) {
    result.from == tiling.rows[index].left and result.width() == tiling.rows[index].shares.size
  }

  match self {
    :level(surface) => surface.rows[index].columns()
    :tilted(tiling) => tiling.rows[index].columns()
  }
}

// The columns that the bottle reaches into, in one of the label's rows.
pub fn Site.outline(self, index: Int) -> Span {
  require 0 <= index < @height()

  // So a level camera's backdrop is looked for in just the columns that the painter is given.
  claim result.covers(@columns(index)) and if self is :level(_) { result == @columns(index) }

  match self {
    :level(_) => @columns(index)
    :tilted(tiling) => @columns(index).joined(tiling.outline[tiling.top + index])
  }
}

// Returns how many columns would go once around the bottle, in artwork with this many rows.
pub fn Site.girth(self, artwork_height: Side) -> Int {
  match self {
    :level(surface) => surface.girth(artwork_height)
    :tilted(tiling) => tiling.profile.girth(artwork_height)
  }
}

// `bodies` says where each of the site's rows has the bottle, and not a cut-out's backdrop.
pub fn Site.check(
  self,
  mark: Mark,
  turn: Turn,
  bodies: [Span],
  artwork_height: Side,
  limit: Percent,
) -> Trouble? {
  require mark.left + mark.width <= turn.girth

  // Wording that gets no other warning is reported exactly when some of it is on the backdrop.
  claim if @check_curve(mark, turn, artwork_height, limit) is some(trouble) {
    result == trouble
  } else if @is_on_backdrop(mark, turn, bodies, artwork_height) {
    result is some(:on_backdrop)
  } else {
    result is none
  }

  if @check_curve(mark, turn, artwork_height, limit) is some(trouble) { return trouble }
  if @is_on_backdrop(mark, turn, bodies, artwork_height) { :on_backdrop } else { none }
}

fn Site.check_curve(
  self,
  mark: Mark,
  turn: Turn,
  artwork_height: Side,
  limit: Percent,
) -> Trouble? {
  require mark.left + mark.width <= turn.girth

  match self {
    :level(surface) => level_readability.check(mark, turn, surface, artwork_height, limit)
    :tilted(tiling) => tilted_readability.check(mark, turn, tiling.profile, artwork_height, limit)
  }
}

fn Site.is_on_backdrop(self, mark: Mark, turn: Turn, bodies: [Span], artwork_height: Side) -> Bool {
  match self {
    :level(surface) => level_readability.is_on_backdrop(mark, turn, surface, bodies, artwork_height)
    :tilted(tiling) => tilted_readability.is_on_backdrop(mark, turn, tiling, bodies, artwork_height)
  }
}
