// The bottle's measurements, in the photo's pixels:
//
//   axis 400.5       how far its center line is from the photo's left edge
//   radius 300 180   300 pixels from the top, its radius is 180
//   radius 720 150
//   label 340 690    the label's top and bottom edges
//   tilt 12.5        how many degrees the camera looks down, if it isn't level
import ./lines { Line, Mistake }
import ./picture { Edge, max_side }

// Lengths on the photo are in 256ths of a pixel.
pub const subpixels = 256

pub type Length = Int where 0 <= it <= max_side * subpixels
pub type Radius = Int where subpixels <= it <= max_side * subpixels

// In degrees. A camera that looks up has a negative one.
pub type Tilt = F64 where -45.0 <= it <= 45.0

data Measure { y: Length, radius: Radius }

pub type Bottle {
  pub readonly axis: Length,
  pub readonly top: Edge,
  pub readonly bottom: Edge,
  pub readonly tilt: Tilt,
  measures: List<Measure>,  // From the top down. They reach to both of the label's edges.
} where top < bottom

pub fn parse(text: Str) -> Bottle fails Mistake {
  var axis: Length? = none, label: (Edge, Edge)? = none, radii = Map<Length, Radius>()
  var tilt: Tilt? = none
  for line in lines.entries(text) {
    match line.words {
      ["axis", x] => {
        if axis is not none { fail line.mistake("there's already an axis") }
        axis = parse_length(line, x)
      }
      ["label", top, bottom] => {
        if label is not none { fail line.mistake("there's already a label") }
        label = parse_label(line, top, bottom)
      }
      ["radius", height, length] => {
        y = parse_length(line, height)
        if radii.has(y) { fail line.mistake("there's already a radius at this height") }
        radii[y] = Radius.of(parse_length(line, length))
          else fail line.mistake("a radius has to be at least 1 pixel")
      }
      ["tilt", ..] => {
        if tilt is not none { fail line.mistake("there's already a tilt") }
        tilt = parse_tilt(line) else fail line.mistake("a tilt has to be from -45 to 45 degrees")
      }
      else => fail line.mistake(
        "expected `axis X`, `radius Y RADIUS`, `label TOP BOTTOM` or `tilt DEGREES`"
      )
    }
  }

  (top, bottom) = label else fail Mistake { message: "there's no `label TOP BOTTOM` line" }
  measures = radii.map((y, radius) => Measure { y, radius }).sorted_by(measure => measure.y)
  if not measures.any(measure => measure.y <= top * subpixels) {
    fail Mistake { message: "a radius is needed at or above the label's top" }
  }

  if not measures.any(measure => measure.y >= bottom * subpixels) {
    fail Mistake { message: "a radius is needed at or below the label's bottom" }
  }

  Bottle {
    axis: axis else fail Mistake { message: "there's no `axis X` line" },
    top,
    bottom,
    tilt: tilt else 0.0,
    measures,
  }
}

fn parse_length(line: Line, word: Str) -> Length fails Mistake {
  if word.to_float() is some(pixels) and 0.0 <= pixels <= F64(max_side) {
    return (pixels * F64(subpixels)).round().to_int() else panic("it's in range")
  }

  fail line.mistake("expected a number from 0 to 65535")
}

fn parse_label(line: Line, top: Str, bottom: Str) -> (Edge, Edge) fails Mistake {
  if top.to_int() is some(from) and bottom.to_int() is some(to) and 0 <= from < to <= max_side {
    return (from, to)
  }

  fail line.mistake("expected two whole numbers from 0 to 65535, with the top less than the bottom")
}

fn parse_tilt(line: Line) -> Tilt? {
  [_, degrees] = line.words else return none
  Tilt.of(try degrees.to_float())
}

// The bottle's side runs straight from each measured height to the next.
pub fn Bottle.radius_at(self, y: Int) -> Radius {
  require @top * subpixels <= y <= @bottom * subpixels

  next = @measures.partition_point(measure => measure.y < y)
  below = @measures[next]
  if below.y == y { return below.radius }
  above = @measures[next - 1]
  above.radius + (below.radius - above.radius) * (y - above.y) / (below.y - above.y)
}

// The sine of the tilt. A ring's middle dips or rises by this share of its radius.
pub fn Bottle.dip(self) -> F64 { @tilt.abs().to_radians().sin() }

// Returns each height that was measured and its radius, in pixels, even beyond the label.
pub fn Bottle.bends(self) -> List<(F64, F64)> {
  @measures.map(measure => (in_pixels(measure.y), in_pixels(measure.radius)))
}

// Returns the height and the radius, in pixels, at the label's top, wherever the side may bend
// below that, and at its bottom.
pub fn Bottle.bends_under_label(self) -> List<(F64, F64)> {
  all = @bends()
  (top, bottom) = (F64(@top), F64(@bottom))
  (from, to) =
    (all.partition_point(bend => bend.0 <= top), all.partition_point(bend => bend.0 < bottom))
  [between(all[from - 1], all[from], top)] + all[from..to] + [between(all[to], all[to - 1], bottom)]
}

pub fn in_pixels(length: Length) -> F64 { F64(length) / F64(subpixels) }

// Unlike `radius_at` this doesn't round, which would change the slope of a short stretch.
fn between(one: (F64, F64), other: (F64, F64), y: F64) -> (F64, F64) {
  (y, one.1 + (other.1 - one.1) * (y - one.0) / (other.0 - one.0))
}
