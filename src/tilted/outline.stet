// How far the whole bottle reaches to each side, as a tilted camera sees it.
//
// Each ring is seen as an oval, and the outline goes around them all. Where the side tapers,
// that's wider than the ring at the same height, and may be set by one that's beyond the label.
import ../bottle { Bottle, in_pixels }
import ../picture { Side }
import ../span { Span }
import ./profile { hair }

// Returns the columns that the bottle reaches into, halfway down each of the photo's rows. Its side
// is taken to go straight on past the first and last radii.
pub fn spans(bottle: Bottle, photo_width: Side, photo_height: Side) -> List<Span> {
  (bends, dip) = (bottle.bends(), bottle.dip())
  var halves = List.filled(photo_height, 0.0)
  for i in 1..bends.size {
    ((top, radius), (bottom, last_radius)) = (bends[i - 1], bends[i])
    var cone = Cone {
      height: top,
      radius,
      flare: (last_radius - radius) / (bottom - top),
      top,
      bottom,
    }

    // A ledge that went on would fill the photo.
    if not cone.is_ledge(dip) {
      if i == 1 { cone.top = -F64.infinity() }
      if i == bends.size - 1 { cone.bottom = F64.infinity() }
    }

    reach = dip * max(radius, last_radius) + 1.0
    from = (cone.top - reach).to_int_clamped(0, photo_height)
    for y in from..(cone.bottom + reach).to_int_clamped(0, photo_height) {
      halves[y] = max(halves[y], cone.half_width(F64(y) + 0.5, dip))
    }
  }

  axis = in_pixels(bottle.axis)
  halves.map(half => Span {
    from: (axis - half + hair).floor().to_int_clamped(0, photo_width),
    to: (axis + half - hair).ceil().to_int_clamped(0, photo_width),
  })
}

// A straight stretch of the side, which has this radius at this height.
data Cone { height: F64, radius: F64, flare: F64, top: F64, bottom: F64 }

// Whether it's so flat that the oval at its wider end goes around all of the others.
fn Cone.is_ledge(self, dip: F64) -> Bool { @flare.abs() * dip >= 1.0 }

// Returns how far it reaches from the axis, at a height in the photo.
fn Cone.half_width(self, y: F64, dip: F64) -> F64 {
  lean = @flare * dip
  outermost = if @is_ledge(dip) {
    if lean > 0.0 { @bottom } else { @top }
  } else {
    (y + dip * lean * @radius_at(y) / (1.0 - lean * lean)).clamp(@top, @bottom)
  }

  (radius, rise) = (@radius_at(outermost), (y - outermost).abs())
  if rise >= dip * radius { 0.0 } else { max(radius * radius - (rise / dip).powi(2), 0.0).sqrt() }
}

fn Cone.radius_at(self, y: F64) -> F64 { @radius + @flare * (y - @height) }
