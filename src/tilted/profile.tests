import random
import ../rays { Point }

fn bottle_of(radii: Str, tilt: F64) -> Bottle {
  bottle.parse("axis 120\nlabel 60 160\ntilt {tilt}\n{radii}")
}

const cylinder = "radius 60 100\nradius 160 100"
const cone = "radius 60 100\nradius 160 50"

test "a tilted label is longer than it is high" {
  profile = Profile(bottle_of(cylinder, each(30.0, -30.0)))
  expect profile.length.is_near(115.47, 0.01) and profile.girth(100) == 545
}

test "a side that narrows faces away from a camera above it, and not from one below" {
  expect Profile(bottle_of(cone, 30.0)).shadow_at(0, 100.0).acos().to_degrees().is_near(75.5, 0.1)
  expect Profile(bottle_of(cone, -30.0)).shadow_at(0, -100.0) == 0.0
}

fn complaint(radii: Str, tilt: F64, width: Side, height: Side) -> Text {
  check_fit(bottle_of(radii, tilt), width, height) catch mistake { return "{mistake}" }
  "none"
}

const bulge = "radius 60 50\nradius 150 100.5\nradius 160 50"

test complaint {
  cylinder, 30.0, 220, 210  => "none"
  cylinder, 30.0, 220, 209  => "the label goes below the photo, which is 209 pixels high"
  cylinder, -30.0, 220, 160 => "none"
  cylinder, -30.0, 220, 159 => "the label goes below the photo, which is 159 pixels high"
  cylinder, -37.0, 220, 240 => "the label goes above the photo"
  cylinder, 30.0, 219, 240  => "the bottle goes outside the photo, which is 219 pixels wide"
  bulge, 30.0, 240, 200     => "the label goes below the photo, which is 200 pixels high"
  bulge, 30.0, 220, 240     => "the bottle goes outside the photo, which is 220 pixels wide"
}

test "on any jar, a ring is in sight just as far round as rays reach it" (seed: Int) {
  var rng = random.new(seed)
  jar = rays.any_jar(edit rng)
  profile = Profile(jar.measured())
  for i, segment in profile.segments {
    for _ in 0..20 {
      height = segment.top + (segment.bottom - segment.top) * (0.001 + 0.998 * rng.float())
      shadow = profile.shadow_at(i, height)
      expect min(shadow, 1.0) <= segment.most_shadow(height) + hair
      for facing in [shadow - 0.002, shadow + 0.002, rng.float()] {
        if not (0.001 < facing < 1.0) or (facing - shadow).abs() < 0.001 { continue }
        expect jar.shows(Point { height: height.abs(), angle: facing.acos() }) == (facing > shadow)
      }
    }
  }
}
