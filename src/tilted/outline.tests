import random
import ../rays { photo_side }

// The jar's ends go straight up and down, to the photo's edges.
test "on any jar, the outline is the one that its rings' ovals make" (seed: Int) {
  var rng = random.new(seed), jar = rays.any_jar(edit rng)
  (first, last) = (jar.rings[0], jar.rings[jar.rings.size - 1])
  jar.rings =
    [rays.Ring { ..first, height: 0.0 }] + jar.rings + [rays.Ring { ..last, height: 120.0 }]
  for y, span in spans(jar.measured(), photo_side, photo_side) {
    half = jar.half_width(F64(y) + 0.5)
    for reach in [jar.axis - F64(span.from), F64(span.to) - jar.axis] {
      expect half - 1e-6 < reach < half + 1.05
    }
  }
}
