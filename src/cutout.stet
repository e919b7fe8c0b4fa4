// Tells a cut-out's backdrop from its clear glass, though both are fully transparent.
//
// A row's body runs from the bottle's left wall to its right one, and the rest is backdrop. It's
// found once, as the photo is read, and both the painting and the warnings go by it.
import ./picture { Samples, alpha }
import ./span { Span }

// Whether a pixel is in a fully transparent stretch that runs in from one of the bottle's edges.
pub spec fn is_backdrop(bare: [u8], samples: Samples, x: Int) -> Bool {
  samples == 4
    and 0 <= x < bare.size / 4
    and ((every i in 0..x + 1 { bare[4 * i + alpha] == 0 })
      or every i in x..bare.size / 4 { bare[4 * i + alpha] == 0 })
}

// Whether the body is all of the outline but its backdrop. `bare` is the photo inside the outline.
pub spec fn is_body(body: Span, outline: Span, bare: [u8], samples: Samples) -> Bool {
  outline.covers(body) and every x in outline.from..outline.to {
    body.has(x) != is_backdrop(bare, samples, x - outline.from)
  }
}

// `row` is a whole row of the photo, and the bottle was measured to be inside `outline`.
pub fn body_of(row: [u8], samples: Samples, outline: Span) -> Span {
  require outline.to * samples <= row.size

  // It leaves out exactly the fully transparent pixels that run in from either side of the outline.
  claim is_body(result, outline, row[outline.from * samples..outline.to * samples], samples)

  if samples == 3 { return outline }

  var (from, to) = (outline.from, outline.to)
  while from < to and row[4 * from + alpha] == 0 { from += 1 }
  while from < to and row[4 * (to - 1) + alpha] == 0 { to -= 1 }
  Span { from, to }
}
