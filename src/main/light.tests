// Whole runs that show how the photo's shade and shine fall on a label.
import server/scenarios { run_command, write_file }
import ../main {
  Color, black_ink, brand, command, cylinder, is_neutral, pale, png_of, red, saved, white_ink,
  with_empty_disk, wrap_jar,
}
import ../png/pictures { Picture }

// How a white label and a black one come out, in a stripe on the bottle and beside it.
data Striped { white_in: Color, white_beside: Color, black_in: Color }

// The bottle is 100 pixels wide, and the stripe includes its first and last columns.
fn wrap_striped(body: Color, stripe: Color, first: Int, last: Int) -> Striped {
  write_file("photo.png", png_of(100, 20, (x, _) => {
    color = if first <= x <= last { stripe } else { body }
    [color[0], color[1], color[2], 255]
  }))

  write_file("bottle.txt", "axis 50\nradius 0 50\nradius 20 50\nlabel 0 20\n")
  write_file("labels/white.png", png_of(200, 20, (_, _) => [255; 4]))
  write_file("labels/black.png", png_of(200, 20, (_, _) => [0, 0, 0, 255]))
  expect run_command(command).exit_code == 0
  (white, black) = (saved("out/white.png"), saved("out/black.png"))
  Striped {
    white_in: color_at(white, 35),
    white_beside: color_at(white, 90),
    black_in: color_at(black, 35),
  }
}

fn color_at(picture: Picture, x: Int) -> Color {
  pixel = picture.row(10)[x]
  [pixel[0], pixel[1], pixel[2]]
}

fn is_within(levels: Int, color: Color, wanted: Color) -> Bool {
  [0, 1, 2].all(k => (Int(color[k]) - Int(wanted[k])).abs() <= levels)
}

fn spread(color: Color) -> u8 {
  max(color[0], max(color[1], color[2])) - min(color[0], min(color[1], color[2]))
}

// Returns where the cylinder's top ring is in a column, at its highest and its lowest, with
// `tilt 30`.
fn top_ring_in(x: Int) -> (F64, F64) {
  [one, other] = [x, x + 1].map(
    edge => 60.0 + F64(10_000 - (edge - 120) * (edge - 120)).sqrt() / 2.0
  ) else panic("there are two")
  (min(one, other), max(one, other))
}

test "a lit side, or a broad band with less than twice the light, is shading" with scenarios {
  with_empty_disk(() => {
    side = wrap_striped([120; 3], [220; 3], 0, 39)
    expect is_within(3, side.white_beside, [143; 3]) and side.black_in == [0; 3]
    band = wrap_striped([190; 3], [220; 3], 20, 59)
    expect is_within(3, band.white_beside, [221; 3]) and band.black_in == [0; 3]
  })
}

test "an orange lamp's highlight stays orange" with scenarios {
  with_empty_disk(() => {
    expect is_within(8, wrap_striped([20; 3], [255, 170, 60], 30, 39).black_in, [255, 170, 60])
  })
}

test "a gray tube in golden oil only shades the label" with scenarios {
  with_empty_disk(() => {
    tube = wrap_striped([205, 150, 55], [125; 3], 33, 36)
    expect tube.black_in == [0; 3]
    expect spread(tube.white_in) <= 1
    expect [0, 1, 2].all(k => tube.white_in[k] < tube.white_beside[k])
  })
}

test "a white highlight is white or pale gray on a yellow or coral bottle" with scenarios {
  body: Color = each([240, 200, 40], [240, 125, 110])
  stripe: Color = each([255; 3], [250, 248, 245])
  with_empty_disk(() => {
    shine = wrap_striped(body, stripe, 30, 39).black_in
    expect shine.all(level => level >= 150) and spread(shine) <= 6
  })
}

test "a pink highlight on a coral bottle isn't turquoise" with scenarios {
  with_empty_disk(() => {
    shine = wrap_striped([240, 125, 110], [255, 200, 190], 30, 39).black_in
    expect shine.all(level => level >= 120)
    expect Int(max(shine[1], shine[2])) <= Int(shine[0]) + 3
  })
}

test "a softbox's reflection shines on the label, and doesn't blacken the rest" with scenarios {
  (body, stripe): (Color, Color) = each(([20; 3], [150; 3]), ([100, 55, 15], [175, 160, 150]))
  last = each(39, 49, 68)
  with_empty_disk(() => {
    reflected = wrap_striped(body, stripe, 20, last)
    expect reflected.white_beside.all(level => level >= 230)
    expect is_within(8, reflected.black_in, [148; 3])
  })
}

test "a highlight doesn't gray the label on a cobalt or red bottle" with scenarios {
  body: Color = each([20, 40, 200], [200, 20, 20])
  last = each(39, 59)
  with_empty_disk(() => {
    expect wrap_striped(body, [255; 3], 20, last).white_beside.all(level => level >= 230)
  })
}

test "what's above and below a tilted label doesn't change its light" with scenarios {
  around = each(black_ink, white_ink, red)
  photo = png_of(240, 240, (x, y) => {
    if x < 20 or x >= 220 { return around }
    (highest, lowest) = top_ring_in(x)
    if F64(y + 1) <= highest or F64(y) >= lowest + 100.0 { return around }
    if 60 <= x < 80 { pale } else { [100, 100, 100, 255] }
  })

  with_empty_disk(() => {
    write_file("photo.png", photo)
    write_file("bottle.txt", "{cylinder}tilt 30")
    write_file("labels/white.png", png_of(600, 100, (_, _) => white_ink))
    write_file("labels/black.png", png_of(600, 100, (_, _) => black_ink))
    expect run_command(command).exit_code == 0
    (white, black) = (saved("out/white.png"), saved("out/black.png"))
    for x in 20..220 {
      (highest, lowest) = top_ring_in(x)
      for y in 0..240 {
        if lowest <= F64(y) and F64(y + 1) <= highest + 100.0 {
          expect white.row(y)[x] == white_ink
          expect black.row(y)[x] == if 60 <= x < 80 { [177, 177, 177, 255] } else { black_ink }
        } else if F64(y + 1) <= highest or F64(y) >= lowest + 100.0 {
          expect white.row(y)[x] == around and black.row(y)[x] == around
        }
      }
    }
  })
}

test "a highlight that fills a beveled foot doesn't darken the rest of the label" with scenarios {
  (foot, tilt, first, last) = each((62, 30, 85, 154), (72, 45, 100, 139))
  beveled = "axis 120\nradius 60 100\nradius 140 100\nradius 160 {foot}\nlabel 60 160\ntilt {tilt}"
  with_empty_disk(() => {
    write_file("labels/en.txt", brand)
    [white, black] = [white_ink, black_ink].map(ink => {
      wrap_jar(
        beveled,
        (x, _) => if first <= x <= last { pale } else { [60, 60, 60, 255] },
        (_, _) => ink,
      )
    }) else panic("there are two")

    expect is_neutral(white) and white.row(150)[180][0] >= 230
    expect is_neutral(black) and black.row(150)[180] == black_ink and black.row(150)[120][0] >= 180
  })
}
