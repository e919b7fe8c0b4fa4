// Whole runs on cut-outs: clear glass, the backdrop, and wording that falls on that.
import server/scenarios { CommandResult, run_command, write_file }
import ../main {
  Color, black_ink, brand, command, cylinder, en_is_readable, expect_column, pale, png_of, red,
  saved, with_empty_disk, wrap_jar, write_jar,
}
import ../picture { Pixel }

const wall: Pixel = [120, 120, 120, 255]
const see_through: Pixel = [0; 4]
const glass: Pixel = [90, 90, 90, 64]

// The bottle is columns 10 to 109, and all rows are alike. The rest is fully transparent.
data CutOut { radius: Int, hidden: Color, on_bottle: List<Pixel> }

fn CutOut.pixel(self, x: Int) -> Pixel {
  if 10 <= x < 110 { @on_bottle[x - 10] } else { [@hidden[0], @hidden[1], @hidden[2], 0] }
}

// Returns the bottle's part of a row, under artwork of one color.
fn CutOut.under(self, ink: Pixel) -> List<Pixel> {
  write_file("photo.png", png_of(120, 20, (x, _) => @pixel(x)))
  write_file("bottle.txt", "axis 60\nradius 0 {@radius}\nradius 20 {@radius}\nlabel 0 20\n")
  write_file("labels/en.png", png_of(400, 20, (_, _) => ink))
  expect run_command(command).exit_code == 0
  picture = saved("out/en.png")
  for i, pixel in picture.pixels {
    x = i % 120
    expect pixel == if 10 <= x < 110 { picture.row(0)[x] } else { @pixel(x) }
  }

  copy picture.row(0)[10..110]
}

fn cylinder_of(radius: Int, tilt: Int = 0) -> Text {
  "axis 120\nradius 60 {radius}\nradius 160 {radius}\nlabel 60 160\ntilt {tilt}"
}

// A cut-out of a cylinder whose radius is 100.
fn tub(x: Int, y: Int, tilt: Int) -> Pixel {
  (across, down) = (F64(x) + 0.5 - 120.0, F64(y) + 0.5 - 110.0)
  if across.abs() >= 100.0 { return see_through }
  dip = F64(tilt).to_radians().sin().abs() * (10_000.0 - across * across).sqrt()
  if down.abs() < 50.0 + dip { wall } else { see_through }
}

// A clear cut-out of that cylinder for a level camera. Its left wall is missing in `gap`'s rows.
fn two_walls(x: Int, y: Int, gap: (Int, Int)) -> Pixel {
  if 20 <= x <= 22 and not (gap.0 <= y < gap.1) or 217 <= x <= 219 { wall } else { see_through }
}

fn brand_is_on_backdrop() -> CommandResult {
  CommandResult {
    exit_code: 1,
    stdout: "en.png: warning: \"Brand\" falls on the photo's backdrop\n",
  }
}

test "a label on clear glass is as opaque as its artwork" with scenarios {
  photo = CutOut { radius: 50, hidden: [255, 0, 0], on_bottle: List.filled(100, glass) }
  with_empty_disk(() => {
    expect photo.under([255; 4]).all(pixel => pixel == [255; 4])
    expect photo.under([0, 0, 0, 128]).all(pixel => pixel == [39, 39, 39, 160])
    expect photo.under([9, 9, 9, 0]) == photo.on_bottle
  })
}

test "a label covers fully transparent glass in the middle of a bottle" with scenarios {
  on_bottle = List<Pixel>.filled_by(100, x => if 30 <= x < 70 { [255, 0, 0, 0] } else { glass })
  photo = CutOut { radius: 50, hidden: [255, 0, 0], on_bottle }
  with_empty_disk(() => {
    expect photo.under([0, 0, 0, 255])[50] == [0, 0, 0, 255]
    expect photo.under([0, 0, 0, 128])[50] == [0, 0, 0, 128]
    expect photo.under([9, 9, 9, 0]) == on_bottle
  })
}

test "a cut-out that's measured too wide is lit the same, whatever color is hidden" with scenarios {
  on_bottle = List<Pixel>.filled_by(100, x => if x < 40 {
    [220, 220, 220, 255]
  } else {
    [120, 120, 120, 255]
  })

  photo = CutOut { radius: 52, hidden: each([0; 3], [255; 3], [255, 0, 0]), on_bottle }
  with_empty_disk(() => {
    (black, white) = (photo.under([0, 0, 0, 255]), photo.under([255; 4]))
    expect black[20] == [0, 0, 0, 255] and black[70] == [0, 0, 0, 255]
    expect white[20] == [255; 4] and white[70] == [143, 143, 143, 255]
  })
}

test "a tilted label covers the glass between two walls, and leaves the backdrop" with scenarios {
  clear: Pixel = [255, 0, 0, 0]
  with_empty_disk(() => {
    picture = wrap_jar(
      "{cylinder}tilt 30",
      (x, _) => if 22 <= x <= 39 or 200 <= x <= 217 { pale } else { clear },
      (_, _) => black_ink,
    )
    for y in 0..240 {
      expect (picture.row(y)[..22] + picture.row(y)[218..]).all(pixel => pixel == clear)
    }

    expect_column(picture, 120, 110, 208, clear)
  })
}

test "clear glass gets its label where the side leans toward the camera" with scenarios {
  (tilt, top, bottom, row) = each((30, 200, 280, 420), (-30, 280, 200, 179))
  photo = png_of(700, 600, (x, y) => {
    height = F64(if tilt > 0 { y } else { 599 - y }) + 0.5
    inside = 1.0206 * (120.0 + 0.4 * height) - (F64(x) + 0.5 - 350.0).abs()
    if 0.0 < inside < 3.0 { wall } else { see_through }
  })

  with_empty_disk(() => {
    write_file("photo.png", photo)
    write_file(
      "bottle.txt",
      "axis 350\nradius 200 {top}\nradius 400 {bottom}\nlabel 200 400\ntilt {tilt}",
    )
    write_file("labels/en.png", png_of(200, 100, (_, _) => red))
    write_file("labels/en.txt", "80 40 40 20 Brand")
    expect run_command(command) == CommandResult { stdout: en_is_readable }
    expect saved("out/en.png").row(row)[350] == red
  })
}

test "radii that are a little too large leave no rim under a cut-out's foot" with scenarios {
  set_time_limit(120s)
  (radius, tilt) = (each(102, 101, 103), each(20, 30, 45, -20))
  with_empty_disk(() => {
    write_jar(cylinder_of(radius, tilt), (x, y) => tub(x, y, tilt), (_, _) => red)
    write_file("labels/en.txt", brand)
    expect run_command(command) == CommandResult { stdout: en_is_readable }
    picture = saved("out/en.png")
    expect picture.row(if tilt > 0 { 145 } else { 75 })[120] == red
    for i, pixel in picture.pixels {
      if tub(i % 240, i / 240, tilt) == see_through { expect pixel == see_through }
    }
  })
}

test "wording is reported if clear glass was measured inside its walls" with scenarios {
  with_empty_disk(() => {
    write_jar(cylinder_of(97), (x, y) => two_walls(x, y, (0, 0)), (_, _) => red)
    write_file("labels/en.txt", brand)
    for options in ["", " --limit 0"] {
      expect run_command("{command}{options}") == brand_is_on_backdrop()
      expect saved("out/en.png") == saved("photo.png")
    }

    // Wording only gets one warning.
    expect run_command("{command} --limit 100").stdout
      == "en.png: warning: \"Brand\" is squeezed to 97%, and the limit is 100%\n"
    write_file("labels/en.txt", "0 20 400 20 Wide")
    expect run_command(command).stdout == "en.png: warning: \"Wide\" curves out of sight\n"
  })
}

test "a gap in a wall is reported only if it crosses the wording" with scenarios {
  gap = each((0, 0), (100, 110), (99, 100), (70, 80), (80, 81))
  with_empty_disk(() => {
    write_jar(cylinder, (x, y) => two_walls(x, y, gap), (_, _) => red)
    write_file("labels/en.txt", brand)
    expect run_command(command)
      == if 80 <= gap.0 < 100 {
        brand_is_on_backdrop()
      } else {
        CommandResult { stdout: en_is_readable }
      }
  })
}

test "with a bleed, a gap in a wall is reported in just the wording's rows" with scenarios {
  (row, is_reported) = each((79, false), (80, true), (99, true), (100, false))
  with_empty_disk(() => {
    write_file("photo.png", png_of(240, 240, (x, y) => two_walls(x, y, (row, row + 1))))
    write_file("bottle.txt", cylinder)
    write_file("labels/en.png", png_of(420, 120, (_, _) => red))
    write_file("labels/en.txt", "190 30 40 20 Brand")
    expect run_command("{command} --bleed 10")
      == if is_reported { brand_is_on_backdrop() } else { CommandResult { stdout: en_is_readable } }
  })
}

test "with a tilt, wording is reported on a photo that's all backdrop" with scenarios {
  with_empty_disk(() => {
    write_jar(cylinder_of(each(97, 100), 20), (_, _) => see_through, (_, _) => red)
    write_file("labels/en.txt", brand)
    expect run_command(command) == brand_is_on_backdrop()
  })
}
