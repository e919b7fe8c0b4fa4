// These tests run the real main on a simulated machine.
import file_details
import random
import system { FakeDisk }
import server/scenarios {
  CommandResult, check_all_or_nothing, check_concurrent, main_host, read_file_bytes, run_command,
  write_file,
}
import ./picture { Pixel }
import ./png/pictures { Picture }
import ./samples { decoded }

const red: Pixel = [255, 0, 0, 255]
const blue: Pixel = [0, 0, 255, 255]
const command = "photo.png bottle.txt labels out"
const en_is_readable = "en.png: all of the marked wording is readable\n"
const glass: Pixel = [90, 90, 90, 64]
const cylinder = "axis 120\nradius 60 100\nradius 160 100\nlabel 60 160\n"
const pale: Pixel = [200, 200, 200, 255]
const black_ink: Pixel = [0, 0, 0, 255]
const white_ink: Pixel = [255; 4]
const wall: Pixel = [120, 120, 120, 255]
const see_through: Pixel = [0; 4]
const brand = "180 20 40 20 Brand"
const with_bleed = "{command} --bleed 10"
const not_a_png = "not a picture\n"

fn png_of(width: Int, height: Int, color: fn(Int, Int) -> Pixel) -> List<u8> {
  pixels = List.filled_by(width * height, i => color(i % width, i / width))
  pictures.encode(Picture { width, height, pixels })
}

fn saved(path: Str) -> Picture {
  pictures.decode(read_file_bytes(path) else panic("not saved"))
}

// The bottle is evenly lit, from column 4 to 20. A label of 4 rows goes around it in 51 columns.
fn photographed(x: Int, y: Int) -> Pixel {
  if 4 <= x < 20 { [200, 200, 200, 255] } else { [u8(x), u8(y), 7, u8(10 * x)] }
}

fn with_empty_disk(scene: fn()) { scenarios.run(main, autostart: false, () => scene()) }

fn with_shop(scene: fn()) {
  files = [
    ("bottle.txt", "axis 12\nradius 0 8\nradius 8 8\nlabel 2 6"),
    ("labels/en.txt", "4 0 6 4 Day cream"),
  ]

  scenarios.run(main, autostart: false, files: files.map(z => (z.0, z.1.bytes)), () => {
    write_file("photo.png", png_of(24, 8, photographed))
    write_file("labels/en.png", png_of(51, 4, (x, _) => if 4 <= x < 10 { red } else { blue }))
    scene()
  })
}

fn in_any_case(ending: Str, capitals: u8) -> Text {
  List
    .filled_by(ending.size, i => {
      letter = ending[i..i + 1]
      if (capitals >> i) & 1 == 1 { letter.upper_ascii() } else { letter.lower_ascii() }
    })
    .join("")
}

fn expect_refusal(arguments: Str, message: Str) {
  expect run_command(arguments) == CommandResult { exit_code: 2, stderr: "labelwrap: {message}\n" }
}

fn all_files() -> Map<Text, List<u8>> {
  var files = Map<Text, List<u8>>()
  main_host().edit_disk(disk => { files = disk.files })
  files
}

fn make_link(at: Str, target: Str) {
  main_host().edit_disk(disk => {
    with Fs, Disk, FileInfo, FileControl = edit disk {
      file_details.make_symlink(system.any_path(target), system.any_path(at))
    }
  })
}

type Color = [u8; 3]

// How a white label and a black one come out, in a stripe on the bottle and beside it.
data Striped { white_in: Color, white_beside: Color, black_in: Color }

// The bottle is 100 pixels wide, and the stripe includes its first and last columns.
fn wrap_striped(body: Color, stripe: Color, first: Int, last: Int) -> Striped {
  write_file("photo.png", png_of(100, 20, (x, _) => {
    color = if first <= x <= last { stripe } else { body }
    [color[0], color[1], color[2], 255]
  }))

  write_file("bottle.txt", "axis 50\nradius 0 50\nradius 20 50\nlabel 0 20\n")
  write_file("labels/white.png", png_of(200, 20, (_, _) => [255; 4]))
  write_file("labels/black.png", png_of(200, 20, (_, _) => [0, 0, 0, 255]))
  expect run_command(command).exit_code == 0
  (white, black) = (saved("out/white.png"), saved("out/black.png"))
  Striped {
    white_in: color_at(white, 35),
    white_beside: color_at(white, 90),
    black_in: color_at(black, 35),
  }
}

fn color_at(picture: Picture, x: Int) -> Color {
  pixel = picture.row(10)[x]
  [pixel[0], pixel[1], pixel[2]]
}

fn is_within(levels: Int, color: Color, wanted: Color) -> Bool {
  [0, 1, 2].all(k => (Int(color[k]) - Int(wanted[k])).abs() <= levels)
}

fn spread(color: Color) -> u8 {
  max(color[0], max(color[1], color[2])) - min(color[0], min(color[1], color[2]))
}

// The bottle is columns 10 to 109, and all rows are alike. The rest is fully transparent.
data CutOut { radius: Int, hidden: Color, on_bottle: List<Pixel> }

fn CutOut.pixel(self, x: Int) -> Pixel {
  if 10 <= x < 110 { @on_bottle[x - 10] } else { [@hidden[0], @hidden[1], @hidden[2], 0] }
}

// Returns the bottle's part of a row, under artwork of one color.
fn CutOut.under(self, ink: Pixel) -> List<Pixel> {
  write_file("photo.png", png_of(120, 20, (x, _) => @pixel(x)))
  write_file("bottle.txt", "axis 60\nradius 0 {@radius}\nradius 20 {@radius}\nlabel 0 20\n")
  write_file("labels/en.png", png_of(400, 20, (_, _) => ink))
  expect run_command(command).exit_code == 0
  picture = saved("out/en.png")
  for i, pixel in picture.pixels {
    x = i % 120
    expect pixel == if 10 <= x < 110 { picture.row(0)[x] } else { @pixel(x) }
  }

  copy picture.row(0)[10..110]
}

// The photo is 240 pixels square, and the artwork is 400 by 100.
fn write_jar(measurements: Str, photo: fn(Int, Int) -> Pixel, artwork: fn(Int, Int) -> Pixel) {
  write_file("photo.png", png_of(240, 240, photo))
  write_file("bottle.txt", measurements)
  write_file("labels/en.png", png_of(400, 100, artwork))
}

fn wrap_jar(
  measurements: Str,
  photo: fn(Int, Int) -> Pixel,
  artwork: fn(Int, Int) -> Pixel,
) -> Picture {
  write_jar(measurements, photo, artwork)
  expect run_command(command).exit_code == 0
  saved("out/en.png")
}

fn expect_column(picture: Picture, x: Int, first: Int, last: Int, photo: Pixel) {
  for y in 0..240 {
    if first <= y <= last { expect picture.row(y)[x] == black_ink }
    if y < first - 1 or y > last + 1 { expect picture.row(y)[x] == photo }
  }
}

// Returns where the cylinder's top ring is in a column, at its highest and its lowest, with
// `tilt 30`.
fn top_ring_in(x: Int) -> (F64, F64) {
  [one, other] = [x, x + 1].map(
    edge => 60.0 + F64(10_000 - (edge - 120) * (edge - 120)).sqrt() / 2.0
  ) else panic("there are two")
  (min(one, other), max(one, other))
}

fn cylinder_of(radius: Int, tilt: Int = 0) -> Text {
  "axis 120\nradius 60 {radius}\nradius 160 {radius}\nlabel 60 160\ntilt {tilt}"
}

// A cut-out of a cylinder whose radius is 100.
fn tub(x: Int, y: Int, tilt: Int) -> Pixel {
  (across, down) = (F64(x) + 0.5 - 120.0, F64(y) + 0.5 - 110.0)
  if across.abs() >= 100.0 { return see_through }
  dip = F64(tilt).to_radians().sin().abs() * (10_000.0 - across * across).sqrt()
  if down.abs() < 50.0 + dip { wall } else { see_through }
}

// A clear cut-out of that cylinder for a level camera. Its left wall is missing in `gap`'s rows.
fn two_walls(x: Int, y: Int, gap: (Int, Int)) -> Pixel {
  if 20 <= x <= 22 and not (gap.0 <= y < gap.1) or 217 <= x <= 219 { wall } else { see_through }
}

fn brand_is_on_backdrop() -> CommandResult {
  CommandResult {
    exit_code: 1,
    stdout: "en.png: warning: \"Brand\" falls on the photo's backdrop\n",
  }
}

// Artwork that's red in its outer 10 pixels.
fn edged_in_red(width: Int, height: Int, inside: fn(Int, Int) -> Pixel) -> List<u8> {
  png_of(width, height, (x, y) => {
    if 10 <= x < width - 10 and 10 <= y < height - 10 { inside(x, y) } else { red }
  })
}

fn with_pale_cylinder(scene: fn()) {
  with_empty_disk(() => {
    write_file("photo.png", png_of(240, 240, (_, _) => pale))
    write_file("bottle.txt", cylinder)
    scene()
  })
}

fn black_square() -> List<u8> {
  edged_in_red(420, 120, (x, y) => if 190 <= x <= 229 and 40 <= y <= 79 {
    black_ink
  } else {
    white_ink
  })
}

fn is_neutral(picture: Picture) -> Bool {
  picture.pixels.all(pixel => pixel[0] == pixel[1] and pixel[1] == pixel[2])
}

fn wide_is_squeezed(size: Int) -> CommandResult {
  stdout = "en.png: warning: \"Wide\" is squeezed to {size}%, and the limit is 50%\n"
  CommandResult { exit_code: 1, stdout }
}

fn nothing_left_line(name: Str) -> Text {
  "labelwrap: labels/{name}: the bleed leaves nothing of this artwork\n"
}

// Runs the command on just these files, and expects it to leave them as they were.
fn expect_refusal_of(files: [(Str, Str)], message: Str) {
  with_empty_disk(() => {
    for (path, contents) in files { write_file(path, contents) }
    before = all_files()
    expect_refusal(command, message)
    expect all_files() == before
  })
}

test "the wording is centered, and the rest of the photo is untouched" with scenarios {
  with_shop(() => {
    expect run_command(command) == CommandResult { stdout: en_is_readable }
    picture = saved("out/en.png")
    expect (picture.width, picture.height) == (24, 8)
    for i, pixel in picture.pixels {
      (x, y) = (i % 24, i / 24)
      if not (4 <= x < 20 and 2 <= y < 6) {
        expect pixel == photographed(x, y)
      } else if 10 <= x < 14 {
        expect pixel == red
      } else if x < 9 or x >= 15 {
        expect pixel == blue
      }
    }
  })
}

test "squeezed and hidden wording is reported, and the picture is still made" with scenarios {
  with_shop(() => {
    write_file("labels/en.txt", "0 0 4 1 Brand\n4 1 6 1 Size\n13 2 4 1 Name\n26 3 4 1 Small print")
    hidden =
      ["Brand", "Small print"].map(name => "en.png: warning: \"{name}\" curves out of sight\n")
    squeezed = "en.png: warning: \"Size\" is squeezed to 21%, and the limit is 50%\n"
    expect run_command(command)
      == CommandResult { exit_code: 1, stdout: hidden[0] + squeezed + hidden[1] }
    expect run_command("{command} --limit 21")
      == CommandResult { exit_code: 1, stdout: hidden[0] + hidden[1] }
    expect saved("out/en.png").width == 24
  })
}

test "every box is checked if the lines end in CR alone" with scenarios {
  with_shop(() => {
    write_file("labels/en.txt", "12\t0\t6\t1\tBrand\r0\t2\t30\t1\tDay cream\r")
    expect run_command(command) == CommandResult {
      exit_code: 1,
      stdout: "en.png: warning: \"Day cream\" curves out of sight\n",
    }
  })
}

test "a lit side, or a broad band with less than twice the light, is shading" with scenarios {
  with_empty_disk(() => {
    side = wrap_striped([120; 3], [220; 3], 0, 39)
    expect is_within(3, side.white_beside, [143; 3]) and side.black_in == [0; 3]
    band = wrap_striped([190; 3], [220; 3], 20, 59)
    expect is_within(3, band.white_beside, [221; 3]) and band.black_in == [0; 3]
  })
}

test "an orange lamp's highlight stays orange" with scenarios {
  with_empty_disk(() => {
    expect is_within(8, wrap_striped([20; 3], [255, 170, 60], 30, 39).black_in, [255, 170, 60])
  })
}

test "a gray tube in golden oil only shades the label" with scenarios {
  with_empty_disk(() => {
    tube = wrap_striped([205, 150, 55], [125; 3], 33, 36)
    expect tube.black_in == [0; 3]
    expect spread(tube.white_in) <= 1
    expect [0, 1, 2].all(k => tube.white_in[k] < tube.white_beside[k])
  })
}

test "a white highlight is white or pale gray on a yellow or coral bottle" with scenarios {
  body: Color = each([240, 200, 40], [240, 125, 110])
  stripe: Color = each([255; 3], [250, 248, 245])
  with_empty_disk(() => {
    shine = wrap_striped(body, stripe, 30, 39).black_in
    expect shine.all(level => level >= 150) and spread(shine) <= 6
  })
}

test "a pink highlight on a coral bottle isn't turquoise" with scenarios {
  with_empty_disk(() => {
    shine = wrap_striped([240, 125, 110], [255, 200, 190], 30, 39).black_in
    expect shine.all(level => level >= 120)
    expect Int(max(shine[1], shine[2])) <= Int(shine[0]) + 3
  })
}

test "a softbox's reflection shines on the label, and doesn't blacken the rest" with scenarios {
  (body, stripe): (Color, Color) = each(([20; 3], [150; 3]), ([100, 55, 15], [175, 160, 150]))
  last = each(39, 49, 68)
  with_empty_disk(() => {
    reflected = wrap_striped(body, stripe, 20, last)
    expect reflected.white_beside.all(level => level >= 230)
    expect is_within(8, reflected.black_in, [148; 3])
  })
}

test "a highlight doesn't gray the label on a cobalt or red bottle" with scenarios {
  body: Color = each([20, 40, 200], [200, 20, 20])
  last = each(39, 59)
  with_empty_disk(() => {
    expect wrap_striped(body, [255; 3], 20, last).white_beside.all(level => level >= 230)
  })
}

test "a label on clear glass is as opaque as its artwork" with scenarios {
  photo = CutOut { radius: 50, hidden: [255, 0, 0], on_bottle: List.filled(100, glass) }
  with_empty_disk(() => {
    expect photo.under([255; 4]).all(pixel => pixel == [255; 4])
    expect photo.under([0, 0, 0, 128]).all(pixel => pixel == [39, 39, 39, 160])
    expect photo.under([9, 9, 9, 0]) == photo.on_bottle
  })
}

test "a label covers fully transparent glass in the middle of a bottle" with scenarios {
  on_bottle = List<Pixel>.filled_by(100, x => if 30 <= x < 70 { [255, 0, 0, 0] } else { glass })
  photo = CutOut { radius: 50, hidden: [255, 0, 0], on_bottle }
  with_empty_disk(() => {
    expect photo.under([0, 0, 0, 255])[50] == [0, 0, 0, 255]
    expect photo.under([0, 0, 0, 128])[50] == [0, 0, 0, 128]
    expect photo.under([9, 9, 9, 0]) == on_bottle
  })
}

test "a cut-out that's measured too wide is lit the same, whatever color is hidden" with scenarios {
  on_bottle = List<Pixel>.filled_by(100, x => if x < 40 {
    [220, 220, 220, 255]
  } else {
    [120, 120, 120, 255]
  })

  photo = CutOut { radius: 52, hidden: each([0; 3], [255; 3], [255, 0, 0]), on_bottle }
  with_empty_disk(() => {
    (black, white) = (photo.under([0, 0, 0, 255]), photo.under([255; 4]))
    expect black[20] == [0, 0, 0, 255] and black[70] == [0, 0, 0, 255]
    expect white[20] == [255; 4] and white[70] == [143, 143, 143, 255]
  })
}

test "a bad tilt is refused before the photo is read" with scenarios {
  (tilts, complaint) = each(
    ("tilt 45.5", "bottle.txt: line 5: a tilt has to be from -45 to 45 degrees"),
    ("tilt nan", "bottle.txt: line 5: a tilt has to be from -45 to 45 degrees"),
    ("tilt 0\ntilt 12.5", "bottle.txt: line 6: there's already a tilt"),
    (
      "tlit 15",
      "bottle.txt: line 5: expected `axis X`, `radius Y RADIUS`, `label TOP BOTTOM` or `tilt DEGREES`",
    ),
    ("tilt -45", "photo.png: it isn't a PNG file"),
  )

  with_empty_disk(() => {
    for path in ["photo.png", "labels/en.png"] { write_file(path, not_a_png) }
    write_file("bottle.txt", "{cylinder}{tilts}\n")
    expect run_command(command)
      == CommandResult { exit_code: 2, stderr: "labelwrap: {complaint}\n" }
  })
}

test "a label dips in the middle if the camera looks down, and rises if it looks up"
    with scenarios {
  with_empty_disk(() => {
    down = wrap_jar("{cylinder}tilt 30", (_, _) => pale, (_, _) => black_ink)
    expect_column(down, 120, 110, 208, pale)
    expect_column(down, 200, 90, 188, pale)
    for (y, share) in [(89, 0.33), (189, 0.67)] {
      expect (1.0 - decoded(down.row(y)[200][0]) / decoded(200)).is_near(share, 0.02)
    }

    up = wrap_jar("{cylinder}tilt -30", (_, _) => pale, (_, _) => black_ink)
    expect_column(up, 120, 11, 109, pale)
  })
}

test "a square is as much wider than it's high as the tilt makes it" with scenarios {
  (tilt, middle, width) = each(("tilt 30", 160, 46), ("", 110, 40))
  with_empty_disk(() => {
    picture = wrap_jar(
      "{cylinder}{tilt}",
      (_, _) => pale,
      (x, y) => {
        if 180 <= x < 220 and 30 <= y < 70 { black_ink } else { white_ink }
      },
    )

    expect picture.row(middle).count(pixel => pixel[0] < 188) == width
    expect List.filled_by(240, y => picture.row(y)[120]).count(pixel => pixel[0] < 188) == 40
  })
}

test "a tilt of 0 gives the same file as none" with scenarios {
  with_shop(() => {
    _ = run_command(command)
    level = read_file_bytes("out/en.png")
    write_file("bottle.txt", "axis 12\nradius 0 8\nradius 8 8\nlabel 2 6\ntilt {each("0", "-0.0")}")
    expect run_command(command) == CommandResult { stdout: en_is_readable }
    expect read_file_bytes("out/en.png") == level
  })
}

test "a ring that leaves the photo stops the batch" with scenarios {
  with_empty_disk(() => {
    write_file("photo.png", png_of(240, 200, (_, _) => pale))
    write_file("labels/en.png", png_of(400, 100, (_, _) => black_ink))
    for (tilt, place) in [
      (30, "below the photo, which is 200 pixels high"),
      (-40, "above the photo"),
    ] {
      write_file("bottle.txt", "{cylinder}tilt {tilt}")
      expect run_command(command)
        == CommandResult { exit_code: 2, stderr: "labelwrap: bottle.txt: the label goes {place}\n" }
      expect read_file_bytes("out/en.png") is none
    }

    write_file("bottle.txt", "{cylinder}tilt -30")
    expect run_command(command).exit_code == 0
  })
}

test "what's above and below a tilted label doesn't change its light" with scenarios {
  around = each(black_ink, white_ink, red)
  photo = png_of(240, 240, (x, y) => {
    if x < 20 or x >= 220 { return around }
    (highest, lowest) = top_ring_in(x)
    if F64(y + 1) <= highest or F64(y) >= lowest + 100.0 { return around }
    if 60 <= x < 80 { pale } else { [100, 100, 100, 255] }
  })

  with_empty_disk(() => {
    write_file("photo.png", photo)
    write_file("bottle.txt", "{cylinder}tilt 30")
    write_file("labels/white.png", png_of(600, 100, (_, _) => white_ink))
    write_file("labels/black.png", png_of(600, 100, (_, _) => black_ink))
    expect run_command(command).exit_code == 0
    (white, black) = (saved("out/white.png"), saved("out/black.png"))
    for x in 20..220 {
      (highest, lowest) = top_ring_in(x)
      for y in 0..240 {
        if lowest <= F64(y) and F64(y + 1) <= highest + 100.0 {
          expect white.row(y)[x] == white_ink
          expect black.row(y)[x] == if 60 <= x < 80 { [177, 177, 177, 255] } else { black_ink }
        } else if F64(y + 1) <= highest or F64(y) >= lowest + 100.0 {
          expect white.row(y)[x] == around and black.row(y)[x] == around
        }
      }
    }
  })
}

test "a highlight that fills a beveled foot doesn't darken the rest of the label" with scenarios {
  (foot, tilt, first, last) = each((62, 30, 85, 154), (72, 45, 100, 139))
  beveled = "axis 120\nradius 60 100\nradius 140 100\nradius 160 {foot}\nlabel 60 160\ntilt {tilt}"
  with_empty_disk(() => {
    write_file("labels/en.txt", brand)
    [white, black] = [white_ink, black_ink].map(ink => {
      wrap_jar(
        beveled,
        (x, _) => if first <= x <= last { pale } else { [60, 60, 60, 255] },
        (_, _) => ink,
      )
    }) else panic("there are two")

    expect is_neutral(white) and white.row(150)[180][0] >= 230
    expect is_neutral(black) and black.row(150)[180] == black_ink and black.row(150)[120][0] >= 180
  })
}

test "a side that faces away hides its artwork and its wording" with scenarios {
  cone = "axis 120\nradius 60 100\nradius 160 50\nlabel 60 160\n"
  wide_is_hidden = "en.png: warning: \"Wide\" curves out of sight\n"
  with_empty_disk(() => {
    write_jar(
      "{cone}tilt 30",
      (_, _) => pale,
      (x, _) => if 93 <= x <= 306 { black_ink } else { red },
    )
    write_file("labels/en.txt", "195 0 10 10 Name\n90 0 220 10 Wide\n")
    expect run_command("{command} --limit 90") == CommandResult {
      exit_code: 1,
      stdout: "en.png: warning: \"Name\" is squeezed to 59%, and the limit is 90%\n{wide_is_hidden}",
    }

    expect saved("out/en.png").pixels.all(pixel => pixel[0] == pixel[1])
    expect run_command("{command} --limit 0")
      == CommandResult { exit_code: 1, stdout: wide_is_hidden }

    write_file("bottle.txt", "{cone}tilt -30")
    expect run_command("{command} --limit 90") == CommandResult {
      exit_code: 1,
      stdout: "en.png: warning: \"Wide\" is squeezed to 17%, and the limit is 90%\n",
    }

    row = saved("out/en.png").row(90).list()
    for side in [row[..120], row[120..]] { expect side.any(pixel => Int(pixel[0]) > pixel[1] + 50) }
  })
}

test "a tilted cut-out's backdrop is found along its rings" with scenarios {
  clear: Pixel = [255, 0, 0, 0]
  with_empty_disk(() => {
    picture = wrap_jar(
      "{cylinder}tilt 30",
      (x, _) => if 22 <= x <= 39 or 200 <= x <= 217 { pale } else { clear },
      (_, _) => black_ink,
    )
    for y in 0..240 {
      expect (picture.row(y)[..22] + picture.row(y)[218..]).all(pixel => pixel == clear)
    }

    expect_column(picture, 120, 110, 208, clear)
  })
}

test "clear glass gets its label where the side leans toward the camera" with scenarios {
  (tilt, top, bottom, row) = each((30, 200, 280, 420), (-30, 280, 200, 179))
  photo = png_of(700, 600, (x, y) => {
    height = F64(if tilt > 0 { y } else { 599 - y }) + 0.5
    inside = 1.0206 * (120.0 + 0.4 * height) - (F64(x) + 0.5 - 350.0).abs()
    if 0.0 < inside < 3.0 { wall } else { see_through }
  })

  with_empty_disk(() => {
    write_file("photo.png", photo)
    write_file(
      "bottle.txt",
      "axis 350\nradius 200 {top}\nradius 400 {bottom}\nlabel 200 400\ntilt {tilt}",
    )
    write_file("labels/en.png", png_of(200, 100, (_, _) => red))
    write_file("labels/en.txt", "80 40 40 20 Brand")
    expect run_command(command) == CommandResult { stdout: en_is_readable }
    expect saved("out/en.png").row(row)[350] == red
  })
}

test "radii that are a little too large leave no rim under a cut-out's foot" with scenarios {
  set_time_limit(120s)
  (radius, tilt) = (each(102, 101, 103), each(20, 30, 45, -20))
  with_empty_disk(() => {
    write_jar(cylinder_of(radius, tilt), (x, y) => tub(x, y, tilt), (_, _) => red)
    write_file("labels/en.txt", brand)
    expect run_command(command) == CommandResult { stdout: en_is_readable }
    picture = saved("out/en.png")
    expect picture.row(if tilt > 0 { 145 } else { 75 })[120] == red
    for i, pixel in picture.pixels {
      if tub(i % 240, i / 240, tilt) == see_through { expect pixel == see_through }
    }
  })
}

test "wording is reported if clear glass was measured inside its walls" with scenarios {
  with_empty_disk(() => {
    write_jar(cylinder_of(97), (x, y) => two_walls(x, y, (0, 0)), (_, _) => red)
    write_file("labels/en.txt", brand)
    for options in ["", " --limit 0"] {
      expect run_command("{command}{options}") == brand_is_on_backdrop()
      expect saved("out/en.png") == saved("photo.png")
    }

    // Wording only gets one warning.
    expect run_command("{command} --limit 100").stdout
      == "en.png: warning: \"Brand\" is squeezed to 97%, and the limit is 100%\n"
    write_file("labels/en.txt", "0 20 400 20 Wide")
    expect run_command(command).stdout == "en.png: warning: \"Wide\" curves out of sight\n"
  })
}

test "a gap in a wall is reported only if it crosses the wording" with scenarios {
  gap = each((0, 0), (100, 110), (99, 100), (70, 80), (80, 81))
  with_empty_disk(() => {
    write_jar(cylinder, (x, y) => two_walls(x, y, gap), (_, _) => red)
    write_file("labels/en.txt", brand)
    expect run_command(command)
      == if 80 <= gap.0 < 100 {
        brand_is_on_backdrop()
      } else {
        CommandResult { stdout: en_is_readable }
      }
  })
}

test "with a tilt, wording is reported on a photo that's all backdrop" with scenarios {
  with_empty_disk(() => {
    write_jar(cylinder_of(each(97, 100), 20), (_, _) => see_through, (_, _) => red)
    write_file("labels/en.txt", brand)
    expect run_command(command) == brand_is_on_backdrop()
  })
}

test "a bad bleed is refused before the photo is read" with scenarios {
  (bleed, complaint) = each(
    ("-1", "--bleed must be 0 to 32767"),
    ("32768", "--bleed must be 0 to 32767"),
    ("3mm", "--bleed has to be an integer"),
    ("32767", "photo.png: it isn't a PNG file"),
  )

  with_empty_disk(() => {
    for path in ["photo.png", "labels/en.png"] { write_file(path, not_a_png) }
    write_file("bottle.txt", cylinder)
    ran = run_command("{command} --bleed {bleed}")
    expect ran.exit_code == 2 and ran.stdout == "" and ran.stderr.contains(complaint)
  })
}

test "the bleed is cut off, and what's left is scaled to the label's height" with scenarios {
  with_pale_cylinder(() => {
    write_file("labels/en.png", black_square())
    expect run_command(with_bleed).exit_code == 0
    picture = saved("out/en.png")
    expect is_neutral(picture)
    for y in 60..160 {
      if 90 <= y <= 129 {
        expect picture.row(y)[101..139].all(pixel => pixel == black_ink)
      } else {
        expect picture.row(y)[120] == white_ink
      }
    }

    expect run_command("{command} --bleed 0").exit_code == 0
    uncut = saved("out/en.png")
    for y in 60..=67 { expect uncut.row(y)[120] == red }

    write_file("bottle.txt", "{cylinder}tilt 30")
    expect run_command(with_bleed).exit_code == 0 and is_neutral(saved("out/en.png"))
  })
}

test "with a bleed, boxes are still measured from the file's corner" with scenarios {
  with_pale_cylinder(() => {
    write_file("labels/en.png", black_square())
    write_file("labels/en.txt", "110 50 220 20 Wide")
    expect run_command(with_bleed) == wide_is_squeezed(45)
    expect saved("out/en.png").row(100)[91..129].all(pixel => pixel == black_ink)
    expect run_command("{command} --bleed 0") == CommandResult { stdout: en_is_readable }

    write_file("bottle.txt", "{cylinder}tilt 30")
    expect run_command(with_bleed) == wide_is_squeezed(29)
  })
}

test "artwork that's all bleed is refused, and the other pictures are still made" with scenarios {
  with_pale_cylinder(() => {
    for (stem, width, height) in [("a", 120, 120), ("b", 420, 20), ("c", 20, 120), ("d", 21, 21)] {
      write_file("labels/{stem}.png", edged_in_red(width, height, (_, _) => white_ink))
    }

    expect run_command(with_bleed) == CommandResult {
      exit_code: 2,
      stdout: ["a", "d"]
        .map(stem => "{stem}.png: no wording is marked, so none was checked\n")
        .join(""),
      stderr: nothing_left_line("b.png") + nothing_left_line("c.png"),
    }

    expect read_file_bytes("out/b.png") is none and read_file_bytes("out/c.png") is none
    (a, d) = (saved("out/a.png"), saved("out/d.png"))
    expect a.row(100)[73..167].all(pixel => pixel == white_ink)
    expect (a.row(100)[..72] + a.row(100)[168..]).all(pixel => pixel == pale)
    expect d.row(100)[77..163].all(pixel => pixel == white_ink)
    expect is_neutral(a) and is_neutral(d)
  })
}

test "artwork that's all bleed is refused before any mistake in its boxes" with scenarios {
  boxes: List<u8> =
    each(copy "junk".bytes, copy "0 0 99 1 Outside".bytes, copy "0 0 1 1 Cut".bytes, [0xff])
  with_shop(() => {
    write_file("labels/en.txt", boxes)
    expect run_command("{command} --bleed 2")
      == CommandResult { exit_code: 2, stderr: nothing_left_line("en.png") }
  })
}

test "damage is reported even if it's in the bleed, or nothing else is left" with scenarios {
  // The last row's filter doesn't exist.
  damaged = pictures.raw_file(3, 3, [8, 0, 0, 0, 0], [0, 1, 1, 1, 0, 1, 1, 1, 5, 1, 1, 1])
  with_shop(() => {
    write_file("bad/en.png", damaged)
    expect_refusal(
      "photo.png bottle.txt bad out --bleed {each(1, 2)}",
      "bad/en.png: the PNG file is damaged: its pixels can't be read",
    )
  })
}

test "the seam is where what's left has gone around the bottle" with scenarios {
  with_pale_cylinder(() => {
    write_file("labels/en.png", edged_in_red(720, 120, (_, _) => white_ink))
    write_file("labels/en.txt", "630 50 9 20 End")
    expect run_command(with_bleed) == CommandResult { stdout: en_is_readable }
    expect is_neutral(saved("out/en.png"))

    write_file("labels/en.txt", "631 50 9 20 End")
    expect_refusal(
      with_bleed,
      "labels/en.txt: \"End\" is under the seam, since only 629 columns go around the bottle",
    )
  })
}

test "wording that the bleed would cut is never called readable" with scenarios {
  with_pale_cylinder(() => {
    write_file("labels/en.png", black_square())
    write_file("labels/en.txt", "200 50 20 20 Name\n200 9 20 20 Brand")
    expect_refusal(
      with_bleed,
      "labels/en.txt: line 2: \"Brand\" reaches into the bleed, which is cut off",
    )
    expect read_file_bytes("out/en.png") is none
  })
}

// The label may be short or overlap itself, and its boxes may be anywhere on it, or under the seam.
test "level or tilted, a bleed gives the same file and report as cropping by hand" (seed: Int)
    with scenarios {
  set_time_limit(120s)
  var rng = random.new(seed), cropped_boxes = "", whole_boxes = ""
  (height, bleed) = (1 + rng.below(12), rng.below(12))
  label = samples.any_artwork(1 + rng.below(8 * height), height, edit rng)
  for number in 0..rng.below(4) {
    (left, top) = (rng.below(label.width), rng.below(height))
    width = 1 + (rng.below(label.width - left) >> rng.below(4))
    rest = "{width} {1 + rng.below(height - top)} Box {number}\n"
    cropped_boxes.add("{left} {top} {rest}")
    whole_boxes.add("{left + bleed} {top + bleed} {rest}")
  }

  radii = [10, 18, 26].map(y => "radius {y} {9 + rng.below(6)}\n").join("")
  tilt = rng.below(2) * (rng.below(91) - 45)
  with_empty_disk(() => {
    write_file("photo.png", pictures.encode(samples.any_photo(30, 36, edit rng)))
    write_file("bottle.txt", "axis 15\n{radii}label 10 26\ntilt {tilt}")
    write_file("labels/en.png", pictures.encode(label))
    write_file("labels/en.txt", cropped_boxes)
    by_hand = run_command("photo.png bottle.txt labels by-hand --limit 80")
    expect read_file_bytes("by-hand/en.png") is not none
      or by_hand.stderr.contains("under the seam")

    write_file(
      "labels/en.png",
      pictures.any_file(samples.with_bleed(label, bleed, edit rng), edit rng),
    )
    write_file("labels/en.txt", whole_boxes)
    expect run_command("{command} --limit 80 --bleed {bleed}") == by_hand
    expect read_file_bytes("out/en.png") == read_file_bytes("by-hand/en.png")
  })
}

test "wording at both ends of a label turns its seam to the front" with scenarios {
  with_pale_cylinder(() => {
    write_file("labels/a.png", png_of(600, 100, (x, _) => if x < 300 { red } else { blue }))
    write_file("labels/a.txt", "0 20 40 20 Left\n560 20 40 20 Right\n")
    expect run_command(command)
      == CommandResult { stdout: "a.png: all of the marked wording is readable\n" }
    row = saved("out/a.png").row(100).list()
    for (first, last, color) in [(20, 104, blue), (106, 133, pale), (135, 219, red)] {
      expect row[first..last + 1].all(pixel => pixel == color)
    }

    warnings = ["Left", "Right"].map(name => {
      "a.png: warning: \"{name}\" is squeezed to 85%, and the limit is 90%\n"
    })

    expect run_command("{command} --limit 90")
      == CommandResult { exit_code: 1, stdout: warnings.join("") }
  })
}

test "with a bleed, a gap in a wall is reported in just the wording's rows" with scenarios {
  (row, is_reported) = each((79, false), (80, true), (99, true), (100, false))
  with_empty_disk(() => {
    write_file("photo.png", png_of(240, 240, (x, y) => two_walls(x, y, (row, row + 1))))
    write_file("bottle.txt", cylinder)
    write_file("labels/en.png", png_of(420, 120, (_, _) => red))
    write_file("labels/en.txt", "190 30 40 20 Brand")
    expect run_command("{command} --bleed 10")
      == if is_reported { brand_is_on_backdrop() } else { CommandResult { stdout: en_is_readable } }
  })
}
