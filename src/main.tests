// These tests run the real main on a simulated machine. This file has those about wording, and the
// helpers that the others share. The others are in main/, by subject.
import file_details
import system
import server/scenarios { CommandResult, main_host, read_file_bytes, run_command, write_file }
import ./picture { Pixel }
import ./png/pictures { Picture }

pub const red: Pixel = [255, 0, 0, 255]
const blue: Pixel = [0, 0, 255, 255]
pub const command = "photo.png bottle.txt labels out"
pub const en_is_readable = "en.png: all of the marked wording is readable\n"
pub const cylinder = "axis 120\nradius 60 100\nradius 160 100\nlabel 60 160\n"
pub const pale: Pixel = [200, 200, 200, 255]
pub const black_ink: Pixel = [0, 0, 0, 255]
pub const white_ink: Pixel = [255; 4]
pub const brand = "180 20 40 20 Brand"
pub const not_a_png = "not a picture\n"

pub fn png_of(width: Int, height: Int, color: fn(Int, Int) -> Pixel) -> List<u8> {
  pixels = List.filled_by(width * height, i => color(i % width, i / width))
  pictures.encode(Picture { width, height, pixels })
}

pub fn saved(path: Str) -> Picture {
  pictures.decode(read_file_bytes(path) else panic("not saved"))
}

// The bottle is evenly lit, from column 4 to 20. A label of 4 rows goes around it in 51 columns.
fn photographed(x: Int, y: Int) -> Pixel {
  if 4 <= x < 20 { [200, 200, 200, 255] } else { [u8(x), u8(y), 7, u8(10 * x)] }
}

pub fn with_empty_disk(scene: fn()) { scenarios.run(main, autostart: false, () => scene()) }

pub fn with_shop(scene: fn()) {
  files = [
    ("bottle.txt", "axis 12\nradius 0 8\nradius 8 8\nlabel 2 6"),
    ("labels/en.txt", "4 0 6 4 Day cream"),
  ]

  scenarios.run(main, autostart: false, files: files.map(z => (z.0, z.1.bytes)), () => {
    write_file("photo.png", png_of(24, 8, photographed))
    write_file("labels/en.png", png_of(51, 4, (x, _) => if 4 <= x < 10 { red } else { blue }))
    scene()
  })
}

fn in_any_case(ending: Str, capitals: u8) -> Text {
  List
    .filled_by(ending.size, i => {
      letter = ending[i..i + 1]
      if (capitals >> i) & 1 == 1 { letter.upper_ascii() } else { letter.lower_ascii() }
    })
    .join("")
}

pub fn expect_refusal(arguments: Str, message: Str) {
  expect run_command(arguments) == CommandResult { exit_code: 2, stderr: "labelwrap: {message}\n" }
}

fn all_files() -> Map<Text, List<u8>> {
  var files = Map<Text, List<u8>>()
  main_host().edit_disk(disk => { files = disk.files })
  files
}

fn make_link(at: Str, target: Str) {
  main_host().edit_disk(disk => {
    with Fs, Disk, FileInfo, FileControl = edit disk {
      file_details.make_symlink(system.any_path(target), system.any_path(at))
    }
  })
}

pub type Color = [u8; 3]

// The photo is 240 pixels square, and the artwork is 400 by 100.
pub fn write_jar(measurements: Str, photo: fn(Int, Int) -> Pixel, artwork: fn(Int, Int) -> Pixel) {
  write_file("photo.png", png_of(240, 240, photo))
  write_file("bottle.txt", measurements)
  write_file("labels/en.png", png_of(400, 100, artwork))
}

pub fn wrap_jar(
  measurements: Str,
  photo: fn(Int, Int) -> Pixel,
  artwork: fn(Int, Int) -> Pixel,
) -> Picture {
  write_jar(measurements, photo, artwork)
  expect run_command(command).exit_code == 0
  saved("out/en.png")
}

pub fn expect_column(picture: Picture, x: Int, first: Int, last: Int, photo: Pixel) {
  for y in 0..240 {
    if first <= y <= last { expect picture.row(y)[x] == black_ink }
    if y < first - 1 or y > last + 1 { expect picture.row(y)[x] == photo }
  }
}

pub fn with_pale_cylinder(scene: fn()) {
  with_empty_disk(() => {
    write_file("photo.png", png_of(240, 240, (_, _) => pale))
    write_file("bottle.txt", cylinder)
    scene()
  })
}

pub fn is_neutral(picture: Picture) -> Bool {
  picture.pixels.all(pixel => pixel[0] == pixel[1] and pixel[1] == pixel[2])
}

// Runs the command on just these files, and expects it to leave them as they were.
fn expect_refusal_of(files: [(Str, Str)], message: Str) {
  with_empty_disk(() => {
    for (path, contents) in files { write_file(path, contents) }
    before = all_files()
    expect_refusal(command, message)
    expect all_files() == before
  })
}

test "the wording is centered, and the rest of the photo is untouched" with scenarios {
  with_shop(() => {
    expect run_command(command) == CommandResult { stdout: en_is_readable }
    picture = saved("out/en.png")
    expect (picture.width, picture.height) == (24, 8)
    for i, pixel in picture.pixels {
      (x, y) = (i % 24, i / 24)
      if not (4 <= x < 20 and 2 <= y < 6) {
        expect pixel == photographed(x, y)
      } else if 10 <= x < 14 {
        expect pixel == red
      } else if x < 9 or x >= 15 {
        expect pixel == blue
      }
    }
  })
}

test "squeezed and hidden wording is reported, and the picture is still made" with scenarios {
  with_shop(() => {
    write_file("labels/en.txt", "0 0 4 1 Brand\n4 1 6 1 Size\n13 2 4 1 Name\n26 3 4 1 Small print")
    hidden =
      ["Brand", "Small print"].map(name => "en.png: warning: \"{name}\" curves out of sight\n")
    squeezed = "en.png: warning: \"Size\" is squeezed to 21%, and the limit is 50%\n"
    expect run_command(command)
      == CommandResult { exit_code: 1, stdout: hidden[0] + squeezed + hidden[1] }
    expect run_command("{command} --limit 21")
      == CommandResult { exit_code: 1, stdout: hidden[0] + hidden[1] }
    expect saved("out/en.png").width == 24
  })
}

test "every box is checked if the lines end in CR alone" with scenarios {
  with_shop(() => {
    write_file("labels/en.txt", "12\t0\t6\t1\tBrand\r0\t2\t30\t1\tDay cream\r")
    expect run_command(command) == CommandResult {
      exit_code: 1,
      stdout: "en.png: warning: \"Day cream\" curves out of sight\n",
    }
  })
}

test "wording at both ends of a label turns its seam to the front" with scenarios {
  with_pale_cylinder(() => {
    write_file("labels/a.png", png_of(600, 100, (x, _) => if x < 300 { red } else { blue }))
    write_file("labels/a.txt", "0 20 40 20 Left\n560 20 40 20 Right\n")
    expect run_command(command)
      == CommandResult { stdout: "a.png: all of the marked wording is readable\n" }
    row = saved("out/a.png").row(100).list()
    for (first, last, color) in [(20, 104, blue), (106, 133, pale), (135, 219, red)] {
      expect row[first..last + 1].all(pixel => pixel == color)
    }

    warnings = ["Left", "Right"].map(name => {
      "a.png: warning: \"{name}\" is squeezed to 85%, and the limit is 90%\n"
    })

    expect run_command("{command} --limit 90")
      == CommandResult { exit_code: 1, stdout: warnings.join("") }
  })
}
