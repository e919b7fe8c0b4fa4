// Whole runs with artwork that has a bleed.
import random
import server/scenarios { CommandResult, read_file_bytes, run_command, write_file }
import ../main {
  black_ink, command, cylinder, en_is_readable, expect_refusal, is_neutral, not_a_png, pale, png_of,
  red, saved, white_ink, with_empty_disk, with_pale_cylinder, with_shop,
}
import ../picture { Pixel }
import ../png/pictures
import ../samples

const with_bleed = "{command} --bleed 10"

// Artwork that's red in its outer 10 pixels.
fn edged_in_red(width: Int, height: Int, inside: fn(Int, Int) -> Pixel) -> List<u8> {
  png_of(width, height, (x, y) => {
    if 10 <= x < width - 10 and 10 <= y < height - 10 { inside(x, y) } else { red }
  })
}

fn black_square() -> List<u8> {
  edged_in_red(420, 120, (x, y) => if 190 <= x <= 229 and 40 <= y <= 79 {
    black_ink
  } else {
    white_ink
  })
}

fn wide_is_squeezed(size: Int) -> CommandResult {
  stdout = "en.png: warning: \"Wide\" is squeezed to {size}%, and the limit is 50%\n"
  CommandResult { exit_code: 1, stdout }
}

fn nothing_left_line(name: Str) -> Text {
  "labelwrap: labels/{name}: the bleed leaves nothing of this artwork\n"
}

test "a bad bleed is refused before the photo is read" with scenarios {
  (bleed, complaint) = each(
    ("-1", "--bleed must be 0 to 32767"),
    ("32768", "--bleed must be 0 to 32767"),
    ("3mm", "--bleed has to be an integer"),
    ("32767", "photo.png: it isn't a PNG file"),
  )

  with_empty_disk(() => {
    for path in ["photo.png", "labels/en.png"] { write_file(path, not_a_png) }
    write_file("bottle.txt", cylinder)
    ran = run_command("{command} --bleed {bleed}")
    expect ran.exit_code == 2 and ran.stdout == "" and ran.stderr.contains(complaint)
  })
}

test "the bleed is cut off, and what's left is scaled to the label's height" with scenarios {
  with_pale_cylinder(() => {
    write_file("labels/en.png", black_square())
    expect run_command(with_bleed).exit_code == 0
    picture = saved("out/en.png")
    expect is_neutral(picture)
    for y in 60..160 {
      if 90 <= y <= 129 {
        expect picture.row(y)[101..139].all(pixel => pixel == black_ink)
      } else {
        expect picture.row(y)[120] == white_ink
      }
    }

    expect run_command("{command} --bleed 0").exit_code == 0
    uncut = saved("out/en.png")
    for y in 60..=67 { expect uncut.row(y)[120] == red }

    write_file("bottle.txt", "{cylinder}tilt 30")
    expect run_command(with_bleed).exit_code == 0 and is_neutral(saved("out/en.png"))
  })
}

test "with a bleed, boxes are still measured from the file's corner" with scenarios {
  with_pale_cylinder(() => {
    write_file("labels/en.png", black_square())
    write_file("labels/en.txt", "110 50 220 20 Wide")
    expect run_command(with_bleed) == wide_is_squeezed(45)
    expect saved("out/en.png").row(100)[91..129].all(pixel => pixel == black_ink)
    expect run_command("{command} --bleed 0") == CommandResult { stdout: en_is_readable }

    write_file("bottle.txt", "{cylinder}tilt 30")
    expect run_command(with_bleed) == wide_is_squeezed(29)
  })
}

test "artwork that's all bleed is refused, and the other pictures are still made" with scenarios {
  with_pale_cylinder(() => {
    for (stem, width, height) in [("a", 120, 120), ("b", 420, 20), ("c", 20, 120), ("d", 21, 21)] {
      write_file("labels/{stem}.png", edged_in_red(width, height, (_, _) => white_ink))
    }

    expect run_command(with_bleed) == CommandResult {
      exit_code: 2,
      stdout: ["a", "d"]
        .map(stem => "{stem}.png: no wording is marked, so none was checked\n")
        .join(""),
      stderr: nothing_left_line("b.png") + nothing_left_line("c.png"),
    }

    expect read_file_bytes("out/b.png") is none and read_file_bytes("out/c.png") is none
    (a, d) = (saved("out/a.png"), saved("out/d.png"))
    expect a.row(100)[73..167].all(pixel => pixel == white_ink)
    expect (a.row(100)[..72] + a.row(100)[168..]).all(pixel => pixel == pale)
    expect d.row(100)[77..163].all(pixel => pixel == white_ink)
    expect is_neutral(a) and is_neutral(d)
  })
}

test "artwork that's all bleed is refused before any mistake in its boxes" with scenarios {
  boxes: List<u8> =
    each(copy "junk".bytes, copy "0 0 99 1 Outside".bytes, copy "0 0 1 1 Cut".bytes, [0xff])
  with_shop(() => {
    write_file("labels/en.txt", boxes)
    expect run_command("{command} --bleed 2")
      == CommandResult { exit_code: 2, stderr: nothing_left_line("en.png") }
  })
}

test "damage is reported even if it's in the bleed, or nothing else is left" with scenarios {
  // The last row's filter doesn't exist.
  damaged = pictures.raw_file(3, 3, [8, 0, 0, 0, 0], [0, 1, 1, 1, 0, 1, 1, 1, 5, 1, 1, 1])
  with_shop(() => {
    write_file("bad/en.png", damaged)
    expect_refusal(
      "photo.png bottle.txt bad out --bleed {each(1, 2)}",
      "bad/en.png: the PNG file is damaged: its pixels can't be read",
    )
  })
}

test "the seam is where what's left has gone around the bottle" with scenarios {
  with_pale_cylinder(() => {
    write_file("labels/en.png", edged_in_red(720, 120, (_, _) => white_ink))
    write_file("labels/en.txt", "630 50 9 20 End")
    expect run_command(with_bleed) == CommandResult { stdout: en_is_readable }
    expect is_neutral(saved("out/en.png"))

    write_file("labels/en.txt", "631 50 9 20 End")
    expect_refusal(
      with_bleed,
      "labels/en.txt: \"End\" is under the seam, since only 629 columns go around the bottle",
    )
  })
}

test "wording that the bleed would cut is never called readable" with scenarios {
  with_pale_cylinder(() => {
    write_file("labels/en.png", black_square())
    write_file("labels/en.txt", "200 50 20 20 Name\n200 9 20 20 Brand")
    expect_refusal(
      with_bleed,
      "labels/en.txt: line 2: \"Brand\" reaches into the bleed, which is cut off",
    )
    expect read_file_bytes("out/en.png") is none
  })
}

// The label may be short or overlap itself, and its boxes may be anywhere on it, or under the seam.
test "level or tilted, a bleed gives the same file and report as cropping by hand" (seed: Int)
    with scenarios {
  set_time_limit(120s)
  var rng = random.new(seed), cropped_boxes = "", whole_boxes = ""
  (height, bleed) = (1 + rng.below(12), rng.below(12))
  label = samples.any_artwork(1 + rng.below(8 * height), height, edit rng)
  for number in 0..rng.below(4) {
    (left, top) = (rng.below(label.width), rng.below(height))
    width = 1 + (rng.below(label.width - left) >> rng.below(4))
    rest = "{width} {1 + rng.below(height - top)} Box {number}\n"
    cropped_boxes.add("{left} {top} {rest}")
    whole_boxes.add("{left + bleed} {top + bleed} {rest}")
  }

  radii = [10, 18, 26].map(y => "radius {y} {9 + rng.below(6)}\n").join("")
  tilt = rng.below(2) * (rng.below(91) - 45)
  with_empty_disk(() => {
    write_file("photo.png", pictures.encode(samples.any_photo(30, 36, edit rng)))
    write_file("bottle.txt", "axis 15\n{radii}label 10 26\ntilt {tilt}")
    write_file("labels/en.png", pictures.encode(label))
    write_file("labels/en.txt", cropped_boxes)
    by_hand = run_command("photo.png bottle.txt labels by-hand --limit 80")
    expect read_file_bytes("by-hand/en.png") is not none
      or by_hand.stderr.contains("under the seam")

    write_file(
      "labels/en.png",
      pictures.any_file(samples.with_bleed(label, bleed, edit rng), edit rng),
    )
    write_file("labels/en.txt", whole_boxes)
    expect run_command("{command} --limit 80 --bleed {bleed}") == by_hand
    expect read_file_bytes("out/en.png") == read_file_bytes("by-hand/en.png")
  })
}
