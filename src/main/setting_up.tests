// Reading BOTTLE and PHOTO, and the mistakes that stop a whole batch.
import server/scenarios { read_file_bytes, run_command, write_file }
import ../png/chunks
import ../png/pictures

test "a bad photo, bottle or folder stops the batch" with scenarios {
  with_shop(() => {
    write_file("wide.txt", "axis 12\nradius 0 13\nradius 8 13\nlabel 2 6")
    write_file("empty/readme.md", "")
    expect_refusal("x.png bottle.txt labels out", "x.png: no such file or folder")
    expect_refusal("wide.txt bottle.txt labels out", "wide.txt: it isn't a PNG file")
    expect_refusal(
      "photo.png bottle.txt empty out",
      "empty: there are no .png files in this folder",
    )
    expect_refusal(
      "photo.png wide.txt labels out",
      "wide.txt: the bottle goes outside the photo, which is 24 pixels wide",
    )

    expect run_command("{command} --limit 101").exit_code == 2
    expect read_file_bytes("out/en.png") is none
  })
}

test "each kind of bad input is named in the refusal" with scenarios {
  (last_radius, label, options, word) = each(
    (20, "white.png", "", "PNG"),
    (19, "white.png", "", "radius"),
    (20, "white.txt", "", "labels"),
    (20, "white.png", " --limit 101", "--limit"),
  )

  with_empty_disk(() => {
    write_file("photo.png", not_a_png)
    write_file("bottle.txt", "axis 50\nradius 0 50\nradius {last_radius} 50\nlabel 0 20\n")
    write_file("labels/{label}", if label == "white.txt" { "0 0 10 10 Name\n" } else { not_a_png })
    ran = run_command("{command}{options}")
    expect ran.exit_code == 2 and ran.stdout == "" and ran.stderr.contains(word)
  })
}

test "a mistake in BOTTLE is reported with its line, before the photo is read" with scenarios {
  (measurements, mistake): (Text, Text) = each(
    (
      "# The tall jar\raxis 120\r\rradius 60 100\rradius 60.0 90\rradius 160 100\rlabel 60 160\r",
      "line 5: there's already a radius at this height",
    ),
    ("{cylinder}tilt 15 degrees\n", "line 5: a tilt has to be from -45 to 45 degrees"),
    (
      "axis 120\nradius 60 100\nradius 160 100\nlabel 60.5 160\n",
      "line 4: expected two whole numbers from 0 to 65535, with the top less than the bottom",
    ),
  )

  expect_refusal_of(
    [("photo.png", not_a_png), ("bottle.txt", measurements), ("labels/en.png", not_a_png)],
    "bottle.txt: {mistake}",
  )
}

test "an unknown line is told every kind of line that the help gives for BOTTLE" with scenarios {
  with_shop(() => {
    write_file("bottle.txt", "unknown 1")
    (complaint, help) = (run_command(command).stderr, run_command("--help").stdout)

    // They're in backticks, and begin with a small letter where a box's line has a capital.
    for i, form in help.words().list().join(" ").split('`').list() {
      if i % 2 == 1 and form[0] is 'a'..='z' { expect complaint.contains("`{form}`") }
    }
  })
}

test "16 bits are refused in a photo, and rounded in artwork" with scenarios {
  deep = pictures.raw_file(1, 1, [16, 2, 0, 0, 0], [0, 255, 250, 0, 5, 0, 5])
  with_shop(() => {
    write_file("deep/en.png", deep)
    expect_refusal(
      "deep/en.png bottle.txt labels out",
      "deep/en.png: its pixels can't be kept exactly: save it with 8 bits per channel",
    )

    expect run_command("photo.png bottle.txt deep out").exit_code == 0
    expect saved("out/en.png").row(3)[12] == red
  })
}

test "a photo that's read in several pieces gives the same picture" with scenarios {
  with_shop(() => {
    plain = png_of(24, 8, photographed)
    var padded = copy plain[..33]
    chunks.add(
      edit padded,
      "tEXt",
      List.filled(each(2 * piece_size - plain.size - 12, piece_size - 60), u8(1)),
    )
    padded.extend(plain[33..])
    write_file("padded.png", padded)
    expect run_command(command).exit_code == 0
    expect run_command("padded.png bottle.txt labels again").exit_code == 0
    expect saved("again/en.png") == saved("out/en.png")
  })
}

test "damaged pixels are reported before anything else that's wrong" with scenarios {
  damaged = pictures.raw_file(1, 1, [each(u8(8), 16), 0, 0, 0, 0], [0])
  with_shop(() => {
    write_file("labels/en.png", damaged)
    message = "labels/en.png: the PNG file is damaged: its pixels can't be read"
    expect_refusal(command, message)                                // The marks go outside it, too.
    expect_refusal("labels/en.png bottle.txt labels out", message)  // And so does the bottle.
  })
}
