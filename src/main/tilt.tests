// Whole runs with a camera that looks down or up.
import server/scenarios { CommandResult, read_file_bytes, run_command, write_file }
import ../main {
  black_ink, command, cylinder, en_is_readable, expect_column, not_a_png, pale, png_of, red, saved,
  white_ink, with_empty_disk, with_shop, wrap_jar, write_jar,
}
import ../samples { decoded }

test "a bad tilt is refused before the photo is read" with scenarios {
  (tilts, complaint) = each(
    ("tilt 45.5", "bottle.txt: line 5: a tilt has to be from -45 to 45 degrees"),
    ("tilt nan", "bottle.txt: line 5: a tilt has to be from -45 to 45 degrees"),
    ("tilt 0\ntilt 12.5", "bottle.txt: line 6: there's already a tilt"),
    (
      "tlit 15",
      "bottle.txt: line 5: expected `axis X`, `radius Y RADIUS`, `label TOP BOTTOM` or `tilt DEGREES`",
    ),
    ("tilt -45", "photo.png: it isn't a PNG file"),
  )

  with_empty_disk(() => {
    for path in ["photo.png", "labels/en.png"] { write_file(path, not_a_png) }
    write_file("bottle.txt", "{cylinder}{tilts}\n")
    expect run_command(command)
      == CommandResult { exit_code: 2, stderr: "labelwrap: {complaint}\n" }
  })
}

test "a tilt of 0 gives the same file as none" with scenarios {
  with_shop(() => {
    _ = run_command(command)
    level = read_file_bytes("out/en.png")
    write_file("bottle.txt", "axis 12\nradius 0 8\nradius 8 8\nlabel 2 6\ntilt {each("0", "-0.0")}")
    expect run_command(command) == CommandResult { stdout: en_is_readable }
    expect read_file_bytes("out/en.png") == level
  })
}

test "a label dips in the middle if the camera looks down, and rises if it looks up"
    with scenarios {
  with_empty_disk(() => {
    down = wrap_jar("{cylinder}tilt 30", (_, _) => pale, (_, _) => black_ink)
    expect_column(down, 120, 110, 208, pale)
    expect_column(down, 200, 90, 188, pale)
    for (y, share) in [(89, 0.33), (189, 0.67)] {
      expect (1.0 - decoded(down.row(y)[200][0]) / decoded(200)).is_near(share, 0.02)
    }

    up = wrap_jar("{cylinder}tilt -30", (_, _) => pale, (_, _) => black_ink)
    expect_column(up, 120, 11, 109, pale)
  })
}

test "a square is as much wider than it's high as the tilt makes it" with scenarios {
  (tilt, middle, width) = each(("tilt 30", 160, 46), ("", 110, 40))
  with_empty_disk(() => {
    picture = wrap_jar(
      "{cylinder}{tilt}",
      (_, _) => pale,
      (x, y) => {
        if 180 <= x < 220 and 30 <= y < 70 { black_ink } else { white_ink }
      },
    )

    expect picture.row(middle).count(pixel => pixel[0] < 188) == width
    expect List.filled_by(240, y => picture.row(y)[120]).count(pixel => pixel[0] < 188) == 40
  })
}

test "a ring that leaves the photo stops the batch" with scenarios {
  with_empty_disk(() => {
    write_file("photo.png", png_of(240, 200, (_, _) => pale))
    write_file("labels/en.png", png_of(400, 100, (_, _) => black_ink))
    for (tilt, place) in [
      (30, "below the photo, which is 200 pixels high"),
      (-40, "above the photo"),
    ] {
      write_file("bottle.txt", "{cylinder}tilt {tilt}")
      expect run_command(command)
        == CommandResult { exit_code: 2, stderr: "labelwrap: bottle.txt: the label goes {place}\n" }
      expect read_file_bytes("out/en.png") is none
    }

    write_file("bottle.txt", "{cylinder}tilt -30")
    expect run_command(command).exit_code == 0
  })
}

test "a side that faces away hides its artwork and its wording" with scenarios {
  cone = "axis 120\nradius 60 100\nradius 160 50\nlabel 60 160\n"
  wide_is_hidden = "en.png: warning: \"Wide\" curves out of sight\n"
  with_empty_disk(() => {
    write_jar(
      "{cone}tilt 30",
      (_, _) => pale,
      (x, _) => if 93 <= x <= 306 { black_ink } else { red },
    )
    write_file("labels/en.txt", "195 0 10 10 Name\n90 0 220 10 Wide\n")
    expect run_command("{command} --limit 90") == CommandResult {
      exit_code: 1,
      stdout: "en.png: warning: \"Name\" is squeezed to 59%, and the limit is 90%\n{wide_is_hidden}",
    }

    expect saved("out/en.png").pixels.all(pixel => pixel[0] == pixel[1])
    expect run_command("{command} --limit 0")
      == CommandResult { exit_code: 1, stdout: wide_is_hidden }

    write_file("bottle.txt", "{cone}tilt -30")
    expect run_command("{command} --limit 90") == CommandResult {
      exit_code: 1,
      stdout: "en.png: warning: \"Wide\" is squeezed to 17%, and the limit is 90%\n",
    }

    row = saved("out/en.png").row(90).list()
    for side in [row[..120], row[120..]] { expect side.any(pixel => Int(pixel[0]) > pixel[1] + 50) }
  })
}
