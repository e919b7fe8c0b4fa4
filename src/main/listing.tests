// Which files in LABELS are taken for artwork, and for its boxes.
import random
import server/scenarios { CommandResult, main_host, read_file_bytes, run_command, write_file }

fn stray_line(name: Str, artwork_name: Str) -> Text {
  "labelwrap: labels/{name}: there is no {artwork_name} for these boxes\n"
}

test "the boxes in DE.TXT are checked for DE.PNG" with scenarios {
  with_shop(() => {
    write_file("caps/DE.PNG", png_of(51, 4, (_, _) => red))
    write_file("caps/DE.TXT", "0 0 30 4 Tagescreme")
    expect run_command("photo.png bottle.txt caps out") == CommandResult {
      exit_code: 1,
      stdout: "DE.PNG: warning: \"Tagescreme\" curves out of sight\n",
    }
  })
}

test "no file of a label's boxes is passed over, however the endings are spelled" (
  artwork_case: u8,
  marks_cases: List<u8>,
) with scenarios {
  name = "de.v2.{in_any_case("png", artwork_case)}"
  endings = Set.of(marks_cases.first_items(3).map(capitals => in_any_case("txt", capitals)))
  with_shop(() => {
    write_file("labels/{name}", png_of(51, 4, (_, _) => red))
    for ending in endings { write_file("labels/de.v2.{ending}", "0 0 30 4 Tagescreme") }

    // With several, nobody can tell which is meant, so the label is refused.
    (exit_code, line): (u8, Text) = match endings.size {
      0 => (0, "{name}: no wording is marked, so none was checked\n")
      1 => (1, "{name}: warning: \"Tagescreme\" curves out of sight\n")
      else => (2, "")
    }

    ran = run_command(command)
    expect ran.exit_code == exit_code and ran.stdout == line + en_is_readable
    expect ran.stderr.contains("labels/de.v2.") == (endings.size > 1)

    // Files with names that are only alike aren't read, and those that end in .txt are reported.
    for other in ["de.txt", "de.v2.txt.txt", "de.v2.text"] { write_file("labels/{other}", "junk") }
    strays = stray_line("de.txt", "de.png") + stray_line("de.v2.txt.txt", "de.v2.txt.png")
    expect run_command(command)
      == CommandResult { exit_code: 2, stdout: ran.stdout, stderr: strays + ran.stderr }
  })
}

test "a misnamed file of boxes is reported, and the picture is still made" with scenarios {
  with_shop(() => {
    write_file("labels/de.png", png_of(51, 4, (_, _) => red))
    write_file("labels/dee.txt", "0 0 30 4 Tagescreme")
    expect run_command(command) == CommandResult {
      exit_code: 2,
      stdout: "de.png: no wording is marked, so none was checked\n{en_is_readable}",
      stderr: "labelwrap: labels/dee.txt: there is no dee.png for these boxes\n",
    }

    expect saved("out/de.png").row(3)[12] == red
  })
}

test "boxes with no artwork are reported first, even if the run then stops" with scenarios {
  bad_photo = "labelwrap: photo.png: it isn't a PNG file\n"
  no_artwork = "labelwrap: labels: there are no .png files in this folder\n"
  (names, stderr) = each(
    ("de.png dee.txt", stray_line("dee.txt", "dee.png") + bad_photo),
    ("en.png en.txt it.jpg it.txt", stray_line("it.txt", "it.png") + bad_photo),
    (
      "en.png en.png.txt FR.TXT",
      stray_line("FR.TXT", "FR.png") + stray_line("en.png.txt", "en.png.png") + bad_photo,
    ),
    ("it.jpg it.txt", stray_line("it.txt", "it.png") + no_artwork),
  )

  with_empty_disk(() => {
    write_file("photo.png", not_a_png)
    write_file("bottle.txt", "axis 50\nradius 0 50\nradius 20 50\nlabel 0 20\n")
    for name in names.words() {
      write_file(
        "labels/{name}",
        if has_ending(name, ".txt") { "0 0 10 10 Name\n" } else { not_a_png },
      )
    }

    expect run_command(command) == CommandResult { exit_code: 2, stderr }
  })
}

// Each file's one box is out of sight and has that file's name, so a warning shows that it was
// read.
test "in any folder, each file of boxes is read, reported or has its label refused" (seed: Int)
    with scenarios {
  var rng = random.new(seed), files = List<(Text, Text)>()
  for stem in ["DE", "de", "de.png", "dee", "crème 2", "._de"] {
    for ending in ["png", "PNG", "txt", "Txt", "jpg"] {
      if rng.below(4) == 0 { files.push((stem, ending)) }
    }
  }

  shown =
    files.filter(((stem, _)) => stem != "._de").sorted_by(((stem, ending)) => "{stem}.{ending}")
  artworks = shown.filter(((_, ending)) => ending == "png" or ending == "PNG")
  boxes = shown.filter(((_, ending)) => ending == "txt" or ending == "Txt")
  var expected = CommandResult { stdout: "", stderr: "" }
  for (stem, ending) in boxes {
    if not artworks.any(artwork => artwork.0 == stem) {
      expected.stderr.add(stray_line("{stem}.{ending}", "{stem}.png"))
    }
  }

  for (stem, ending) in artworks {
    match boxes.filter(file => file.0 == stem).map(file => "{stem}.{file.1}") {
      [] => expected.stdout.add("{stem}.{ending}: no wording is marked, so none was checked\n")
      [name] => expected.stdout.add("{stem}.{ending}: warning: \"{name}\" curves out of sight\n")
      else => expected.stderr.add("labelwrap: labels/{stem}.Txt: {stem}.txt marks the same label\n")
    }
  }

  expected.stdout.add(en_is_readable)
  expected.exit_code = if expected.stderr != "" { 2 } else if boxes.size > 0 { 1 } else { 0 }
  with_shop(() => {
    for (stem, ending) in files {
      name = "{stem}.{ending}"
      if ending.lower_ascii() == "png" {
        write_file("labels/{name}", png_of(51, 4, (_, _) => red))
      } else {
        write_file("labels/{name}", "0 0 30 4 {name}")
      }
    }

    expect run_command(command) == expected
  })
}

test "boxes with no artwork are reported and kept, whatever they link to" with scenarios {
  target = each("en.txt", "it.txt", "gone", "en.png/gone", "../elsewhere.txt", "../out/en.png")
  with_shop(() => {
    for path in ["elsewhere.txt", "out/en.png"] { write_file(path, "0 0 1 1 Nome") }
    make_link("labels/it.txt", target)
    var expected = CommandResult {
      exit_code: 2,
      stdout: en_is_readable,
      stderr: stray_line("it.txt", "it.png"),
    }

    if target == "../out/en.png" {
      expected.stdout = ""
      expected.stderr.add("labelwrap: out/en.png: the picture would replace an input\n")
    }

    expect run_command(command) == expected
    expect (read_file_bytes("out/en.png") == copy "0 0 1 1 Nome".bytes)
      == (target == "../out/en.png")
  })
}

test "BOTTLE isn't taken for boxes, by whatever path it's given" with scenarios {
  with_shop(() => {
    measurements = read_file_bytes("bottle.txt") else panic("the shop has one")
    write_file("labels/jar.txt", measurements)
    make_link("jar.txt", "labels/jar.txt")
    expect run_command(
      "photo.png {each("labels/jar.txt", "./labels/../labels/jar.txt", "jar.txt")} labels out"
    ) == CommandResult { stdout: en_is_readable }

    // A file that only has the same name isn't BOTTLE, and a missing BOTTLE excuses nothing.
    write_file("other/jar.txt", measurements)
    reported = stray_line("jar.txt", "jar.png")
    expect run_command("photo.png other/jar.txt labels out").stderr == reported
    expect run_command("photo.png gone.txt labels out").stderr
      == "{reported}labelwrap: gone.txt: no such file or folder\n"
  })
}

test "on a disk that ignores case, De.txt is read for de.png and isn't reported" with scenarios {
  with_shop(() => {
    main_host().edit_disk(disk => { disk.ignores_case = true })
    write_file("labels/de.png", png_of(51, 4, (_, _) => red))
    write_file("labels/De.txt", "0 0 30 4 Tagescreme")
    expect run_command(command) == CommandResult {
      exit_code: 1,
      stdout: "de.png: warning: \"Tagescreme\" curves out of sight\n{en_is_readable}",
    }
  })
}

test "a folder with only hidden files has no artwork, and no boxes to report" with scenarios {
  expect_refusal_of(
    [
      ("photo.png", not_a_png),
      ("bottle.txt", cylinder),
      ("labels/._en.png", not_a_png),
      ("labels/._de.txt", "0 0 10 10 Name\n"),
    ],
    "labels: there are no .png files in this folder",
  )
}
