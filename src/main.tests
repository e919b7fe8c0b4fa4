// These tests run the real main on a simulated machine.
import file_details
import random
import system { FakeDisk }
import server/scenarios {
  CommandResult, check_all_or_nothing, check_concurrent, main_host, read_file_bytes, run_command,
  write_file,
}
import ./png/chunks
import ./picture { Pixel }
import ./png/pictures { Picture }
import ./samples { decoded }

fn png_of(width: Int, height: Int, color: fn(Int, Int) -> Pixel) -> List<u8> {
  pixels = List.filled_by(width * height, i => color(i % width, i / width))
  pictures.encode(Picture { width, height, pixels })
}

fn saved(path: Str) -> Picture {
  pictures.decode(read_file_bytes(path) else panic("not saved"))
}

const red: Pixel = [255, 0, 0, 255]
const blue: Pixel = [0, 0, 255, 255]
const command = "photo.png bottle.txt labels out"

// The bottle is evenly lit, from column 4 to 20. A label of 4 rows goes around it in 51 columns.
fn photographed(x: Int, y: Int) -> Pixel {
  if 4 <= x < 20 { [200, 200, 200, 255] } else { [u8(x), u8(y), 7, u8(10 * x)] }
}

fn with_shop(scene: fn()) {
  files = [
    ("bottle.txt", "axis 12\nradius 0 8\nradius 8 8\nlabel 2 6"),
    ("labels/en.txt", "4 0 6 4 Day cream"),
  ]

  scenarios.run(main, autostart: false, files: files.map(z => (z.0, z.1.bytes)), () => {
    write_file("photo.png", png_of(24, 8, photographed))
    write_file("labels/en.png", png_of(51, 4, (x, _) => if 4 <= x < 10 { red } else { blue }))
    scene()
  })
}

const en_is_readable = "en.png: all of the marked wording is readable\n"

test "the wording is centered, and the rest of the photo is untouched" with scenarios {
  with_shop(() => {
    expect run_command(command) == CommandResult { stdout: en_is_readable }
    picture = saved("out/en.png")
    expect (picture.width, picture.height) == (24, 8)
    for i, pixel in picture.pixels {
      (x, y) = (i % 24, i / 24)
      if not (4 <= x < 20 and 2 <= y < 6) {
        expect pixel == photographed(x, y)
      } else if 10 <= x < 14 {
        expect pixel == red
      } else if x < 9 or x >= 15 {
        expect pixel == blue
      }
    }
  })
}

test "squeezed and hidden wording is reported, and the picture is still made" with scenarios {
  with_shop(() => {
    write_file("labels/en.txt", "0 0 4 1 Brand\n4 1 6 1 Size\n13 2 4 1 Name\n26 3 4 1 Small print")
    hidden =
      ["Brand", "Small print"].map(name => "en.png: warning: \"{name}\" curves out of sight\n")
    squeezed = "en.png: warning: \"Size\" is squeezed to 21%, and the limit is 50%\n"
    expect run_command(command)
      == CommandResult { exit_code: 1, stdout: hidden[0] + squeezed + hidden[1] }
    expect run_command("{command} --limit 21")
      == CommandResult { exit_code: 1, stdout: hidden[0] + hidden[1] }
    expect saved("out/en.png").width == 24
  })
}

test "every box is checked if the lines end in CR alone" with scenarios {
  with_shop(() => {
    write_file("labels/en.txt", "12\t0\t6\t1\tBrand\r0\t2\t30\t1\tDay cream\r")
    expect run_command(command) == CommandResult {
      exit_code: 1,
      stdout: "en.png: warning: \"Day cream\" curves out of sight\n",
    }
  })
}

test "the boxes in DE.TXT are checked for DE.PNG" with scenarios {
  with_shop(() => {
    write_file("caps/DE.PNG", png_of(51, 4, (_, _) => red))
    write_file("caps/DE.TXT", "0 0 30 4 Tagescreme")
    expect run_command("photo.png bottle.txt caps out") == CommandResult {
      exit_code: 1,
      stdout: "DE.PNG: warning: \"Tagescreme\" curves out of sight\n",
    }
  })
}

fn in_any_case(ending: Str, capitals: u8) -> Text {
  List
    .filled_by(ending.size, i => {
      letter = ending[i..i + 1]
      if (capitals >> i) & 1 == 1 { letter.upper_ascii() } else { letter.lower_ascii() }
    })
    .join("")
}

test "no file of a label's boxes is passed over, however the endings are spelled" (
  artwork_case: u8,
  marks_cases: List<u8>,
) with scenarios {
  name = "de.v2.{in_any_case("png", artwork_case)}"
  endings = Set.of(marks_cases.first_items(3).map(capitals => in_any_case("txt", capitals)))
  with_shop(() => {
    write_file("labels/{name}", png_of(51, 4, (_, _) => red))
    for ending in endings { write_file("labels/de.v2.{ending}", "0 0 30 4 Tagescreme") }

    // With several, nobody can tell which is meant, so the label is refused.
    (exit_code, line): (u8, Text) = match endings.size {
      0 => (0, "{name}: no wording is marked, so none was checked\n")
      1 => (1, "{name}: warning: \"Tagescreme\" curves out of sight\n")
      else => (2, "")
    }

    ran = run_command(command)
    expect ran.exit_code == exit_code and ran.stdout == line + en_is_readable
    expect ran.stderr.contains("labels/de.v2.") == (endings.size > 1)

    // Files with names that are only alike aren't read, and those that end in .txt are reported.
    for other in ["de.txt", "de.v2.txt.txt", "de.v2.text"] { write_file("labels/{other}", "junk") }
    strays = stray_line("de.txt", "de.png") + stray_line("de.v2.txt.txt", "de.v2.txt.png")
    expect run_command(command)
      == CommandResult { exit_code: 2, stdout: ran.stdout, stderr: strays + ran.stderr }
  })
}

fn stray_line(name: Str, artwork_name: Str) -> Text {
  "labelwrap: labels/{name}: there is no {artwork_name} for these boxes\n"
}

test "a misnamed file of boxes is reported, and the picture is still made" with scenarios {
  with_shop(() => {
    write_file("labels/de.png", png_of(51, 4, (_, _) => red))
    write_file("labels/dee.txt", "0 0 30 4 Tagescreme")
    expect run_command(command) == CommandResult {
      exit_code: 2,
      stdout: "de.png: no wording is marked, so none was checked\n{en_is_readable}",
      stderr: "labelwrap: labels/dee.txt: there is no dee.png for these boxes\n",
    }

    expect saved("out/de.png").row(3)[12] == red
  })
}

test "boxes with no artwork are reported first, even if the run then stops" with scenarios {
  bad_photo = "labelwrap: photo.png: it isn't a PNG file\n"
  no_artwork = "labelwrap: labels: there are no .png files in this folder\n"
  (names, stderr) = each(
    ("de.png dee.txt", stray_line("dee.txt", "dee.png") + bad_photo),
    ("en.png en.txt it.jpg it.txt", stray_line("it.txt", "it.png") + bad_photo),
    (
      "en.png en.png.txt FR.TXT",
      stray_line("FR.TXT", "FR.png") + stray_line("en.png.txt", "en.png.png") + bad_photo,
    ),
    ("it.jpg it.txt", stray_line("it.txt", "it.png") + no_artwork),
  )

  scenarios.run(main, autostart: false, () => {
    write_file("photo.png", "not a picture\n")
    write_file("bottle.txt", "axis 50\nradius 0 50\nradius 20 50\nlabel 0 20\n")
    for name in names.words() {
      write_file(
        "labels/{name}",
        if has_ending(name, ".txt") { "0 0 10 10 Name\n" } else { "not a picture\n" },
      )
    }

    expect run_command(command) == CommandResult { exit_code: 2, stderr }
  })
}

// Each file's one box is out of sight and has that file's name, so a warning shows that it was
// read.
test "in any folder, each file of boxes is read, reported or has its label refused" (seed: Int)
    with scenarios {
  var rng = random.new(seed), files = List<(Text, Text)>()
  for stem in ["DE", "de", "de.png", "dee", "crème 2", "._de"] {
    for ending in ["png", "PNG", "txt", "Txt", "jpg"] {
      if rng.below(4) == 0 { files.push((stem, ending)) }
    }
  }

  shown =
    files.filter(((stem, _)) => stem != "._de").sorted_by(((stem, ending)) => "{stem}.{ending}")
  artworks = shown.filter(((_, ending)) => ending == "png" or ending == "PNG")
  boxes = shown.filter(((_, ending)) => ending == "txt" or ending == "Txt")
  var expected = CommandResult { stdout: "", stderr: "" }
  for (stem, ending) in boxes {
    if not artworks.any(artwork => artwork.0 == stem) {
      expected.stderr.add(stray_line("{stem}.{ending}", "{stem}.png"))
    }
  }

  for (stem, ending) in artworks {
    match boxes.filter(file => file.0 == stem).map(file => "{stem}.{file.1}") {
      [] => expected.stdout.add("{stem}.{ending}: no wording is marked, so none was checked\n")
      [name] => expected.stdout.add("{stem}.{ending}: warning: \"{name}\" curves out of sight\n")
      else => expected.stderr.add("labelwrap: labels/{stem}.Txt: {stem}.txt marks the same label\n")
    }
  }

  expected.stdout.add(en_is_readable)
  expected.exit_code = if expected.stderr != "" { 2 } else if boxes.size > 0 { 1 } else { 0 }
  with_shop(() => {
    for (stem, ending) in files {
      name = "{stem}.{ending}"
      if ending.lower_ascii() == "png" {
        write_file("labels/{name}", png_of(51, 4, (_, _) => red))
      } else {
        write_file("labels/{name}", "0 0 30 4 {name}")
      }
    }

    expect run_command(command) == expected
  })
}

test "boxes with no artwork are reported and kept, whatever they link to" with scenarios {
  target = each("en.txt", "it.txt", "gone", "en.png/gone", "../elsewhere.txt", "../out/en.png")
  with_shop(() => {
    for path in ["elsewhere.txt", "out/en.png"] { write_file(path, "0 0 1 1 Nome") }
    make_link("labels/it.txt", target)
    var expected = CommandResult {
      exit_code: 2,
      stdout: en_is_readable,
      stderr: stray_line("it.txt", "it.png"),
    }

    if target == "../out/en.png" {
      expected.stdout = ""
      expected.stderr.add("labelwrap: out/en.png: the picture would replace an input\n")
    }

    expect run_command(command) == expected
    expect (read_file_bytes("out/en.png") == copy "0 0 1 1 Nome".bytes)
      == (target == "../out/en.png")
  })
}

test "BOTTLE isn't taken for boxes, by whatever path it's given" with scenarios {
  with_shop(() => {
    measurements = read_file_bytes("bottle.txt") else panic("the shop has one")
    write_file("labels/jar.txt", measurements)
    make_link("jar.txt", "labels/jar.txt")
    expect run_command(
      "photo.png {each("labels/jar.txt", "./labels/../labels/jar.txt", "jar.txt")} labels out"
    ) == CommandResult { stdout: en_is_readable }

    // A file that only has the same name isn't BOTTLE, and a missing BOTTLE excuses nothing.
    write_file("other/jar.txt", measurements)
    reported = stray_line("jar.txt", "jar.png")
    expect run_command("photo.png other/jar.txt labels out").stderr == reported
    expect run_command("photo.png gone.txt labels out").stderr
      == "{reported}labelwrap: gone.txt: no such file or folder\n"
  })
}

test "on a disk that ignores case, De.txt is read for de.png and isn't reported" with scenarios {
  with_shop(() => {
    main_host().edit_disk(disk => { disk.ignores_case = true })
    write_file("labels/de.png", png_of(51, 4, (_, _) => red))
    write_file("labels/De.txt", "0 0 30 4 Tagescreme")
    expect run_command(command) == CommandResult {
      exit_code: 1,
      stdout: "de.png: warning: \"Tagescreme\" curves out of sight\n{en_is_readable}",
    }
  })
}

test "other labels, good or bad, don't change a label's picture" with scenarios {
  with_shop(() => {
    expect run_command("photo.png bottle.txt labels alone").exit_code == 0
    write_file("labels/._en.png", "a Mac's notes")
    write_file("labels/ar.png", "not a picture")
    write_file("labels/de.PNG", png_of(9, 9, (_, _) => red))
    write_file("labels/fr.png", png_of(9, 9, (_, _) => red))
    write_file("labels/fr.txt", "\n0 0 10 1 Crème")
    expect run_command(command) == CommandResult {
      exit_code: 2,
      stdout: "de.PNG: no wording is marked, so none was checked\n{en_is_readable}",
      stderr: "labelwrap: labels/ar.png: it isn't a PNG file\n"
        + "labelwrap: labels/fr.txt: line 2: the box goes outside the artwork, which is 9 by 9 pixels\n",
    }

    expect saved("out/en.png") == saved("alone/en.png")
    expect saved("out/de.PNG").row(3)[12] == red
    expect read_file_bytes("out/ar.png") is none and read_file_bytes("out/fr.png") is none
  })
}

test "each of many labels gets its own picture and its own line, in order" with scenarios {
  with_shop(() => {
    var stdout = ""
    for number in 10..50 {
      write_file("many/{number}.png", png_of(9, 1, (_, _) => [u8(number), 0, 0, 255]))
      stdout.add("{number}.png: no wording is marked, so none was checked\n")
    }

    expect run_command("photo.png bottle.txt many out") == CommandResult { stdout }
    for number in 10..50 {
      expect saved("out/{number}.png").row(3)[12] == [u8(number), 0, 0, 255]
    }
  })
}

fn expect_refusal(arguments: Str, message: Str) {
  expect run_command(arguments) == CommandResult { exit_code: 2, stderr: "labelwrap: {message}\n" }
}

test "no picture replaces an input" with scenarios {
  with_shop(() => {
    artwork = saved("labels/en.png")
    expect_refusal(
      "photo.png bottle.txt labels ./labels",
      "./labels: the pictures would replace the artwork",
    )
    expect saved("labels/en.png") == artwork

    write_file("out/en.png", png_of(24, 8, photographed))
    expect_refusal(
      "out/en.png bottle.txt labels out",
      "out/en.png: the picture would replace an input",
    )
    expect saved("out/en.png") == saved("photo.png")
  })
}

fn looks_like_artwork(path: Str) -> Text {
  "{path}: this looks like artwork, since it has a file of boxes"
}

test "swapping LABELS and OUT after a good run leaves the artwork as it was" with scenarios {
  with_shop(() => {
    artwork = read_file_bytes("labels/en.png")
    expect run_command(command).exit_code == 0
    expect_refusal("photo.png bottle.txt out labels", looks_like_artwork("labels/en.png"))
    expect read_file_bytes("labels/en.png") == artwork
  })
}

test "artwork in OUT is refused before the photo is read" with scenarios {
  scenarios.run(main, autostart: false, () => {
    for path in ["photo.png", "out/de.png", "out/en.png"] { write_file(path, "not a picture\n") }
    for path in ["labels/de.png", "labels/en.png"] { write_file(path, "artwork\n") }
    write_file("bottle.txt", cylinder)
    write_file("labels/en.TXT", "180 20 40 20 Brand\n")
    expect_refusal("photo.png bottle.txt out labels", looks_like_artwork("labels/en.png"))
  })
}

test "BOTTLE in OUT doesn't stop a run, and nor does a file that no picture would replace"
    with scenarios {
  scenarios.run(main, autostart: false, () => {
    for path in ["photo.png", "labels/en.png", "out/en.png", "out/tub.png"] {
      write_file(path, "not a picture\n")
    }

    for path in ["out/en.txt", "out/tub.txt"] { write_file(path, cylinder) }
    write_file("labels/en.txt", "180 20 40 20 Brand\n")
    expect_refusal("photo.png out/en.txt labels out", "photo.png: it isn't a PNG file")
  })
}

fn all_files() -> Map<Text, List<u8>> {
  var files = Map<Text, List<u8>>()
  main_host().edit_disk(disk => { files = disk.files })
  files
}

// One of the files in OUT that end in .txt may be BOTTLE.
test "whatever is in OUT, a run that would replace artwork with boxes changes no file" (seed: Int)
    with scenarios {
  var rng = random.new(seed), in_out = List<(Text, Text)>()
  for stem in ["DE", "de", "de.png", "en", "tub"] {
    for ending in ["png", "PNG", in_any_case("txt", u8(rng.below(7))), "TXT", "text"] {
      if rng.below(3) == 0 { in_out.push((stem, ending)) }
    }
  }

  var boxes = in_out.filter(file => file.1.lower_ascii() == "txt"), measurements = "bottle.txt"
  if boxes.size > 0 and rng.below(2) == 0 {
    (stem, ending) = boxes.remove(rng.below(boxes.size))
    measurements = "out/{stem}.{ending}"
  }

  labels: List<(Text, Text)> = [("de", "PNG"), ("de.png", "png"), ("en", "png")]
  at_risk = labels.filter(label => in_out.has(label) and boxes.any(file => file.0 == label.0))
  with_shop(() => {
    for (stem, ending) in labels {
      write_file("labels/{stem}.{ending}", png_of(51, 4, (_, _) => red))
    }

    for (stem, ending) in in_out { write_file("out/{stem}.{ending}", "precious") }
    write_file(measurements, read_file_bytes("bottle.txt") else panic("the shop has one"))
    (before, arguments) = (all_files(), "photo.png {measurements} labels out")
    if at_risk.first() is some((stem, ending)) {
      expect_refusal(arguments, looks_like_artwork("out/{stem}.{ending}"))
      expect all_files() == before
    } else {
      expect run_command(arguments).exit_code == 0
      for (stem, ending) in labels { expect saved("out/{stem}.{ending}").row(3)[12] == red }
    }
  })
}

test "on a disk that ignores case, artwork in OUT is kept in any spelling" with scenarios {
  with_shop(() => {
    main_host().edit_disk(disk => { disk.ignores_case = true })
    write_file("out/{each("en.png", "EN.PNG")}", "artwork")
    write_file("out/{each("en.txt", "En.Txt")}", "0 0 1 1 Name")
    expect_refusal(command, looks_like_artwork("out/en.png"))
  })
}

fn make_link(at: Str, target: Str) {
  main_host().edit_disk(disk => {
    with Fs, Disk, FileInfo, FileControl = edit disk {
      file_details.make_symlink(system.any_path(target), system.any_path(at))
    }
  })
}

test "no picture replaces a file that another label links to" with scenarios {
  (link, contents) = each(
    ("labels/zz.png", png_of(9, 9, (_, _) => red)),
    ("labels/zz.txt", copy "0 0 1 1 Name".bytes),
  )
  with_shop(() => {
    if link != "labels/zz.png" { write_file("labels/zz.png", png_of(9, 9, (_, _) => red)) }
    write_file("labels/old/en.png", contents)
    make_link(link, "old/en.png")

    ran = run_command("photo.png bottle.txt labels labels/old")
    expect ran.stderr == "labelwrap: labels/old/en.png: the picture would replace an input\n"
    expect ran.exit_code == 2 and read_file_bytes("labels/old/en.png") == contents
    expect saved("labels/old/zz.png").row(3)[12] == red
  })
}

test "no picture replaces artwork that's linked to from outside OUT" with scenarios {
  with_shop(() => {
    artwork = png_of(9, 9, (_, _) => red)
    write_file("out/en.png", artwork)
    make_link("labels/zz.png", "../out/en.png")
    ran = run_command(command)
    expect read_file_bytes("out/en.png") == artwork
    expect ran.stderr == "labelwrap: out/en.png: the picture would replace an input\n"
    expect ran.exit_code == 2 and saved("out/zz.png").row(3)[12] == red
  })
}

test "a picture that's just been saved isn't taken for another label's artwork" with scenarios {
  with_shop(() => {
    // With this many between them, the first is saved before the last is read.
    for number in 0..2 * most_under_way {
      write_file("labels/x{number}.png", png_of(9, 1, (_, _) => red))
    }

    make_link("labels/zz.png", "new/en.png")
    ran = run_command("photo.png bottle.txt labels labels/new")
    expect ran.stderr == "labelwrap: labels/zz.png: no such file or folder\n"
    expect ran.exit_code == 2 and read_file_bytes("labels/new/zz.png") is none
  })
}

test "whatever a label's file links to in OUT, it's read as it was and kept" with scenarios {
  // OUT may be beside LABELS, inside it or around it.
  (out, from_labels) = each(("out", "../out"), ("labels/out", "out"), (".", ".."))
  (link, contents) =
    each(("zz.png", png_of(9, 9, (_, _) => red)), ("zz.txt", copy "4 0 1 1 Name".bytes))
  (target, is_there) = (each("en.png", "zz.png", "spare.png"), each(true, false))
  is_direct = each(true, false)
  with_shop(() => {
    if link != "zz.png" { write_file("labels/zz.png", png_of(9, 9, (_, _) => red)) }
    write_file("{out}/{if is_there { target } else { "other.png" }}", contents)
    if is_direct {
      make_link("labels/{link}", "{from_labels}/{target}")
    } else {
      make_link("labels/{link}", "../relay")
      make_link("relay", "{out}/{target}")
    }

    ran = run_command("photo.png bottle.txt labels {out}")
    if is_there { expect read_file_bytes("{out}/{target}") == contents }

    // A label is made unless its picture would replace that file, or it needs one that's missing.
    // Nothing is read by a link that leaves LABELS and comes back.
    has_en = not (is_there and target == "en.png")
    has_zz = is_there and target != "zz.png" and (is_direct or out != "labels/out")
    expect (ran.stdout.contains("en.png: "), ran.stdout.contains("zz.png: ")) == (has_en, has_zz)
    expect ran.exit_code == if has_en and has_zz { 0 } else { 2 }
    if has_zz { expect saved("{out}/zz.png").row(3)[12] == red }
  })
}

test "a link that leads nowhere, in a circle or elsewhere only stops its own label" with scenarios {
  link = each("zz.png", "zz.txt")
  with_shop(() => {
    write_file("elsewhere/zz.png", png_of(9, 9, (_, _) => red))
    write_file("elsewhere/zz.txt", "4 0 1 1 Name")
    if link != "zz.png" { write_file("labels/zz.png", png_of(9, 9, (_, _) => red)) }
    make_link("labels/{link}", each("gone", "{link}", "../elsewhere/{link}"))
    ran = run_command(command)
    expect ran.exit_code == 2 and ran.stdout == en_is_readable
    expect ran.stderr.contains("labelwrap: labels/{link}: ")
  })
}

test "a file that the disk can't look up isn't taken for no file"
    with Fs, Disk, FileInfo, FileControl = FakeDisk.new() {
  io.make_folders("labels")
  io.save("labels/en.png", "")
  job = Job {
    photo: "photo.png",
    bottle: "bottle.txt",
    labels: "labels",
    out: "out",
    limit: 50,
    bleed: 0,
  }

  listing = list_labels(job)
  FileInfo.stat.answer_next(:failed(:other))
  expect find_inputs(job, listing) fails io.Error { reason: :other, .. }
}

test "a picture that can't be saved is reported, and the others are still made" with scenarios {
  with_shop(() => {
    write_file("labels/de.png", png_of(9, 9, (_, _) => red))
    write_file("out/de.png/in the way", "")
    ran = run_command(command)
    expect ran.exit_code == 2 and ran.stdout == en_is_readable
    expect ran.stderr.starts_with("labelwrap: out/de.png: ") and saved("out/en.png").width == 24
  })
}

test "a bad photo, bottle or folder stops the batch" with scenarios {
  with_shop(() => {
    write_file("wide.txt", "axis 12\nradius 0 13\nradius 8 13\nlabel 2 6")
    write_file("empty/readme.md", "")
    expect_refusal("x.png bottle.txt labels out", "x.png: no such file or folder")
    expect_refusal("wide.txt bottle.txt labels out", "wide.txt: it isn't a PNG file")
    expect_refusal(
      "photo.png bottle.txt empty out",
      "empty: there are no .png files in this folder",
    )
    expect_refusal(
      "photo.png wide.txt labels out",
      "wide.txt: the bottle goes outside the photo, which is 24 pixels wide",
    )

    expect run_command("{command} --limit 101").exit_code == 2
    expect read_file_bytes("out/en.png") is none
  })
}

test "each kind of bad input is named in the refusal" with scenarios {
  (last_radius, label, options, word) = each(
    (20, "white.png", "", "PNG"),
    (19, "white.png", "", "radius"),
    (20, "white.txt", "", "labels"),
    (20, "white.png", " --limit 101", "--limit"),
  )

  scenarios.run(main, autostart: false, () => {
    write_file("photo.png", "not a picture\n")
    write_file("bottle.txt", "axis 50\nradius 0 50\nradius {last_radius} 50\nlabel 0 20\n")
    write_file(
      "labels/{label}",
      if label == "white.txt" { "0 0 10 10 Name\n" } else { "not a picture\n" },
    )
    ran = run_command("{command}{options}")
    expect ran.exit_code == 2 and ran.stdout == "" and ran.stderr.contains(word)
  })
}

test "16 bits are refused in a photo, and rounded in artwork" with scenarios {
  deep = pictures.raw_file(1, 1, [16, 2, 0, 0, 0], [0, 255, 250, 0, 5, 0, 5])
  with_shop(() => {
    write_file("deep/en.png", deep)
    expect_refusal(
      "deep/en.png bottle.txt labels out",
      "deep/en.png: its pixels can't be kept exactly: save it with 8 bits per channel",
    )

    expect run_command("photo.png bottle.txt deep out").exit_code == 0
    expect saved("out/en.png").row(3)[12] == red
  })
}

test "a photo that's read in several pieces gives the same picture" with scenarios {
  with_shop(() => {
    plain = png_of(24, 8, photographed)
    var padded = copy plain[..33]
    chunks.add(
      edit padded,
      "tEXt",
      List.filled(each(2 * piece_size - plain.size - 12, piece_size - 60), u8(1)),
    )
    padded.extend(plain[33..])
    write_file("padded.png", padded)
    expect run_command(command).exit_code == 0
    expect run_command("padded.png bottle.txt labels again").exit_code == 0
    expect saved("again/en.png") == saved("out/en.png")
  })
}

test "damaged pixels are reported before anything else that's wrong" with scenarios {
  damaged = pictures.raw_file(1, 1, [each(u8(8), 16), 0, 0, 0, 0], [0])
  with_shop(() => {
    write_file("labels/en.png", damaged)
    message = "labels/en.png: the PNG file is damaged: its pixels can't be read"
    expect_refusal(command, message)                                // The marks go outside it, too.
    expect_refusal("labels/en.png bottle.txt labels out", message)  // And so does the bottle.
  })
}

test "whatever fails, a picture is saved whole or not at all" with scenarios {
  with_shop(() => check_all_or_nothing(command))
}

test "two runs may share an output folder" with scenarios {
  with_shop(() => check_concurrent(command, command))
}

type Color = [u8; 3]

// How a white label and a black one come out, in a stripe on the bottle and beside it.
data Striped { white_in: Color, white_beside: Color, black_in: Color }

// The bottle is 100 pixels wide, and the stripe includes its first and last columns.
fn wrap_striped(body: Color, stripe: Color, first: Int, last: Int) -> Striped {
  write_file("photo.png", png_of(100, 20, (x, _) => {
    color = if first <= x <= last { stripe } else { body }
    [color[0], color[1], color[2], 255]
  }))

  write_file("bottle.txt", "axis 50\nradius 0 50\nradius 20 50\nlabel 0 20\n")
  write_file("labels/white.png", png_of(200, 20, (_, _) => [255; 4]))
  write_file("labels/black.png", png_of(200, 20, (_, _) => [0, 0, 0, 255]))
  expect run_command(command).exit_code == 0
  (white, black) = (saved("out/white.png"), saved("out/black.png"))
  Striped {
    white_in: color_at(white, 35),
    white_beside: color_at(white, 90),
    black_in: color_at(black, 35),
  }
}

fn color_at(picture: Picture, x: Int) -> Color {
  pixel = picture.row(10)[x]
  [pixel[0], pixel[1], pixel[2]]
}

fn is_within(levels: Int, color: Color, wanted: Color) -> Bool {
  [0, 1, 2].all(k => (Int(color[k]) - Int(wanted[k])).abs() <= levels)
}

test "a lit side, or a broad band with less than twice the light, is shading" with scenarios {
  scenarios.run(main, autostart: false, () => {
    side = wrap_striped([120; 3], [220; 3], 0, 39)
    expect is_within(3, side.white_beside, [143; 3]) and side.black_in == [0; 3]
    band = wrap_striped([190; 3], [220; 3], 20, 59)
    expect is_within(3, band.white_beside, [221; 3]) and band.black_in == [0; 3]
  })
}

test "an orange lamp's highlight stays orange" with scenarios {
  scenarios.run(main, autostart: false, () => {
    expect is_within(8, wrap_striped([20; 3], [255, 170, 60], 30, 39).black_in, [255, 170, 60])
  })
}

test "a gray tube in golden oil only shades the label" with scenarios {
  scenarios.run(main, autostart: false, () => {
    tube = wrap_striped([205, 150, 55], [125; 3], 33, 36)
    expect tube.black_in == [0; 3]
    expect spread(tube.white_in) <= 1
    expect [0, 1, 2].all(k => tube.white_in[k] < tube.white_beside[k])
  })
}

fn spread(color: Color) -> u8 {
  max(color[0], max(color[1], color[2])) - min(color[0], min(color[1], color[2]))
}

test "a white highlight is white or pale gray on a yellow or coral bottle" with scenarios {
  body: Color = each([240, 200, 40], [240, 125, 110])
  stripe: Color = each([255; 3], [250, 248, 245])
  scenarios.run(main, autostart: false, () => {
    shine = wrap_striped(body, stripe, 30, 39).black_in
    expect shine.all(level => level >= 150) and spread(shine) <= 6
  })
}

test "a pink highlight on a coral bottle isn't turquoise" with scenarios {
  scenarios.run(main, autostart: false, () => {
    shine = wrap_striped([240, 125, 110], [255, 200, 190], 30, 39).black_in
    expect shine.all(level => level >= 120)
    expect Int(max(shine[1], shine[2])) <= Int(shine[0]) + 3
  })
}

test "a softbox's reflection shines on the label, and doesn't blacken the rest" with scenarios {
  (body, stripe): (Color, Color) = each(([20; 3], [150; 3]), ([100, 55, 15], [175, 160, 150]))
  last = each(39, 49, 68)
  scenarios.run(main, autostart: false, () => {
    reflected = wrap_striped(body, stripe, 20, last)
    expect reflected.white_beside.all(level => level >= 230)
    expect is_within(8, reflected.black_in, [148; 3])
  })
}

test "a highlight doesn't gray the label on a cobalt or red bottle" with scenarios {
  body: Color = each([20, 40, 200], [200, 20, 20])
  last = each(39, 59)
  scenarios.run(main, autostart: false, () => {
    expect wrap_striped(body, [255; 3], 20, last).white_beside.all(level => level >= 230)
  })
}

// The bottle is columns 10 to 109, and all rows are alike. The rest is fully transparent.
data CutOut { radius: Int, hidden: Color, on_bottle: List<Pixel> }

fn CutOut.pixel(self, x: Int) -> Pixel {
  if 10 <= x < 110 { @on_bottle[x - 10] } else { [@hidden[0], @hidden[1], @hidden[2], 0] }
}

// Returns the bottle's part of a row, under artwork of one color.
fn CutOut.under(self, ink: Pixel) -> List<Pixel> {
  write_file("photo.png", png_of(120, 20, (x, _) => @pixel(x)))
  write_file("bottle.txt", "axis 60\nradius 0 {@radius}\nradius 20 {@radius}\nlabel 0 20\n")
  write_file("labels/en.png", png_of(400, 20, (_, _) => ink))
  expect run_command(command).exit_code == 0
  picture = saved("out/en.png")
  for i, pixel in picture.pixels {
    x = i % 120
    expect pixel == if 10 <= x < 110 { picture.row(0)[x] } else { @pixel(x) }
  }

  copy picture.row(0)[10..110]
}

const glass: Pixel = [90, 90, 90, 64]

test "a label on clear glass is as opaque as its artwork" with scenarios {
  photo = CutOut { radius: 50, hidden: [255, 0, 0], on_bottle: List.filled(100, glass) }
  scenarios.run(main, autostart: false, () => {
    expect photo.under([255; 4]).all(pixel => pixel == [255; 4])
    expect photo.under([0, 0, 0, 128]).all(pixel => pixel == [39, 39, 39, 160])
    expect photo.under([9, 9, 9, 0]) == photo.on_bottle
  })
}

test "a label covers fully transparent glass in the middle of a bottle" with scenarios {
  on_bottle = List<Pixel>.filled_by(100, x => if 30 <= x < 70 { [255, 0, 0, 0] } else { glass })
  photo = CutOut { radius: 50, hidden: [255, 0, 0], on_bottle }
  scenarios.run(main, autostart: false, () => {
    expect photo.under([0, 0, 0, 255])[50] == [0, 0, 0, 255]
    expect photo.under([0, 0, 0, 128])[50] == [0, 0, 0, 128]
    expect photo.under([9, 9, 9, 0]) == on_bottle
  })
}

test "a cut-out that's measured too wide is lit the same, whatever color is hidden" with scenarios {
  on_bottle = List<Pixel>.filled_by(100, x => if x < 40 {
    [220, 220, 220, 255]
  } else {
    [120, 120, 120, 255]
  })

  photo = CutOut { radius: 52, hidden: each([0; 3], [255; 3], [255, 0, 0]), on_bottle }
  scenarios.run(main, autostart: false, () => {
    (black, white) = (photo.under([0, 0, 0, 255]), photo.under([255; 4]))
    expect black[20] == [0, 0, 0, 255] and black[70] == [0, 0, 0, 255]
    expect white[20] == [255; 4] and white[70] == [143, 143, 143, 255]
  })
}

const cylinder = "axis 120\nradius 60 100\nradius 160 100\nlabel 60 160\n"

test "a bad tilt is refused before the photo is read" with scenarios {
  (tilts, complaint) = each(
    ("tilt 45.5", "bottle.txt: line 5: a tilt has to be from -45 to 45 degrees"),
    ("tilt nan", "bottle.txt: line 5: a tilt has to be from -45 to 45 degrees"),
    ("tilt 0\ntilt 12.5", "bottle.txt: line 6: there's already a tilt"),
    (
      "tlit 15",
      "bottle.txt: line 5: expected `axis X`, `radius Y RADIUS`, `label TOP BOTTOM` or `tilt DEGREES`",
    ),
    ("tilt -45", "photo.png: it isn't a PNG file"),
  )

  scenarios.run(main, autostart: false, () => {
    for path in ["photo.png", "labels/en.png"] { write_file(path, "not a picture\n") }
    write_file("bottle.txt", "{cylinder}{tilts}\n")
    expect run_command(command)
      == CommandResult { exit_code: 2, stderr: "labelwrap: {complaint}\n" }
  })
}

test "an unknown line is told every kind of line that the help gives for BOTTLE" with scenarios {
  with_shop(() => {
    write_file("bottle.txt", "unknown 1")
    (complaint, help) = (run_command(command).stderr, run_command("--help").stdout)

    // They're in backticks, and begin with a small letter where a box's line has a capital.
    for i, form in help.words().list().join(" ").split('`').list() {
      if i % 2 == 1 and form[0] is 'a'..='z' { expect complaint.contains("`{form}`") }
    }
  })
}

const pale: Pixel = [200, 200, 200, 255]
const black_ink: Pixel = [0, 0, 0, 255]
const white_ink: Pixel = [255; 4]

// The photo is 240 pixels square, and the artwork is 400 by 100.
fn write_jar(measurements: Str, photo: fn(Int, Int) -> Pixel, artwork: fn(Int, Int) -> Pixel) {
  write_file("photo.png", png_of(240, 240, photo))
  write_file("bottle.txt", measurements)
  write_file("labels/en.png", png_of(400, 100, artwork))
}

fn wrap_jar(
  measurements: Str,
  photo: fn(Int, Int) -> Pixel,
  artwork: fn(Int, Int) -> Pixel,
) -> Picture {
  write_jar(measurements, photo, artwork)
  expect run_command(command).exit_code == 0
  saved("out/en.png")
}

fn expect_column(picture: Picture, x: Int, first: Int, last: Int, photo: Pixel) {
  for y in 0..240 {
    if first <= y <= last { expect picture.row(y)[x] == black_ink }
    if y < first - 1 or y > last + 1 { expect picture.row(y)[x] == photo }
  }
}

test "a label dips in the middle if the camera looks down, and rises if it looks up"
    with scenarios {
  scenarios.run(main, autostart: false, () => {
    down = wrap_jar("{cylinder}tilt 30", (_, _) => pale, (_, _) => black_ink)
    expect_column(down, 120, 110, 208, pale)
    expect_column(down, 200, 90, 188, pale)
    for (y, share) in [(89, 0.33), (189, 0.67)] {
      expect (1.0 - decoded(down.row(y)[200][0]) / decoded(200)).is_near(share, 0.02)
    }

    up = wrap_jar("{cylinder}tilt -30", (_, _) => pale, (_, _) => black_ink)
    expect_column(up, 120, 11, 109, pale)
  })
}

test "a square is as much wider than it's high as the tilt makes it" with scenarios {
  (tilt, middle, width) = each(("tilt 30", 160, 46), ("", 110, 40))
  scenarios.run(main, autostart: false, () => {
    picture = wrap_jar(
      "{cylinder}{tilt}",
      (_, _) => pale,
      (x, y) => {
        if 180 <= x < 220 and 30 <= y < 70 { black_ink } else { white_ink }
      },
    )

    expect picture.row(middle).count(pixel => pixel[0] < 188) == width
    expect List.filled_by(240, y => picture.row(y)[120]).count(pixel => pixel[0] < 188) == 40
  })
}

test "a tilt of 0 gives the same file as none" with scenarios {
  with_shop(() => {
    _ = run_command(command)
    level = read_file_bytes("out/en.png")
    write_file("bottle.txt", "axis 12\nradius 0 8\nradius 8 8\nlabel 2 6\ntilt {each("0", "-0.0")}")
    expect run_command(command) == CommandResult { stdout: en_is_readable }
    expect read_file_bytes("out/en.png") == level
  })
}

test "a ring that leaves the photo stops the batch" with scenarios {
  scenarios.run(main, autostart: false, () => {
    write_file("photo.png", png_of(240, 200, (_, _) => pale))
    write_file("labels/en.png", png_of(400, 100, (_, _) => black_ink))
    for (tilt, place) in [
      (30, "below the photo, which is 200 pixels high"),
      (-40, "above the photo"),
    ] {
      write_file("bottle.txt", "{cylinder}tilt {tilt}")
      expect run_command(command)
        == CommandResult { exit_code: 2, stderr: "labelwrap: bottle.txt: the label goes {place}\n" }
      expect read_file_bytes("out/en.png") is none
    }

    write_file("bottle.txt", "{cylinder}tilt -30")
    expect run_command(command).exit_code == 0
  })
}

// Returns where the cylinder's top ring is in a column, at its highest and its lowest, with
// `tilt 30`.
fn top_ring_in(x: Int) -> (F64, F64) {
  [one, other] = [x, x + 1].map(
    edge => 60.0 + F64(10_000 - (edge - 120) * (edge - 120)).sqrt() / 2.0
  ) else panic("there are two")
  (min(one, other), max(one, other))
}

test "what's above and below a tilted label doesn't change its light" with scenarios {
  around = each(black_ink, white_ink, red)
  photo = png_of(240, 240, (x, y) => {
    if x < 20 or x >= 220 { return around }
    (highest, lowest) = top_ring_in(x)
    if F64(y + 1) <= highest or F64(y) >= lowest + 100.0 { return around }
    if 60 <= x < 80 { pale } else { [100, 100, 100, 255] }
  })

  scenarios.run(main, autostart: false, () => {
    write_file("photo.png", photo)
    write_file("bottle.txt", "{cylinder}tilt 30")
    write_file("labels/white.png", png_of(600, 100, (_, _) => white_ink))
    write_file("labels/black.png", png_of(600, 100, (_, _) => black_ink))
    expect run_command(command).exit_code == 0
    (white, black) = (saved("out/white.png"), saved("out/black.png"))
    for x in 20..220 {
      (highest, lowest) = top_ring_in(x)
      for y in 0..240 {
        if lowest <= F64(y) and F64(y + 1) <= highest + 100.0 {
          expect white.row(y)[x] == white_ink
          expect black.row(y)[x] == if 60 <= x < 80 { [177, 177, 177, 255] } else { black_ink }
        } else if F64(y + 1) <= highest or F64(y) >= lowest + 100.0 {
          expect white.row(y)[x] == around and black.row(y)[x] == around
        }
      }
    }
  })
}

test "a highlight that fills a beveled foot doesn't darken the rest of the label" with scenarios {
  (foot, tilt, first, last) = each((62, 30, 85, 154), (72, 45, 100, 139))
  beveled = "axis 120\nradius 60 100\nradius 140 100\nradius 160 {foot}\nlabel 60 160\ntilt {tilt}"
  scenarios.run(main, autostart: false, () => {
    write_file("labels/en.txt", brand)
    [white, black] = [white_ink, black_ink].map(ink => {
      wrap_jar(
        beveled,
        (x, _) => if first <= x <= last { pale } else { [60, 60, 60, 255] },
        (_, _) => ink,
      )
    }) else panic("there are two")

    expect is_neutral(white) and white.row(150)[180][0] >= 230
    expect is_neutral(black) and black.row(150)[180] == black_ink and black.row(150)[120][0] >= 180
  })
}

test "a side that faces away hides its artwork and its wording" with scenarios {
  cone = "axis 120\nradius 60 100\nradius 160 50\nlabel 60 160\n"
  wide_is_hidden = "en.png: warning: \"Wide\" curves out of sight\n"
  scenarios.run(main, autostart: false, () => {
    write_jar(
      "{cone}tilt 30",
      (_, _) => pale,
      (x, _) => if 93 <= x <= 306 { black_ink } else { red },
    )
    write_file("labels/en.txt", "195 0 10 10 Name\n90 0 220 10 Wide\n")
    expect run_command("{command} --limit 90") == CommandResult {
      exit_code: 1,
      stdout: "en.png: warning: \"Name\" is squeezed to 59%, and the limit is 90%\n{wide_is_hidden}",
    }

    expect saved("out/en.png").pixels.all(pixel => pixel[0] == pixel[1])
    expect run_command("{command} --limit 0")
      == CommandResult { exit_code: 1, stdout: wide_is_hidden }

    write_file("bottle.txt", "{cone}tilt -30")
    expect run_command("{command} --limit 90") == CommandResult {
      exit_code: 1,
      stdout: "en.png: warning: \"Wide\" is squeezed to 17%, and the limit is 90%\n",
    }

    row = saved("out/en.png").row(90).list()
    for side in [row[..120], row[120..]] { expect side.any(pixel => Int(pixel[0]) > pixel[1] + 50) }
  })
}

test "a tilted cut-out's backdrop is found along its rings" with scenarios {
  clear: Pixel = [255, 0, 0, 0]
  scenarios.run(main, autostart: false, () => {
    picture = wrap_jar(
      "{cylinder}tilt 30",
      (x, _) => if 22 <= x <= 39 or 200 <= x <= 217 { pale } else { clear },
      (_, _) => black_ink,
    )
    for y in 0..240 {
      expect (picture.row(y)[..22] + picture.row(y)[218..]).all(pixel => pixel == clear)
    }

    expect_column(picture, 120, 110, 208, clear)
  })
}

const wall: Pixel = [120, 120, 120, 255]
const see_through: Pixel = [0; 4]

test "clear glass gets its label where the side leans toward the camera" with scenarios {
  (tilt, top, bottom, row) = each((30, 200, 280, 420), (-30, 280, 200, 179))
  photo = png_of(700, 600, (x, y) => {
    height = F64(if tilt > 0 { y } else { 599 - y }) + 0.5
    inside = 1.0206 * (120.0 + 0.4 * height) - (F64(x) + 0.5 - 350.0).abs()
    if 0.0 < inside < 3.0 { wall } else { see_through }
  })

  scenarios.run(main, autostart: false, () => {
    write_file("photo.png", photo)
    write_file(
      "bottle.txt",
      "axis 350\nradius 200 {top}\nradius 400 {bottom}\nlabel 200 400\ntilt {tilt}",
    )
    write_file("labels/en.png", png_of(200, 100, (_, _) => red))
    write_file("labels/en.txt", "80 40 40 20 Brand")
    expect run_command(command) == CommandResult { stdout: en_is_readable }
    expect saved("out/en.png").row(row)[350] == red
  })
}

fn cylinder_of(radius: Int, tilt: Int = 0) -> Text {
  "axis 120\nradius 60 {radius}\nradius 160 {radius}\nlabel 60 160\ntilt {tilt}"
}

const brand = "180 20 40 20 Brand"

// A cut-out of a cylinder whose radius is 100.
fn tub(x: Int, y: Int, tilt: Int) -> Pixel {
  (across, down) = (F64(x) + 0.5 - 120.0, F64(y) + 0.5 - 110.0)
  if across.abs() >= 100.0 { return see_through }
  dip = F64(tilt).to_radians().sin().abs() * (10_000.0 - across * across).sqrt()
  if down.abs() < 50.0 + dip { wall } else { see_through }
}

test "radii that are a little too large leave no rim under a cut-out's foot" with scenarios {
  set_time_limit(120s)
  (radius, tilt) = (each(102, 101, 103), each(20, 30, 45, -20))
  scenarios.run(main, autostart: false, () => {
    write_jar(cylinder_of(radius, tilt), (x, y) => tub(x, y, tilt), (_, _) => red)
    write_file("labels/en.txt", brand)
    expect run_command(command) == CommandResult { stdout: en_is_readable }
    picture = saved("out/en.png")
    expect picture.row(if tilt > 0 { 145 } else { 75 })[120] == red
    for i, pixel in picture.pixels {
      if tub(i % 240, i / 240, tilt) == see_through { expect pixel == see_through }
    }
  })
}

// A clear cut-out of that cylinder for a level camera. Its left wall is missing in `gap`'s rows.
fn two_walls(x: Int, y: Int, gap: (Int, Int)) -> Pixel {
  if 20 <= x <= 22 and not (gap.0 <= y < gap.1) or 217 <= x <= 219 { wall } else { see_through }
}

fn brand_is_on_backdrop() -> CommandResult {
  CommandResult {
    exit_code: 1,
    stdout: "en.png: warning: \"Brand\" falls on the photo's backdrop\n",
  }
}

test "wording is reported if clear glass was measured inside its walls" with scenarios {
  scenarios.run(main, autostart: false, () => {
    write_jar(cylinder_of(97), (x, y) => two_walls(x, y, (0, 0)), (_, _) => red)
    write_file("labels/en.txt", brand)
    for options in ["", " --limit 0"] {
      expect run_command("{command}{options}") == brand_is_on_backdrop()
      expect saved("out/en.png") == saved("photo.png")
    }

    // Wording only gets one warning.
    expect run_command("{command} --limit 100").stdout
      == "en.png: warning: \"Brand\" is squeezed to 97%, and the limit is 100%\n"
    write_file("labels/en.txt", "0 20 400 20 Wide")
    expect run_command(command).stdout == "en.png: warning: \"Wide\" curves out of sight\n"
  })
}

test "a gap in a wall is reported only if it crosses the wording" with scenarios {
  gap = each((0, 0), (100, 110), (99, 100), (70, 80), (80, 81))
  scenarios.run(main, autostart: false, () => {
    write_jar(cylinder, (x, y) => two_walls(x, y, gap), (_, _) => red)
    write_file("labels/en.txt", brand)
    expect run_command(command)
      == if 80 <= gap.0 < 100 {
        brand_is_on_backdrop()
      } else {
        CommandResult { stdout: en_is_readable }
      }
  })
}

test "with a tilt, wording is reported on a photo that's all backdrop" with scenarios {
  scenarios.run(main, autostart: false, () => {
    write_jar(cylinder_of(each(97, 100), 20), (_, _) => see_through, (_, _) => red)
    write_file("labels/en.txt", brand)
    expect run_command(command) == brand_is_on_backdrop()
  })
}

test "a bad bleed is refused before the photo is read" with scenarios {
  (bleed, complaint) = each(
    ("-1", "--bleed must be 0 to 32767"),
    ("32768", "--bleed must be 0 to 32767"),
    ("3mm", "--bleed has to be an integer"),
    ("32767", "photo.png: it isn't a PNG file"),
  )

  scenarios.run(main, autostart: false, () => {
    for path in ["photo.png", "labels/en.png"] { write_file(path, "not a picture\n") }
    write_file("bottle.txt", cylinder)
    ran = run_command("{command} --bleed {bleed}")
    expect ran.exit_code == 2 and ran.stdout == "" and ran.stderr.contains(complaint)
  })
}

const with_bleed = "{command} --bleed 10"

// Artwork that's red in its outer 10 pixels.
fn edged_in_red(width: Int, height: Int, inside: fn(Int, Int) -> Pixel) -> List<u8> {
  png_of(width, height, (x, y) => {
    if 10 <= x < width - 10 and 10 <= y < height - 10 { inside(x, y) } else { red }
  })
}

fn with_pale_cylinder(scene: fn()) {
  scenarios.run(main, autostart: false, () => {
    write_file("photo.png", png_of(240, 240, (_, _) => pale))
    write_file("bottle.txt", cylinder)
    scene()
  })
}

fn black_square() -> List<u8> {
  edged_in_red(420, 120, (x, y) => if 190 <= x <= 229 and 40 <= y <= 79 {
    black_ink
  } else {
    white_ink
  })
}

fn is_neutral(picture: Picture) -> Bool {
  picture.pixels.all(pixel => pixel[0] == pixel[1] and pixel[1] == pixel[2])
}

test "the bleed is cut off, and what's left is scaled to the label's height" with scenarios {
  with_pale_cylinder(() => {
    write_file("labels/en.png", black_square())
    expect run_command(with_bleed).exit_code == 0
    picture = saved("out/en.png")
    expect is_neutral(picture)
    for y in 60..160 {
      if 90 <= y <= 129 {
        expect picture.row(y)[101..139].all(pixel => pixel == black_ink)
      } else {
        expect picture.row(y)[120] == white_ink
      }
    }

    expect run_command("{command} --bleed 0").exit_code == 0
    uncut = saved("out/en.png")
    for y in 60..=67 { expect uncut.row(y)[120] == red }

    write_file("bottle.txt", "{cylinder}tilt 30")
    expect run_command(with_bleed).exit_code == 0 and is_neutral(saved("out/en.png"))
  })
}

fn wide_is_squeezed(size: Int) -> CommandResult {
  stdout = "en.png: warning: \"Wide\" is squeezed to {size}%, and the limit is 50%\n"
  CommandResult { exit_code: 1, stdout }
}

test "with a bleed, boxes are still measured from the file's corner" with scenarios {
  with_pale_cylinder(() => {
    write_file("labels/en.png", black_square())
    write_file("labels/en.txt", "110 50 220 20 Wide")
    expect run_command(with_bleed) == wide_is_squeezed(45)
    expect saved("out/en.png").row(100)[91..129].all(pixel => pixel == black_ink)
    expect run_command("{command} --bleed 0") == CommandResult { stdout: en_is_readable }

    write_file("bottle.txt", "{cylinder}tilt 30")
    expect run_command(with_bleed) == wide_is_squeezed(29)
  })
}

fn nothing_left_line(name: Str) -> Text {
  "labelwrap: labels/{name}: the bleed leaves nothing of this artwork\n"
}

test "artwork that's all bleed is refused, and the other pictures are still made" with scenarios {
  with_pale_cylinder(() => {
    for (stem, width, height) in [("a", 120, 120), ("b", 420, 20), ("c", 20, 120), ("d", 21, 21)] {
      write_file("labels/{stem}.png", edged_in_red(width, height, (_, _) => white_ink))
    }

    expect run_command(with_bleed) == CommandResult {
      exit_code: 2,
      stdout: ["a", "d"]
        .map(stem => "{stem}.png: no wording is marked, so none was checked\n")
        .join(""),
      stderr: nothing_left_line("b.png") + nothing_left_line("c.png"),
    }

    expect read_file_bytes("out/b.png") is none and read_file_bytes("out/c.png") is none
    (a, d) = (saved("out/a.png"), saved("out/d.png"))
    expect a.row(100)[73..167].all(pixel => pixel == white_ink)
    expect (a.row(100)[..72] + a.row(100)[168..]).all(pixel => pixel == pale)
    expect d.row(100)[77..163].all(pixel => pixel == white_ink)
    expect is_neutral(a) and is_neutral(d)
  })
}

test "artwork that's all bleed is refused before any mistake in its boxes" with scenarios {
  boxes: List<u8> =
    each(copy "junk".bytes, copy "0 0 99 1 Outside".bytes, copy "0 0 1 1 Cut".bytes, [0xff])
  with_shop(() => {
    write_file("labels/en.txt", boxes)
    expect run_command("{command} --bleed 2")
      == CommandResult { exit_code: 2, stderr: nothing_left_line("en.png") }
  })
}

test "damage is reported even if it's in the bleed, or nothing else is left" with scenarios {
  // The last row's filter doesn't exist.
  damaged = pictures.raw_file(3, 3, [8, 0, 0, 0, 0], [0, 1, 1, 1, 0, 1, 1, 1, 5, 1, 1, 1])
  with_shop(() => {
    write_file("bad/en.png", damaged)
    expect_refusal(
      "photo.png bottle.txt bad out --bleed {each(1, 2)}",
      "bad/en.png: the PNG file is damaged: its pixels can't be read",
    )
  })
}

test "the seam is where what's left has gone around the bottle" with scenarios {
  with_pale_cylinder(() => {
    write_file("labels/en.png", edged_in_red(720, 120, (_, _) => white_ink))
    write_file("labels/en.txt", "630 50 9 20 End")
    expect run_command(with_bleed) == CommandResult { stdout: en_is_readable }
    expect is_neutral(saved("out/en.png"))

    write_file("labels/en.txt", "631 50 9 20 End")
    expect_refusal(
      with_bleed,
      "labels/en.txt: \"End\" is under the seam, since only 629 columns go around the bottle",
    )
  })
}

test "wording that the bleed would cut is never called readable" with scenarios {
  with_pale_cylinder(() => {
    write_file("labels/en.png", black_square())
    write_file("labels/en.txt", "200 50 20 20 Name\n200 9 20 20 Brand")
    expect_refusal(
      with_bleed,
      "labels/en.txt: line 2: \"Brand\" reaches into the bleed, which is cut off",
    )
    expect read_file_bytes("out/en.png") is none
  })
}

// The label may be short or overlap itself, and its boxes may be anywhere on it, or under the seam.
test "level or tilted, a bleed gives the same file and report as cropping by hand" (seed: Int)
    with scenarios {
  set_time_limit(120s)
  var rng = random.new(seed), cropped_boxes = "", whole_boxes = ""
  (height, bleed) = (1 + rng.below(12), rng.below(12))
  label = samples.any_artwork(1 + rng.below(8 * height), height, edit rng)
  for number in 0..rng.below(4) {
    (left, top) = (rng.below(label.width), rng.below(height))
    width = 1 + (rng.below(label.width - left) >> rng.below(4))
    rest = "{width} {1 + rng.below(height - top)} Box {number}\n"
    cropped_boxes.add("{left} {top} {rest}")
    whole_boxes.add("{left + bleed} {top + bleed} {rest}")
  }

  radii = [10, 18, 26].map(y => "radius {y} {9 + rng.below(6)}\n").join("")
  tilt = rng.below(2) * (rng.below(91) - 45)
  scenarios.run(main, autostart: false, () => {
    write_file("photo.png", pictures.encode(samples.any_photo(30, 36, edit rng)))
    write_file("bottle.txt", "axis 15\n{radii}label 10 26\ntilt {tilt}")
    write_file("labels/en.png", pictures.encode(label))
    write_file("labels/en.txt", cropped_boxes)
    by_hand = run_command("photo.png bottle.txt labels by-hand --limit 80")
    expect read_file_bytes("by-hand/en.png") is not none
      or by_hand.stderr.contains("under the seam")

    write_file(
      "labels/en.png",
      pictures.any_file(samples.with_bleed(label, bleed, edit rng), edit rng),
    )
    write_file("labels/en.txt", whole_boxes)
    expect run_command("{command} --limit 80 --bleed {bleed}") == by_hand
    expect read_file_bytes("out/en.png") == read_file_bytes("by-hand/en.png")
  })
}

// Runs the command on just these files, and expects it to leave them as they were.
fn expect_refusal_of(files: [(Str, Str)], message: Str) {
  scenarios.run(main, autostart: false, () => {
    for (path, contents) in files { write_file(path, contents) }
    before = all_files()
    expect_refusal(command, message)
    expect all_files() == before
  })
}

const junk = "not a picture\n"

test "artwork in OUT is reported before a mistake in BOTTLE" with scenarios {
  expect_refusal_of(
    [
      ("photo.png", junk),
      ("bottle.txt", "axis wide\n"),
      ("labels/en.png", junk),
      ("out/en.png", "artwork\n"),
      ("out/en.txt", "180 20 40 20 Brand\n"),
    ],
    looks_like_artwork("out/en.png"),
  )
}

test "a mistake in BOTTLE is reported with its line, before the photo is read" with scenarios {
  (measurements, mistake): (Text, Text) = each(
    (
      "# The tall jar\raxis 120\r\rradius 60 100\rradius 60.0 90\rradius 160 100\rlabel 60 160\r",
      "line 5: there's already a radius at this height",
    ),
    ("{cylinder}tilt 15 degrees\n", "line 5: a tilt has to be from -45 to 45 degrees"),
    (
      "axis 120\nradius 60 100\nradius 160 100\nlabel 60.5 160\n",
      "line 4: expected two whole numbers from 0 to 65535, with the top less than the bottom",
    ),
  )

  expect_refusal_of(
    [("photo.png", junk), ("bottle.txt", measurements), ("labels/en.png", junk)],
    "bottle.txt: {mistake}",
  )
}

test "a folder with only hidden files has no artwork, and no boxes to report" with scenarios {
  expect_refusal_of(
    [
      ("photo.png", junk),
      ("bottle.txt", cylinder),
      ("labels/._en.png", junk),
      ("labels/._de.txt", "0 0 10 10 Name\n"),
    ],
    "labels: there are no .png files in this folder",
  )
}

test "a second run replaces a picture, unless its label is now refused" with scenarios {
  with_pale_cylinder(() => {
    for stem in ["a", "b"] {
      write_file("labels/{stem}.png", png_of(400, 100, (_, _) => red))
    }

    expect run_command(command).exit_code == 0
    first = read_file_bytes("out/a.png") else panic("not saved")

    for stem in ["a", "b"] {
      write_file("labels/{stem}.png", png_of(400, 100, (_, _) => blue))
    }

    write_file("labels/a.txt", "junk\n")
    expect run_command(command) == CommandResult {
      exit_code: 2,
      stdout: "b.png: no wording is marked, so none was checked\n",
      stderr: "labelwrap: labels/a.txt: line 1: expected `LEFT TOP WIDTH HEIGHT NAME`\n",
    }

    expect read_file_bytes("out/a.png") == first and saved("out/b.png").row(100)[120] == blue
  })
}

test "wording at both ends of a label turns its seam to the front" with scenarios {
  with_pale_cylinder(() => {
    write_file("labels/a.png", png_of(600, 100, (x, _) => if x < 300 { red } else { blue }))
    write_file("labels/a.txt", "0 20 40 20 Left\n560 20 40 20 Right\n")
    expect run_command(command)
      == CommandResult { stdout: "a.png: all of the marked wording is readable\n" }
    row = saved("out/a.png").row(100).list()
    for (first, last, color) in [(20, 104, blue), (106, 133, pale), (135, 219, red)] {
      expect row[first..last + 1].all(pixel => pixel == color)
    }

    warnings = ["Left", "Right"].map(name => {
      "a.png: warning: \"{name}\" is squeezed to 85%, and the limit is 90%\n"
    })

    expect run_command("{command} --limit 90")
      == CommandResult { exit_code: 1, stdout: warnings.join("") }
  })
}

test "with a bleed, a gap in a wall is reported in just the wording's rows" with scenarios {
  (row, is_reported) = each((79, false), (80, true), (99, true), (100, false))
  scenarios.run(main, autostart: false, () => {
    write_file("photo.png", png_of(240, 240, (x, y) => two_walls(x, y, (row, row + 1))))
    write_file("bottle.txt", cylinder)
    write_file("labels/en.png", png_of(420, 120, (_, _) => red))
    write_file("labels/en.txt", "190 30 40 20 Brand")
    expect run_command("{command} --bleed 10")
      == if is_reported { brand_is_on_backdrop() } else { CommandResult { stdout: en_is_readable } }
  })
}
