// No picture replaces an input or other artwork, by any name or link.
import random
import system { FakeDisk }
import server/scenarios { main_host, read_file_bytes, run_command, write_file }

fn looks_like_artwork(path: Str) -> Text {
  "{path}: this looks like artwork, since it has a file of boxes"
}

test "no picture replaces an input" with scenarios {
  with_shop(() => {
    artwork = saved("labels/en.png")
    expect_refusal(
      "photo.png bottle.txt labels ./labels",
      "./labels: the pictures would replace the artwork",
    )
    expect saved("labels/en.png") == artwork

    write_file("out/en.png", png_of(24, 8, photographed))
    expect_refusal(
      "out/en.png bottle.txt labels out",
      "out/en.png: the picture would replace an input",
    )
    expect saved("out/en.png") == saved("photo.png")
  })
}

test "swapping LABELS and OUT after a good run leaves the artwork as it was" with scenarios {
  with_shop(() => {
    artwork = read_file_bytes("labels/en.png")
    expect run_command(command).exit_code == 0
    expect_refusal("photo.png bottle.txt out labels", looks_like_artwork("labels/en.png"))
    expect read_file_bytes("labels/en.png") == artwork
  })
}

test "artwork in OUT is refused before the photo is read" with scenarios {
  with_empty_disk(() => {
    for path in ["photo.png", "out/de.png", "out/en.png"] { write_file(path, not_a_png) }
    for path in ["labels/de.png", "labels/en.png"] { write_file(path, "artwork\n") }
    write_file("bottle.txt", cylinder)
    write_file("labels/en.TXT", "180 20 40 20 Brand\n")
    expect_refusal("photo.png bottle.txt out labels", looks_like_artwork("labels/en.png"))
  })
}

test "artwork in OUT is reported before a mistake in BOTTLE" with scenarios {
  expect_refusal_of(
    [
      ("photo.png", not_a_png),
      ("bottle.txt", "axis wide\n"),
      ("labels/en.png", not_a_png),
      ("out/en.png", "artwork\n"),
      ("out/en.txt", "180 20 40 20 Brand\n"),
    ],
    looks_like_artwork("out/en.png"),
  )
}

test "BOTTLE in OUT doesn't stop a run, and nor does a file that no picture would replace"
    with scenarios {
  with_empty_disk(() => {
    for path in ["photo.png", "labels/en.png", "out/en.png", "out/tub.png"] {
      write_file(path, not_a_png)
    }

    for path in ["out/en.txt", "out/tub.txt"] { write_file(path, cylinder) }
    write_file("labels/en.txt", "180 20 40 20 Brand\n")
    expect_refusal("photo.png out/en.txt labels out", "photo.png: it isn't a PNG file")
  })
}

// One of the files in OUT that end in .txt may be BOTTLE.
test "whatever is in OUT, a run that would replace artwork with boxes changes no file" (seed: Int)
    with scenarios {
  var rng = random.new(seed), in_out = List<(Text, Text)>()
  for stem in ["DE", "de", "de.png", "en", "tub"] {
    for ending in ["png", "PNG", in_any_case("txt", u8(rng.below(7))), "TXT", "text"] {
      if rng.below(3) == 0 { in_out.push((stem, ending)) }
    }
  }

  var boxes = in_out.filter(file => file.1.lower_ascii() == "txt"), measurements = "bottle.txt"
  if boxes.size > 0 and rng.below(2) == 0 {
    (stem, ending) = boxes.remove(rng.below(boxes.size))
    measurements = "out/{stem}.{ending}"
  }

  labels: List<(Text, Text)> = [("de", "PNG"), ("de.png", "png"), ("en", "png")]
  at_risk = labels.filter(label => in_out.has(label) and boxes.any(file => file.0 == label.0))
  with_shop(() => {
    for (stem, ending) in labels {
      write_file("labels/{stem}.{ending}", png_of(51, 4, (_, _) => red))
    }

    for (stem, ending) in in_out { write_file("out/{stem}.{ending}", "precious") }
    write_file(measurements, read_file_bytes("bottle.txt") else panic("the shop has one"))
    (before, arguments) = (all_files(), "photo.png {measurements} labels out")
    if at_risk.first() is some((stem, ending)) {
      expect_refusal(arguments, looks_like_artwork("out/{stem}.{ending}"))
      expect all_files() == before
    } else {
      expect run_command(arguments).exit_code == 0
      for (stem, ending) in labels { expect saved("out/{stem}.{ending}").row(3)[12] == red }
    }
  })
}

test "on a disk that ignores case, artwork in OUT is kept in any spelling" with scenarios {
  with_shop(() => {
    main_host().edit_disk(disk => { disk.ignores_case = true })
    write_file("out/{each("en.png", "EN.PNG")}", "artwork")
    write_file("out/{each("en.txt", "En.Txt")}", "0 0 1 1 Name")
    expect_refusal(command, looks_like_artwork("out/en.png"))
  })
}

test "no picture replaces a file that another label links to" with scenarios {
  (link, contents) = each(
    ("labels/zz.png", png_of(9, 9, (_, _) => red)),
    ("labels/zz.txt", copy "0 0 1 1 Name".bytes),
  )
  with_shop(() => {
    if link != "labels/zz.png" { write_file("labels/zz.png", png_of(9, 9, (_, _) => red)) }
    write_file("labels/old/en.png", contents)
    make_link(link, "old/en.png")

    ran = run_command("photo.png bottle.txt labels labels/old")
    expect ran.stderr == "labelwrap: labels/old/en.png: the picture would replace an input\n"
    expect ran.exit_code == 2 and read_file_bytes("labels/old/en.png") == contents
    expect saved("labels/old/zz.png").row(3)[12] == red
  })
}

test "no picture replaces artwork that's linked to from outside OUT" with scenarios {
  with_shop(() => {
    artwork = png_of(9, 9, (_, _) => red)
    write_file("out/en.png", artwork)
    make_link("labels/zz.png", "../out/en.png")
    ran = run_command(command)
    expect read_file_bytes("out/en.png") == artwork
    expect ran.stderr == "labelwrap: out/en.png: the picture would replace an input\n"
    expect ran.exit_code == 2 and saved("out/zz.png").row(3)[12] == red
  })
}

test "a picture that's just been saved isn't taken for another label's artwork" with scenarios {
  with_shop(() => {
    // With this many between them, the first is saved before the last is read.
    for number in 0..2 * most_under_way {
      write_file("labels/x{number}.png", png_of(9, 1, (_, _) => red))
    }

    make_link("labels/zz.png", "new/en.png")
    ran = run_command("photo.png bottle.txt labels labels/new")
    expect ran.stderr == "labelwrap: labels/zz.png: no such file or folder\n"
    expect ran.exit_code == 2 and read_file_bytes("labels/new/zz.png") is none
  })
}

test "whatever a label's file links to in OUT, it's read as it was and kept" with scenarios {
  // OUT may be beside LABELS, inside it or around it.
  (out, from_labels) = each(("out", "../out"), ("labels/out", "out"), (".", ".."))
  (link, contents) =
    each(("zz.png", png_of(9, 9, (_, _) => red)), ("zz.txt", copy "4 0 1 1 Name".bytes))
  (target, is_there) = (each("en.png", "zz.png", "spare.png"), each(true, false))
  is_direct = each(true, false)
  with_shop(() => {
    if link != "zz.png" { write_file("labels/zz.png", png_of(9, 9, (_, _) => red)) }
    write_file("{out}/{if is_there { target } else { "other.png" }}", contents)
    if is_direct {
      make_link("labels/{link}", "{from_labels}/{target}")
    } else {
      make_link("labels/{link}", "../relay")
      make_link("relay", "{out}/{target}")
    }

    ran = run_command("photo.png bottle.txt labels {out}")
    if is_there { expect read_file_bytes("{out}/{target}") == contents }

    // A label is made unless its picture would replace that file, or it needs one that's missing.
    // Nothing is read by a link that leaves LABELS and comes back.
    has_en = not (is_there and target == "en.png")
    has_zz = is_there and target != "zz.png" and (is_direct or out != "labels/out")
    expect (ran.stdout.contains("en.png: "), ran.stdout.contains("zz.png: ")) == (has_en, has_zz)
    expect ran.exit_code == if has_en and has_zz { 0 } else { 2 }
    if has_zz { expect saved("{out}/zz.png").row(3)[12] == red }
  })
}

test "a link that leads nowhere, in a circle or elsewhere only stops its own label" with scenarios {
  link = each("zz.png", "zz.txt")
  with_shop(() => {
    write_file("elsewhere/zz.png", png_of(9, 9, (_, _) => red))
    write_file("elsewhere/zz.txt", "4 0 1 1 Name")
    if link != "zz.png" { write_file("labels/zz.png", png_of(9, 9, (_, _) => red)) }
    make_link("labels/{link}", each("gone", "{link}", "../elsewhere/{link}"))
    ran = run_command(command)
    expect ran.exit_code == 2 and ran.stdout == en_is_readable
    expect ran.stderr.contains("labelwrap: labels/{link}: ")
  })
}

test "a file that the disk can't look up isn't taken for no file"
    with Fs, Disk, FileInfo, FileControl = FakeDisk.new() {
  io.make_folders("labels")
  io.save("labels/en.png", "")
  job = Job {
    photo: "photo.png",
    bottle: "bottle.txt",
    labels: "labels",
    out: "out",
    limit: 50,
    bleed: 0,
  }

  listing = list_labels(job)
  FileInfo.stat.answer_next(:failed(:other))
  expect find_inputs(job, listing) fails io.Error { reason: :other, .. }
}
