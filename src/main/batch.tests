// Each label gets its own picture, whatever happens to the others or to the disk.
import server/scenarios {
  CommandResult, check_all_or_nothing, check_concurrent, read_file_bytes, run_command, write_file,
}

test "other labels, good or bad, don't change a label's picture" with scenarios {
  with_shop(() => {
    expect run_command("photo.png bottle.txt labels alone").exit_code == 0
    write_file("labels/._en.png", "a Mac's notes")
    write_file("labels/ar.png", "not a picture")
    write_file("labels/de.PNG", png_of(9, 9, (_, _) => red))
    write_file("labels/fr.png", png_of(9, 9, (_, _) => red))
    write_file("labels/fr.txt", "\n0 0 10 1 Crème")
    expect run_command(command) == CommandResult {
      exit_code: 2,
      stdout: "de.PNG: no wording is marked, so none was checked\n{en_is_readable}",
      stderr: "labelwrap: labels/ar.png: it isn't a PNG file\n"
        + "labelwrap: labels/fr.txt: line 2: the box goes outside the artwork, which is 9 by 9 pixels\n",
    }

    expect saved("out/en.png") == saved("alone/en.png")
    expect saved("out/de.PNG").row(3)[12] == red
    expect read_file_bytes("out/ar.png") is none and read_file_bytes("out/fr.png") is none
  })
}

test "each of many labels gets its own picture and its own line, in order" with scenarios {
  with_shop(() => {
    var stdout = ""
    for number in 10..50 {
      write_file("many/{number}.png", png_of(9, 1, (_, _) => [u8(number), 0, 0, 255]))
      stdout.add("{number}.png: no wording is marked, so none was checked\n")
    }

    expect run_command("photo.png bottle.txt many out") == CommandResult { stdout }
    for number in 10..50 {
      expect saved("out/{number}.png").row(3)[12] == [u8(number), 0, 0, 255]
    }
  })
}

test "a second run replaces a picture, unless its label is now refused" with scenarios {
  with_pale_cylinder(() => {
    for stem in ["a", "b"] {
      write_file("labels/{stem}.png", png_of(400, 100, (_, _) => red))
    }

    expect run_command(command).exit_code == 0
    first = read_file_bytes("out/a.png") else panic("not saved")

    for stem in ["a", "b"] {
      write_file("labels/{stem}.png", png_of(400, 100, (_, _) => blue))
    }

    write_file("labels/a.txt", "junk\n")
    expect run_command(command) == CommandResult {
      exit_code: 2,
      stdout: "b.png: no wording is marked, so none was checked\n",
      stderr: "labelwrap: labels/a.txt: line 1: expected `LEFT TOP WIDTH HEIGHT NAME`\n",
    }

    expect read_file_bytes("out/a.png") == first and saved("out/b.png").row(100)[120] == blue
  })
}

test "a picture that can't be saved is reported, and the others are still made" with scenarios {
  with_shop(() => {
    write_file("labels/de.png", png_of(9, 9, (_, _) => red))
    write_file("out/de.png/in the way", "")
    ran = run_command(command)
    expect ran.exit_code == 2 and ran.stdout == en_is_readable
    expect ran.stderr.starts_with("labelwrap: out/de.png: ") and saved("out/en.png").width == 24
  })
}

test "whatever fails, a picture is saved whole or not at all" with scenarios {
  with_shop(() => check_all_or_nothing(command))
}

test "two runs may share an output folder" with scenarios {
  with_shop(() => check_concurrent(command, command))
}
