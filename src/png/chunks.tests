fn file_with(body: [u8]) -> List<u8> {
  var file = copy signature[..]
  add(edit file, "tEXt", body)
  add(edit file, "IEND", [])
  file
}

test "a file ends as every PNG does" {
  expect file_with([]).ends_with([0, 0, 0, 0, 'I', 'E', 'N', 'D', 0xae, 0x42, 0x60, 0x82])
}

test "a chunk reads back" (body: List<u8>) {
  file = file_with(body)
  expect split(file) == [Chunk { kind: "tEXt", body }]
}

test "a file that's cut short or changed anywhere is refused" {
  file = file_with("abc")
  for at in 0..file.size {
    if at < signature.size {
      expect split(file[..at]) fails :not_png
    } else {
      expect split(file[..at]) fails :truncated
    }

    var changed = copy file
    changed[at] ^= 1
    expect split(changed) fails _
  }
}
