fn file_with(body: [u8]) -> List<u8> {
  var file = copy signature[..]
  add(edit file, "tEXt", body)
  add(edit file, "IEND", [])
  file
}

// Every field of a chunk then crosses from one piece to the next.
fn in_pieces(file: [u8]) -> Pieces {
  Pieces(List.filled_by(file.size / 3 + 1, i => copy file.chunk_up_to(i, 3)))
}

test "a file ends as every PNG does" {
  expect file_with([]).ends_with([0, 0, 0, 0, 'I', 'E', 'N', 'D', 0xae, 0x42, 0x60, 0x82])
}

test "a chunk reads back" (body: List<u8>) {
  file = file_with(body)
  [place] = split(in_pieces(file)) else panic("there's one chunk")
  expect place.kind == "tEXt" and file[place.from..place.to] == body
}

test "a file that's cut short or changed anywhere is refused" {
  file = file_with("abc")
  for at in 0..file.size {
    if at < signature.size {
      expect split(in_pieces(file[..at])) fails :not_png
    } else {
      expect split(in_pieces(file[..at])) fails :truncated
    }

    var changed = copy file
    changed[at] ^= 1
    expect split(in_pieces(changed)) fails _
  }
}
