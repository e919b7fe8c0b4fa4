// The boxes that mark a label's wording. Each is a line of `LEFT TOP WIDTH HEIGHT NAME`, in the
// artwork's pixels.
import ./lines { Line, Mistake }
import ./picture { Edge, Side }

pub data Mark { name: Text, left: Edge, top: Edge, width: Side, height: Side }

pub fn parse(text: Str, artwork_width: Side, artwork_height: Side) -> List<Mark> fails Mistake {
  lines.entries(text).map(line => {
    mark = parse_mark(line) else fail line.mistake("expected `LEFT TOP WIDTH HEIGHT NAME`")
    if mark.left + mark.width > artwork_width or mark.top + mark.height > artwork_height {
      fail line.mistake(
        "the box goes outside the artwork, which is {artwork_width} by {artwork_height} pixels"
      )
    }

    mark
  })
}

fn parse_mark(line: Line) -> Mark? {
  [left, top, width, height, _, ..] = line.words else return none
  Mark {
    name: line.words[4..].join(" "),
    left: try Edge.of(try left.to_int()),
    top: try Edge.of(try top.to_int()),
    width: try Side.of(try width.to_int()),
    height: try Side.of(try height.to_int()),
  }
}

test "a name may have spaces, and a box may reach the artwork's edges" {
  expect parse("# brand\n1 2 9 3 Crème de jour", 10, 5)
    == [Mark { name: "Crème de jour", left: 1, top: 2, width: 9, height: 3 }]
}

test "a box that's incomplete, empty or outside the artwork is refused" {
  line = each("1 2 3 3", "1 2 3 a b", "-1 2 3 3 a", "1 2 0 3 a", "1 2 10 3 a", "1 2 3 4 a")
  expect parse("0 0 1 1 fine\n{line}", 10, 5) fails Mistake { line_number: some(2), .. }
}

table LineEnd | text: Str {
  lf          | "\n"
  cr_lf       | "\r\n"
  cr          | "\r"
}

type Entry = box(left: u8, top: u8) | comment | blank

test "every box that's written is read, and a mistake has its line, however the lines end" (
  written: List<(Entry, LineEnd)>,
) {
  var text = "", marks = List<Mark>()
  for (entry, end) in written {
    match entry {
      :box(left, top) => {
        text.add("{left} {top} 3 2 Box {marks.size}")
        marks.push(Mark { name: "Box {marks.size}", left, top, width: 3, height: 2 })
      }
      :comment => text.add("# 0 0 1 1 Old")
      :blank => text.add(" ")
    }

    text.add(end.text)
  }

  expect parse(text, 300, 300) == marks
  _ = parse("{text}wrong", 300, 300) catch mistake {
    expect mistake.line_number == written.size + 1
    return
  }

  panic("the last line was passed over")
}
