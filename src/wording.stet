// The boxes that mark a label's wording. Each is a line of `LEFT TOP WIDTH HEIGHT NAME`, in the
// artwork's pixels from the corner of its whole file.
import ./artwork { Bleed }
import ./lines { Line, Mistake }
import ./picture { Edge, Side }

pub data Mark { name: Text, left: Edge, top: Edge, width: Side, height: Side }

// The marks that it returns are measured from the label's own corner, inside the bleed.
pub fn parse(text: Str, file_width: Side, file_height: Side, bleed: Bleed = 0) -> List<Mark>
    fails Mistake {
  lines.entries(text).map(line => {
    mark = parse_mark(line) else fail line.mistake("expected `LEFT TOP WIDTH HEIGHT NAME`")
    if mark.left + mark.width > file_width or mark.top + mark.height > file_height {
      fail line.mistake(
        "the box goes outside the artwork, which is {file_width} by {file_height} pixels"
      )
    }

    on_label(mark, file_width, file_height, bleed)
      else fail line.mistake("\"{mark.name}\" reaches into the bleed, which is cut off")
  })
}

// Measures a box from the label's corner, or returns none if any of it is in the bleed.
fn on_label(box: Mark, file_width: Side, file_height: Side, bleed: Bleed) -> Mark? {
  // A box is kept exactly if it's at least as far from every side as the bleed reaches.
  claim (result is not none)
    == [
      box.left,
      box.top,
      file_width - box.left - box.width,
      file_height - box.top - box.height,
    ].all(margin => margin >= bleed)

  // It still marks the same pixels of the file, and all of them are on the label.
  claim if result is some(mark) {
    (mark.left + bleed, mark.top + bleed) == (box.left, box.top)
      and (mark.name, mark.width, mark.height) == (box.name, box.width, box.height)
      and mark.left + mark.width <= file_width - 2 * bleed
      and mark.top + mark.height <= file_height - 2 * bleed
  }

  if box.left + box.width > file_width - bleed or box.top + box.height > file_height - bleed {
    return none
  }

  Mark { ..box, left: try Edge.of(box.left - bleed), top: try Edge.of(box.top - bleed) }
}

fn parse_mark(line: Line) -> Mark? {
  [left, top, width, height, _, ..] = line.words else return none
  Mark {
    name: line.words[4..].join(" "),
    left: try Edge.of(try left.to_int()),
    top: try Edge.of(try top.to_int()),
    width: try Side.of(try width.to_int()),
    height: try Side.of(try height.to_int()),
  }
}

test "a name may have spaces, and a box may reach the artwork's edges" {
  expect parse("# brand\n1 2 9 3 Crème de jour", 10, 5)
    == [Mark { name: "Crème de jour", left: 1, top: 2, width: 9, height: 3 }]
}

test "a box that's incomplete, empty or outside the artwork is refused" {
  line = each("1 2 3 3", "1 2 3 a b", "-1 2 3 3 a", "1 2 0 3 a", "1 2 10 3 a", "1 2 3 4 a")
  expect parse("0 0 1 1 fine\n{line}", 10, 5) fails Mistake { line_number: some(2), .. }
}

test "a box is measured from the file's corner, and may reach the bleed on every side" {
  expect parse("3 3 14 4 All\n5 4 2 1 Some", 20, 10, bleed: 3) == [
    Mark { name: "All", left: 0, top: 0, width: 14, height: 4 },
    Mark { name: "Some", left: 2, top: 1, width: 2, height: 1 },
  ]
}

test "a box that's partly or wholly in the bleed is refused" {
  box = each("2 3 5 2", "3 2 5 2", "13 3 5 2", "3 6 5 2", "0 0 2 2", "18 8 2 2", "0 0 20 10")
  expect parse("3 3 1 1 fine\n{box} Day cream", 20, 10, bleed: 3) fails Mistake {
    line_number: some(2),
    message: "\"Day cream\" reaches into the bleed, which is cut off",
  }
}

test "a box that's outside the file is told the whole file's size" {
  expect parse("3 3 18 1 Name", 20, 10, bleed: 3) fails Mistake {
    message: "the box goes outside the artwork, which is 20 by 10 pixels",
    ..,
  }
}

table LineEnd | text: Str {
  lf          | "\n"
  cr_lf       | "\r\n"
  cr          | "\r"
}

type Entry = box(left: u8, top: u8) | comment | blank

test "every box that's written is read, and a mistake has its line, however the lines end" (
  written: List<(Entry, LineEnd)>,
) {
  var text = "", marks = List<Mark>()
  for (entry, end) in written {
    match entry {
      :box(left, top) => {
        text.add("{left} {top} 3 2 Box {marks.size}")
        marks.push(Mark { name: "Box {marks.size}", left, top, width: 3, height: 2 })
      }
      :comment => text.add("# 0 0 1 1 Old")
      :blank => text.add(" ")
    }

    text.add(end.text)
  }

  expect parse(text, 300, 300) == marks
  _ = parse("{text}wrong", 300, 300) catch mistake {
    expect mistake.line_number == written.size + 1
    return
  }

  panic("the last line was passed over")
}
