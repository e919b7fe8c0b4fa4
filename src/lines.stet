// What the two kinds of text file share: one entry on each line, with blank lines and comments.

// Something wrong in a file that a person wrote.
pub data Mistake { line_number: Int? = none, message: Text }

pub Mistake is Shown {
  fn text(self) -> Text {
    if @line_number is some(number) { "line {number}: {@message}" } else { @message }
  }
}

pub data Line { number: Int, words: List<Str> }

pub fn Line.mistake(self, message: Str) -> Mistake { Mistake { line_number: @number, message } }

// Leaves out blank lines, and those that begin with #. A line ends with LF, CR LF or CR.
pub fn entries(text: Str) -> List<Line> {
  var found = List<Line>()
  for index, line in text.lines().flat_map(line => line.split('\r').list()) {
    if line.is_blank() or line.trim().starts_with("#") { continue }
    found.push(Line { number: index + 1, words: line.words().list() })
  }

  found
}

test "a file from Windows is read, with its line numbers" {
  expect entries("\u{feff}a  b\r\n\r\n  # note\r\n\tc #1")
    == [Line { number: 1, words: ["a", "b"] }, Line { number: 4, words: ["c", "#1"] }]
}
