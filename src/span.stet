// Some neighboring columns of a row. They start at `from`, and stop just before `to`.
pub data Span { from: Size, to: Size } where from <= to

pub fn Span.width(self) -> Size { @to - @from }
pub fn Span.has(self, x: Int) -> Bool { @from <= x < @to }

// Returns the shortest span that covers both.
pub fn Span.joined(self, other: Span) -> Span {
  Span { from: min(@from, other.from), to: max(@to, other.to) }
}

pub fn Span.covers(self, other: Span) -> Bool { @from <= other.from and other.to <= @to }
