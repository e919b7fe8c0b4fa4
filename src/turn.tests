fn marks_at(spans: [(Int, Int)]) -> List<Mark> {
  spans.map(((left, width)) => Mark { name: "words", left, top: 0, width, height: 1 })
}

// In columns, for artwork that's 100 wide.
fn middle_of(spans: [(Int, Int)], girth: Girth) -> F64 {
  F64(Turn(marks_at(spans), 100, girth).middle) / 2.0
}

test "the middle of the wording faces the camera" {
  expect middle_of([], 300) == 50.0
  expect middle_of([], 80) == 40.0
  expect middle_of([(10, 5)], 300) == 12.5
  expect middle_of([(60, 30), (20, 10), (65, 5)], 300) == 55.0
  expect middle_of([(0, 10), (80, 20)], 300) == 50.0
  expect middle_of([(0, 10), (80, 20)], 104) == 97.0
  expect middle_of([(0, 30), (90, 10)], 100) == 10.0
}

test "wording under the seam is refused" {
  expect middle_of([(70, 10)], 80) == 75.0
  expect middle_of([(70, 11)], 80) fails Mistake { .. }
}

type Column = Int where 0 <= it < 24

// This measures both ends of each of the wording's columns, the short way around.
fn farthest_wording(marks: [Mark], middle: Int, girth: Int) -> Int {
  var farthest = 0
  for mark in marks {
    for point in 2 * mark.left..=2 * (mark.left + mark.width) {
      right = (point - middle).floor_mod(2 * girth)
      farthest = max(farthest, min(right, 2 * girth - right))
    }
  }

  farthest
}

test "no other turn brings all of the wording nearer to the middle" (
  ends: List<(Column, Column)>,
  gap: Column,
) {
  marks = marks_at(ends.map(((a, b)) => (min(a, b), (a - b).abs() + 1)))
  girth = 24 + gap
  chosen = farthest_wording(marks, Turn(marks, 24, girth).middle, girth)
  for other in 0..2 * girth { expect chosen <= farthest_wording(marks, other, girth) }
}
