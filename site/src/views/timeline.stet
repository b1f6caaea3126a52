// Lays spans of the cycle out on rows of one week each, to scale.
import ../rules/shifts { Span, minutes_per_day }

const minutes_per_week = 7 * minutes_per_day

// `left` and `width` are percentages of the row.
pub data Piece { left: F64, width: F64, is_first: Bool, is_last: Bool }

// Whether the end of the row has cut this too small for a label.
pub fn Piece.is_offcut(self) -> Bool { @width < 2.0 and not (@is_first and @is_last) }

// The parts of a span that fall in one week. What runs past the last week comes back in the first.
pub fn pieces(span: Span, week: Int, weeks: Int) -> List<Piece> {
  var found = List<Piece>()
  for lap in 0..=2 {
    moved = span.days_later(-7 * (week + lap * weeks))
    if moved.start >= minutes_per_week or (moved.start < 0 and moved.end <= 0) { continue }
    (start, end) = (max(moved.start, 0), min(moved.end, minutes_per_week))
    found.push(Piece {
      left: percent(start),
      width: percent(end - start),
      is_first: start == moved.start,
      is_last: end == moved.end,
    })
  }

  found
}

pub fn percent(minutes: Int) -> F64 { F64(minutes) * 100.0 / F64(minutes_per_week) }

test "a span across the join ends the last row and begins the first" {
  span = Span { start: minutes_per_week * 7 / 4, end: minutes_per_week * 5 / 2 }
  expect pieces(span, 1, 2) == [Piece { left: 75.0, width: 25.0, is_first: true, is_last: false }]
  expect pieces(span, 0, 2) == [Piece { left: 0.0, width: 50.0, is_first: false, is_last: true }]
}

test "a span that ends with the week leaves nothing in the next" {
  expect pieces(Span { start: 600, end: minutes_per_week }, 1, 2) == []
}
