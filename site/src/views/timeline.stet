// Lays spans of the cycle out on rows of one week each, to scale.
import ../rules/pattern { Pattern }
import ../rules/shifts { Span, minutes_per_day }

const minutes_per_week = 7 * minutes_per_day

// `left` and `width` are percentages of the row.
pub data Piece { left: F64, width: F64, is_first: Bool, is_last: Bool }

// Whether the end of the row has cut this too small for a label.
pub fn Piece.is_offcut(self) -> Bool { @width < 2.0 and not (@is_first and @is_last) }

// The parts of a span that fall in one week. What runs past the last week comes back in the first.
pub fn pieces(span: Span, week: Int, weeks: Int) -> List<Piece> {
  [0, 1, 2].filter_map(lap => piece_of(span, week + lap * weeks))
}

pub fn piece_of(span: Span, week: Int) -> Piece? {
  moved = span.days_later(-7 * week)
  if moved.start >= minutes_per_week or (moved.start < 0 and moved.end <= 0) { return none }
  (start, end) = (max(moved.start, 0), min(moved.end, minutes_per_week))
  Piece {
    left: percent(start),
    width: percent(end - start),
    is_first: start == moved.start,
    is_last: end == moved.end,
  }
}

// The parts of a day's block that lie past its midnight, and that no other block covers. Blocks are
// drawn in the order of their days, so the later one is on top, and the last day's across the join.
pub fn overhangs(pattern: Pattern, day: Int) -> List<Span> {
  shift = pattern.shift(day) else return []
  var parts = without(shift, Span { start: 0, end: minutes_per_day }.days_later(day))
  for other in day - 2..=day + 2 {
    if other.floor_mod(pattern.days.size) > day and pattern.shift(other) is some(cover) {
      parts = parts.flat_map(part => without(part, cover))
    }
  }

  parts
}

fn without(span: Span, cut: Span) -> List<Span> {
  before = Span { start: span.start, end: min(span.end, cut.start) }
  after = Span { start: max(span.start, cut.end), end: span.end }
  [before, after].filter(part => part.minutes() > 0)
}

pub fn percent(minutes: Int) -> F64 { F64(minutes) * 100.0 / F64(minutes_per_week) }

test "a span across the join ends the last row and begins the first" {
  span = Span { start: minutes_per_week * 7 / 4, end: minutes_per_week * 5 / 2 }
  expect pieces(span, 1, 2) == [Piece { left: 75.0, width: 25.0, is_first: true, is_last: false }]
  expect pieces(span, 0, 2) == [Piece { left: 0.0, width: 50.0, is_first: false, is_last: true }]
}

test "a span that ends with the week leaves nothing in the next" {
  expect pieces(Span { start: 600, end: minutes_per_week }, 1, 2) == []
}
