// Lays spans of the cycle out on rows of one week each, to scale.
import ../rules/pattern { Pattern }
import ../rules/shifts { Span, minutes_per_day }

const minutes_per_week = 7 * minutes_per_day

// A night that's drawn on Friday may begin as late as Saturday morning, and last into Sunday. So a
// block can lie over this many days after its own.
pub const longest_overhang = 2

// A span begins in the cycle's first lap, or just after it. The longest is the rest after a lone
// shift, which lasts almost a whole lap more, and so can end in the third.
const laps = [0, 1, 2]

// `left` and `width` are percentages of the row.
pub data Piece { left: F64, width: F64, is_first: Bool, is_last: Bool }

// Whether the end of the row has cut this too small for a label.
pub fn Piece.is_offcut(self) -> Bool { @width < 2.0 and not (@is_first and @is_last) }

// The parts of a span that fall in one week. What runs past the last week comes back in the first.
pub fn pieces(span: Span, week: Int, weeks: Int) -> List<Piece> {
  laps.filter_map(lap => piece_of(span, week + lap * weeks))
}

pub fn piece_of(span: Span, week: Int) -> Piece? {
  moved = span.days_later(-7 * week)
  if moved.start >= minutes_per_week or (moved.start < 0 and moved.end <= 0) { return none }
  (start, end) = (max(moved.start, 0), min(moved.end, minutes_per_week))
  Piece {
    left: percent(start),
    width: percent(end - start),
    is_first: start == moved.start,
    is_last: end == moved.end,
  }
}

// The parts of a day's block that lie past its midnight, and that no other block covers. Blocks are
// drawn in the order of their days, so the later one is on top, and the last day's across the join.
pub fn overhangs(pattern: Pattern, day: Int) -> List<Span> {
  shift = pattern.shift(day) else return []
  var parts = without(shift, Span { start: 0, end: minutes_per_day }.days_later(day))

  // Only a block that's this near can overlap it. One from before can be on top across the join.
  for other in day - longest_overhang..=day + longest_overhang {
    if other.floor_mod(pattern.days.size) > day and pattern.shift(other) is some(cover) {
      parts = parts.flat_map(part => without(part, cover))
    }
  }

  parts
}

fn without(span: Span, cut: Span) -> List<Span> {
  before = Span { start: span.start, end: min(span.end, cut.start) }
  after = Span { start: max(span.start, cut.end), end: span.end }
  [before, after].filter(part => part.minutes() > 0)
}

pub fn percent(minutes: Int) -> F64 { F64(minutes) * 100.0 / F64(minutes_per_week) }
