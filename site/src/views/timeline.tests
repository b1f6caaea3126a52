import ../rules/rest { short_rests }
import ../rules/samples { drawn, hours }

test "a span across the join ends the last row and begins the first" {
  span = Span { start: minutes_per_week * 7 / 4, end: minutes_per_week * 5 / 2 }
  expect pieces(span, 1, 2) == [Piece { left: 75.0, width: 25.0, is_first: true, is_last: false }]
  expect pieces(span, 0, 2) == [Piece { left: 0.0, width: 50.0, is_first: false, is_last: true }]
}

test "a span that ends with the week leaves nothing in the next" {
  expect pieces(Span { start: 600, end: minutes_per_week }, 1, 2) == []
}

test "the rest after a lone night can be drawn in the cycle's third lap" {
  var pattern = drawn("------N")
  pattern.kinds.night = hours(8, 16)
  rest = short_rests(pattern, :any_shift, 999 * 60)[0]
  expect pieces(rest.span, 0, 1).map(piece => piece.width) == [percent(152 * 60), percent(8 * 60)]
}

test "a night can lie over the second day after its own" {
  var pattern = drawn("N------")
  pattern.kinds.night = hours(11, 10)
  expect overhangs(pattern, 0).map(part => part.end / minutes_per_day) == [longest_overhang]
}
