import ./samples { drawn, hours }

fn hours_short(pattern: Pattern, after: After, least_hours: Int) -> List<(Int, Int, Int)> {
  short_rests(pattern, after, least_hours * 60)
    .map(rest => (rest.day, rest.next_day, rest.span.minutes() / 60))
}

test "the rest after the last shift runs to the first shift of the next cycle" {
  expect hours_short(drawn("E-----L"), :any_shift, 11) == [(6, 7, 8)]
  expect hours_short(drawn("-E---NN"), :last_night, 48) == [(6, 8, 24)]
}

test "a rest of exactly the limit is enough" {
  expect hours_short(drawn("LE-----"), :any_shift, 8) == []
}

test "a night on the last day isn't the last night if the cycle begins with another" {
  expect hours_short(drawn("N-----N"), :last_night, 48) == []
}

test "a lone shift is followed by itself, and an empty cycle has no rests" {
  expect hours_short(drawn("--E----"), :any_shift, 200) == [(2, 9, 160)]
  expect hours_short(drawn("-------"), :any_shift, 200) == []
}

test "shifts that overlap have less than no rest" {
  var pattern = drawn("NE-----")
  pattern.kinds.night = hours(22, 7)
  expect hours_short(pattern, :any_shift, 0) == [(0, 1, -1)]
}
