import ./samples { drawn, hours }

test "Friday's night takes the weekend, but Friday's late and Monday's early don't" {
  expect not is_free(drawn("----N--"), 5)
  expect is_free(drawn("E--NL--"), 5)
}

test "Sunday's night takes the weekend, unless it begins on Monday" {
  var pattern = drawn("------N")
  expect not is_free(pattern, 5)
  pattern.times.night = hours(0, 8)
  expect is_free(pattern, 5)
}

test "Friday's late may end at midnight, and not a minute after" {
  var pattern = drawn("----L--")
  pattern.times.late = hours(16, 0)
  expect is_free(pattern, 5)
  pattern.times.late.end = 1
  expect not is_free(pattern, 5)
}

test "Friday's night counts when it's on the other side of the join" {
  expect not is_free(drawn("------N"), 0)
}
