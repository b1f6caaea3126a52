import ./samples { drawn, hours }

test "the cycle repeats in both directions" {
  pattern = drawn("EL----N")
  expect [-7, -1, 0, 8].map(day => pattern.duty(day)) == [:early, :night, :early, :late]
  expect pattern.shift(-1) == Span { start: -120, end: 360 }
  expect pattern.shift(2) is none
}

test "a night that begins at midnight follows the day that it's drawn on" {
  var pattern = drawn("N------")
  pattern.kinds.night = hours(0, 8)
  expect pattern.shift(0) == Span { start: 24 * 60, end: 32 * 60 }
}

test "offsets go round a cycle that's shortened" {
  var pattern = drawn("EEEEE-- LLLLL-- NNNNN--", offsets: [0, 7, 16])
  pattern.remove_week()
  expect pattern == drawn("EEEEE-- LLLLL--", offsets: [0, 7, 2])
}

test "a new crew keeps the stagger" {
  var pattern = drawn("EELLNN-", offsets: [1, 4])
  pattern.add_crew()
  expect pattern.offsets == [1, 4, 0]
}

test "weeks and crews stop at their limits" {
  var pattern = drawn("EELLNN-")
  for _ in 0..20 {
    pattern.add_week()
    pattern.add_crew()
  }

  expect (pattern.weeks(), pattern.offsets.size) == (16, 8)
  for _ in 0..20 {
    pattern.remove_week()
    pattern.remove_crew()
  }

  expect pattern == drawn("EELLNN-")
}
