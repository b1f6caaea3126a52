import ./samples { Sketch, drawn, hours }

test "the heaviest days may cross the join, and the earliest wins a tie" {
  expect heaviest(drawn("EEE---- ---EEEE")) == Load { first: 10, minutes: 56 * 60 }
  expect heaviest(drawn("------- EE-----")) == Load { first: 2, minutes: 16 * 60 }
  expect heaviest(drawn("-------")) == Load { first: 0, minutes: 0 }
}

test "a night counts whole on the day that it's drawn on, even if it's worked on the eighth" {
  var pattern = drawn("E-----N -------")
  pattern.kinds.night = hours(0, 9)
  expect heaviest(pattern) == Load { first: 0, minutes: 17 * 60 }
}

test "they're the first that are heaviest in the cycle written out twice" (sketch: Sketch) {
  pattern = sketch.pattern()
  lengths = (pattern.days + pattern.days).map(duty => pattern.kinds.hours(duty)?.minutes() else 0)
  sums = List.filled_by(pattern.days.size, first => lengths[first..first + 7].sum())
  found = heaviest(pattern)
  expect sums.max() == found.minutes and sums.find(found.minutes) == found.first
}
