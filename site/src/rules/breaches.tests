import ./samples { drawn, spelled }
import ./shifts { Hours }
import ./weekends { saturday_and_sunday }
import ./year { Clocks, Year }

fn in_2027(pattern: Pattern, clocks: Clocks = :unchanging) -> Schedule {
  Schedule(pattern, Year(2027, clocks), saturday_and_sunday)
}

test "nights at both ends of the cycle are one run" {
  schedule = in_2027(drawn("NN--NNN"))
  expect breaches(schedule, :night_run, 4) == [:long_run(Run { first: 4, length: 5 })]
  expect breaches(schedule, :night_run, 5) == []
}

test "the spring clock change shortens the rest of just the crew that it falls on" {
  pattern = drawn("-----LE", offsets: [2, 0])
  expect breaches(in_2027(pattern), :rest, 8 * 60) == []
  expect breaches(in_2027(pattern, clocks: :central_europe), :rest, 8 * 60)
    == [:clock_change(1, 420)]
}

// The rests on both sides of the early shift lose half of the hour that's skipped, less a minute.
test "a crew is named once, even if the clock change cuts two of its rests to the same length" {
  var pattern = drawn("L----LE")
  pattern.kinds.early = Hours { start: 149, end: 151 }
  pattern.kinds.late = Hours { start: 91, end: 209 }
  expect breaches(in_2027(pattern, clocks: :central_europe), :rest, 23 * 60)
    == [:clock_change(0, 23 * 60 - 29)]
}

test "an offset of a day costs one crew all its weekends" {
  schedule = in_2027(drawn("NNNN---", offsets: [0, 1]))
  expect breaches(schedule, :free_weekends, 52) == [:few_weekends(1, 0)]
  expect breaches(schedule, :weekend_run, 999) == [:weekend_run(1, none)]
}

test "the limit on weekends in a row agrees with a walk through the year" (
  days: [Duty; 21],
  offset: u8,
) {
  letters = spelled(days) + "---------" + "EEEEE"
  schedule = in_2027(drawn(letters, offsets: [offset % 35]))
  var length = 0, most = 0
  for day in schedule.rosters[0].saturdays() {
    length = if day.begins_free_weekend { 0 } else { length + 1 }
    most = max(most, length)
  }

  expect breaches(schedule, :weekend_run, most) == []
  if most > 0 {
    expect breaches(schedule, :weekend_run, most - 1) == [:weekend_run(0, most)]
  }
}
