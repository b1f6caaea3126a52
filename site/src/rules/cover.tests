import ./samples { Sketch, date, drawn, hours, spelled, three_shifts }
import ./shifts { Duty, Hours }
import ./templates { Template }

test "every template but the blank one is staffed round the clock" {
  for template in Template.all {
    expect gaps(template.pattern(date("2027-01-04"))).is_empty() == (template != :blank)
  }
}

test "the last night covers the first morning" {
  expect gaps(drawn("E-----N")) == [Span { start: 14 * 60, end: 166 * 60 }]
}

fn expect_plain_gaps(pattern: Pattern) {
  var is_empty = List.filled(pattern.days.size * minutes_per_day, true)
  for day, duty in pattern.days {
    span = pattern.kinds.span(duty) else continue
    if pattern.kinds.added.any(shift => shift.duty == duty and not shift.staffs_works) { continue }
    for later in pattern.offsets {
      for minute in span.start..span.end {
        is_empty[((day + later) * minutes_per_day + minute) % is_empty.size] = false
      }
    }
  }

  var is_gap = List.filled(is_empty.size, false)
  for gap in gaps(pattern) { is_gap[gap.start..gap.end].fill(true) }
  expect is_gap == is_empty
  expect unstaffed_minutes(pattern) == is_empty.count(is_unstaffed => is_unstaffed)
}

test "the gaps are the minutes that no shift covers" (
  days: [Duty; 7],
  offset: Offset,
  late: Hours,
  night: Hours,
) {
  var pattern = drawn(spelled(days), offsets: [0, offset % 7])
  pattern.kinds.late = late
  pattern.kinds.night = if night.suits_a_night() { night } else { hours(0, 8) }
  expect_plain_gaps(pattern)
}

test "the gaps are right for any number of weeks and crews" (sketch: Sketch) {
  set_time_limit(120s)
  expect_plain_gaps(sketch.pattern())
}

test "staggering finds the step that staffs the works, in whole weeks if it can" {
  expect best_stagger(drawn("EELLNNN --EELLL NN--EEE LLNN---", offsets: [3, 0, 0, 0]))
    == [3, 10, 17, 24]
  expect best_stagger(drawn("EELLNN--".repeat(7), offsets: [0, 0, 0, 0])) == [0, 14, 28, 42]
  expect best_stagger(drawn("ELN----", offsets: [0, 0, 0, 0, 0, 0, 0])) == [0, 1, 2, 3, 4, 5, 6]
}

test "training is left out of the stagger, and a long day isn't" {
  expect best_stagger(drawn("D--T---", offsets: [0, 0], added: three_shifts)) == [0, 3]
  expect best_stagger(drawn("D--D---", offsets: [0, 0], added: three_shifts)) == [0, 2]
}
