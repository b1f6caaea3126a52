import ./shifts { Hours, eight_hour_shifts }

fn is_late_a_night(start: Int, end: Int) -> Bool {
  is_counted_as_night(ShiftKinds { ..eight_hour_shifts(), late: Hours { start, end } }, :late)
}

test "a long shift's morning and evening are added together" {
  expect is_late_a_night(4 * 60, 0)
  expect not is_late_a_night(4 * 60, 24 * 60 - 1)
  expect is_late_a_night(5 * 60, 60)
}

test "a block that's drawn as Night counts, even with no hours at night" {
  kinds = ShiftKinds { ..eight_hour_shifts(), night: Hours { start: 8 * 60, end: 16 * 60 } }
  expect night_duties(kinds) == [:night]
}
