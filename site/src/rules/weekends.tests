import ./samples { between, drawn, hours, long_night }
import ./shifts { Hours }

test "Friday's night takes the weekend, but Friday's late and Monday's early don't" {
  expect not is_free(drawn("----N--"), saturday_and_sunday, 5)
  expect is_free(drawn("E--NL--"), saturday_and_sunday, 5)
}

test "Sunday's night takes the weekend, unless it begins on Monday" {
  var pattern = drawn("------N")
  expect not is_free(pattern, saturday_and_sunday, 5)
  pattern.kinds.night = hours(0, 8)
  expect is_free(pattern, saturday_and_sunday, 5)
}

test "Friday's late may end at midnight, and not a minute after" {
  var pattern = drawn("----L--")
  pattern.kinds.late = hours(16, 0)
  expect is_free(pattern, saturday_and_sunday, 5)
  pattern.kinds.late.end = 1
  expect not is_free(pattern, saturday_and_sunday, 5)
}

test "Friday's night counts when it's on the other side of the join" {
  expect not is_free(drawn("------N"), saturday_and_sunday, 0)
}

test "a shift may meet a weekend's edge, but not pass it by a minute" {
  (letters, met, passed) = each(
    ("LLLLL--", between("Friday 22:00", "Monday 00:00"), between("Friday 21:59", "Monday 00:00")),
    (
      "NNNN--N",
      between("Saturday 00:00", "Sunday 22:00"),
      between("Saturday 00:00", "Sunday 22:01"),
    ),
    (
      "EEEEE--",
      between("Saturday 00:00", "Monday 06:00"),
      between("Saturday 00:00", "Monday 06:01"),
    ),
  )
  expect is_free(drawn(letters), met, 5) and not is_free(drawn(letters), passed, 5)
}

test "Friday's late may run into Saturday if the weekend begins after it" {
  var pattern = drawn("LLLLL--")
  pattern.kinds.late = Hours { start: 17 * 60, end: 90 }
  expect ["00:00", "01:29", "01:30"].map(
    time => is_free(pattern, between("Saturday {time}", "Monday 00:00"), 5)
  ) == [false, false, true]
}

test "Thursday's night can reach a weekend that begins on Friday" {
  var pattern = drawn("---N---")
  pattern.kinds.night = hours(1, 13)
  expect not is_free(pattern, between("Friday 12:59", "Monday 00:00"), 5)
  expect is_free(pattern, between("Friday 13:00", "Monday 00:00"), 5)
}

test "Friday's night costs even a weekend that begins after it, whatever it's called" {
  var pattern = drawn(each("----N--", "----M--", "----L--"), added: [long_night])
  pattern.kinds.late = hours(18, 2)
  weekend = between(each("Saturday 06:00", "Saturday 12:00"), "Monday 00:00")
  expect not is_touched(pattern, weekend, 5) and not is_free(pattern, weekend, 5)
}

test "a night in the small hours of Friday or Saturday costs only a weekend that it touches" {
  var pattern = drawn("----EE-")
  pattern.kinds.early = hours(3, 11)
  expect is_free(pattern, between("Saturday 11:00", "Monday 00:00"), 5)
  expect not is_free(pattern, between("Saturday 10:59", "Monday 00:00"), 5)
}

test "a weekend that's lost to Friday's shift is put down to its mark, or else to its hours" {
  var pattern = drawn("----N-- ----L--")
  pattern.kinds.late = hours(18, 2)
  later = between("Saturday 06:00", "Monday 00:00")
  expect [5, 12].map(day => fate(pattern, saturday_and_sunday, day))
    == [:lost_to_friday_night, :run_into]
  expect [5, 12].map(day => fate(pattern, later, day))
    == [:lost_to_friday_night, :lost_to_friday_night]
}

test "a lost weekend is worked if a shift is drawn on a whole day of it, even one that misses it" {
  var pattern = drawn("----N-N")
  pattern.kinds.night = hours(0, 8)
  expect fate(pattern, saturday_and_sunday, 5) == :worked
  expect fate(pattern, between("Saturday 00:00", "Sunday 23:59"), 5) == :lost_to_friday_night
}

test "with a weekend from Saturday 06:00, the hours before it cost it only as Friday's night" {
  var pattern = drawn("----N-- -----E-")
  (pattern.kinds.early, pattern.kinds.night) = (hours(0, 6), hours(0, 6))
  weekend = between("Saturday 06:00", "Monday 00:00")
  expect [5, 12].map(day => fate(pattern, weekend, day)) == [:lost_to_friday_night, :free]
}
