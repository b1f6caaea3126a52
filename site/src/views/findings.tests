import ../rules/rest { short_rests }
import ../rules/samples { KindsSketch, drawable, drawn, hours }
import ../rules/shifts { Duty }

test "a shift of eight hours isn't said to overlap another by fifteen" {
  var pattern = drawn("NE-----")
  pattern.kinds.night = hours(22, 21)
  expect describe_rest(pattern, short_rests(pattern, :any_shift, 0)[0])
    == "The next shift begins 15 h before the end of the night shift on Monday of week 1."
}

test "what's said of a rest is true of its two shifts, whatever their hours" (
  sketch: KindsSketch,
  first: Duty,
  second: Duty,
) {
  kinds = sketch.kinds()
  pattern = Pattern {
    ..drawn("-------"),
    days: [first, second].map(duty => drawable(kinds, duty)) + List.filled(5, Duty.off),
    kinds,
  }

  (some(shift), some(next)) = (pattern.shift(0), pattern.shift(1)) else return
  said = describe_rest(pattern, short_rests(pattern, :any_shift, 999 * 60)[0])
  expect said.starts_with("Only {duration(next.start - shift.end)} after")
    == (next.start > shift.end)
  expect said.starts_with("No rest at all") == (next.start == shift.end)
  expect said.starts_with("The next shift begins {duration(shift.end - next.start)} before the end")
    == (next.start < shift.end)
}
