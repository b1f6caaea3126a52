import ../rules/rest { short_rests }
import ../rules/samples { drawn, hours }

test "a shift of eight hours isn't said to overlap another by fifteen" {
  var pattern = drawn("NE-----")
  pattern.times.night = hours(22, 21)
  expect describe_rest(pattern, short_rests(pattern, :any_shift, 0)[0])
    == "The next shift begins 15 h before the end of the night shift on Monday of week 1."
}
