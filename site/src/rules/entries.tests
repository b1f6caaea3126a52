test "every rest limit reads back from what its field shows" {
  set_time_limit(120s)
  for minutes in 0..=999 * 60 {
    expect read_limit(:rest, limit_text(:rest, minutes)) == minutes
  }
}

test "two digits after a colon are minutes, up to 999 hours" {
  hours = each(0, 11, 998, 999, 1000)
  for minutes in 0..100 {
    total = hours * 60 + minutes
    expect read_limit(:recovery, "{hours}:{minutes.zero_pad(2)}")
      == if minutes < 60 and total <= 59_940 { total } else { none }
  }
}

test "a decimal is taken exactly when it's a whole number of minutes, up to 999 hours" {
  (hours, mark) = (each(0, 11, 998, 999), each(".", ","))
  (places, scale) = each((1, 10), (2, 100))
  for fraction in 0..scale {
    exact = List
      .filled_by(60, minutes => hours * 60 + minutes)
      .first_where(total => total * scale == (hours * scale + fraction) * 60 and total <= 59_940)
    expect read_limit(:rest, "{hours}{mark}{fraction.zero_pad(places)}") == exact
  }
}

test "a rest's minutes can be in any script's digits" {
  expect read_limit(:rest, each("١١:٣٠", "１１.５", "११,५०", " 11:30 ")) == 690
}

test "a rest in any other form is refused" {
  for text in "11. .5 11: :30 11.500 11:030 11:30:00 1.5:30 1:30.5 1,1.5 +11 -0 11:+5 11.-5 1e1 11h 11½".words() {
    expect read_limit(:rest, text) is none
  }

  expect read_limit(:rest, "11 :30") is none and read_limit(:rest, "9".repeat(each(18, 40))) is none
}
