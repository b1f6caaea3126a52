// A weekend runs from Saturday 00:00 to Monday 00:00, and is free only if no shift touches it.
import ./pattern { Pattern, duty_on, ends_at, starts_at }
import ./shifts { Span, minutes_per_day }

pub fn span(saturday: Int) -> Span {
  Span { start: 0, end: 2 * minutes_per_day }.days_later(saturday)
}

pub spec fn is_touched_by(pattern: Pattern, saturday: Int, day: Int) -> Bool {
  duty_on(pattern, day) != :off
    and ends_at(pattern, day) > saturday * minutes_per_day
    and starts_at(pattern, day) < (saturday + 2) * minutes_per_day
}

pub spec fn is_untouched(pattern: Pattern, saturday: Int) -> Bool {
  every day: Int { not is_touched_by(pattern, saturday, day) }
}

// The same for a Saturday whose number has no limit. No shift is long enough to reach it from afar.
pub spec fn is_clear(pattern: Pattern, saturday: Int) -> Bool {
  every day in saturday - 7..saturday + 7 { not is_touched_by(pattern, saturday, day) }
}

// `saturday` is the day of the cycle that a crew has reached on that Saturday.
pub fn is_free(pattern: Pattern, saturday: Int) -> Bool {
  claim result == is_untouched(pattern, saturday)

  // Whatever the shifts' hours, nobody who works Friday night is told that their weekend is free.
  claim if result {
    not pattern.times.is_night_shift(duty_on(pattern, saturday - 1))
  }

  claim if result { duty_on(pattern, saturday) == :off }
  claim if result {
    sunday = duty_on(pattern, saturday + 1)
    sunday == :off or pattern.times.is_night_shift(sunday)
  }

  // Even Thursday's night could reach Saturday, if it began on Friday morning and were very long.
  for day in saturday - 2..saturday + 2 {
    invariant every earlier in saturday - 2..day { not is_touched_by(pattern, saturday, earlier) }

    if pattern.shift(day) is some(shift) and shift.touches(span(saturday)) {
      prove is_touched_by(pattern, saturday, day)
      return false
    }
  }

  true
}
