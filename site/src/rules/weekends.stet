// A weekend has the hours that the council sets, and is free only if no shift touches it. Friday's
// night shift costs it even if it's over by then.
import ./nights { counts_as_night, is_counted_as_night }
import ./pattern { Pattern, duty_on, ends_at, starts_at }
import ./shifts { Span, minutes_per_day }

// These are minutes by the clock from Saturday 00:00. A weekend begins from Friday 12:00 to
// Saturday 12:00, and ends from Sunday 12:00 to Monday 12:00.
pub type Beginning = Int where -12 * 60 <= it <= 12 * 60
pub type Ending = Int where 36 * 60 <= it <= 60 * 60

pub data Weekend { begins: Beginning, ends: Ending }

pub const saturday_and_sunday = Weekend { begins: 0, ends: 2 * minutes_per_day }

pub fn Weekend.span(self, saturday: Int) -> Span {
  Span { start: @begins, end: @ends }.days_later(saturday)
}

pub spec fn is_touched_by(pattern: Pattern, weekend: Weekend, saturday: Int, day: Int) -> Bool {
  duty_on(pattern, day) != :off
    and ends_at(pattern, day) > saturday * minutes_per_day + weekend.begins
    and starts_at(pattern, day) < saturday * minutes_per_day + weekend.ends
}

pub spec fn is_untouched(pattern: Pattern, weekend: Weekend, saturday: Int) -> Bool {
  every day: Int { not is_touched_by(pattern, weekend, saturday, day) }
}

pub spec fn works_friday_night(pattern: Pattern, saturday: Int) -> Bool {
  counts_as_night(pattern.kinds, duty_on(pattern, saturday - 1))
    and ends_at(pattern, saturday - 1) > saturday * minutes_per_day
}

// What it means for a weekend to be free.
pub spec fn is_free_of_all_shifts(pattern: Pattern, weekend: Weekend, saturday: Int) -> Bool {
  is_untouched(pattern, weekend, saturday) and not works_friday_night(pattern, saturday)
}

// The same by just the week on each side, since no shift is long enough to reach it from afar. This
// is for a Saturday whose number has no limit, and so may lie past every day that an Int can name.
pub spec fn is_free_of_nearby_shifts(pattern: Pattern, weekend: Weekend, saturday: Int) -> Bool {
  not works_friday_night(pattern, saturday) and every day in saturday - 7..saturday + 7 {
    not is_touched_by(pattern, weekend, saturday, day)
  }
}

// `saturday` is the day of the cycle that a crew has reached on that Saturday.
pub fn is_free(pattern: Pattern, weekend: Weekend, saturday: Int) -> Bool {
  claim result == is_free_of_all_shifts(pattern, weekend, saturday)

  // Only a weekend that begins after Saturday 00:00 can be lost without being touched.
  claim if weekend.begins <= 0 { result == is_untouched(pattern, weekend, saturday) }

  // Whatever the shifts' hours and the weekend's, nobody who works Friday night is told that their
  // weekend is free.
  claim if result {
    not pattern.kinds.has_night_mark(duty_on(pattern, saturday - 1))
  }

  // Saturday's shift has to be over before it, and Sunday's has to begin after it.
  claim if result and duty_on(pattern, saturday) != :off {
    weekend.begins > 0 and ends_at(pattern, saturday) <= saturday * minutes_per_day + weekend.begins
  }

  claim if result and duty_on(pattern, saturday + 1) != :off {
    starts_at(pattern, saturday + 1) >= saturday * minutes_per_day + weekend.ends
      and (weekend.ends < 2 * minutes_per_day
        or pattern.kinds.has_night_mark(duty_on(pattern, saturday + 1)))
  }

  not is_touched(pattern, weekend, saturday) and not has_friday_night_shift(pattern, saturday)
}

// A council that asks for a longer weekend is never shown a free one that it didn't have before.
pub proof fn longer_frees_none(pattern: Pattern, shorter: Weekend, longer: Weekend, saturday: Int) {
  require longer.begins <= shorter.begins, longer.ends >= shorter.ends
  claim if is_free_of_all_shifts(pattern, longer, saturday) {
    is_free_of_all_shifts(pattern, shorter, saturday)
  }
}

fn is_touched(pattern: Pattern, weekend: Weekend, saturday: Int) -> Bool {
  claim result != is_untouched(pattern, weekend, saturday)

  // Thursday's night can last into Friday or even Saturday, and Monday's early can begin too soon.
  for day in saturday - 2..saturday + 3 {
    invariant every earlier in saturday - 2..day {
      not is_touched_by(pattern, weekend, saturday, earlier)
    }

    if pattern.shift(day) is some(shift) and shift.touches(weekend.span(saturday)) {
      prove is_touched_by(pattern, weekend, saturday, day)
      return true
    }
  }

  false
}

// Friday's night shift is drawn on Friday, counts as a night, and ends after Saturday 00:00. An
// early shift in Friday's own small hours may count as a night too, but isn't that.
fn has_friday_night_shift(pattern: Pattern, saturday: Int) -> Bool {
  claim result == works_friday_night(pattern, saturday)

  friday = pattern.duty(saturday - 1)
  shift = pattern.kinds.span(friday) else return false
  shift.end > minutes_per_day and is_counted_as_night(pattern.kinds, friday)
}

// What becomes of a weekend. The last two are lost to a shift that's drawn on another day, which is
// easy to miss on a chart.
pub type Fate = free | worked | lost_to_friday_night | run_into

pub fn fate(pattern: Pattern, weekend: Weekend, saturday: Int) -> Fate {
  claim (result == :free) == is_free_of_all_shifts(pattern, weekend, saturday)
  claim if result == :lost_to_friday_night { works_friday_night(pattern, saturday) }
  claim if result == :run_into { not is_untouched(pattern, weekend, saturday) }

  if is_free(pattern, weekend, saturday) { return :free }
  hours = weekend.span(saturday)
  if looks_worked(pattern, saturday, hours) or looks_worked(pattern, saturday + 1, hours) {
    return :worked
  }

  // A marked night would cost the weekend whatever else touched it. A shift that's a night only by
  // its hours, such as a long Late, is named as one only if nothing touches the weekend.
  has_mark = pattern.kinds.has_night_mark(pattern.duty(saturday - 1))
  if has_mark or not is_touched(pattern, weekend, saturday) {
    :lost_to_friday_night
  } else {
    :run_into
  }
}

// Whether a shift is drawn on this day of the weekend. One that misses the weekend's hours is left
// out if those take in only part of the day, as it's then in the part that may be worked.
fn looks_worked(pattern: Pattern, day: Int, hours: Span) -> Bool {
  shift = pattern.shift(day) else return false
  is_whole_day = hours.start <= day * minutes_per_day and (day + 1) * minutes_per_day <= hours.end
  is_whole_day or shift.touches(hours)
}
