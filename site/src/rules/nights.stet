// Which shifts count as nights. That goes by their hours, and not only by their names.
import ./shifts { Duty, ShiftKinds, minutes_per_day }

const night_begins = 23 * 60
const night_ends = 6 * 60
const least_night_work = 3 * 60

// A shift counts if it has the night mark, or if the clock reads from 23:00 to 06:00 for three
// hours of it in all. Every claim about nights is made of this.
pub spec fn counts_as_night(kinds: ShiftKinds, duty: Duty) -> Bool {
  shift = kinds.span(duty) else return false
  kinds.has_night_mark(duty) or range_list(shift.start, shift.end).count(is_at_night) >= 3 * 60
}

spec fn is_at_night(minute: Int) -> Bool {
  minute % minutes_per_day >= 23 * 60 or minute % minutes_per_day < 6 * 60
}

pub spec fn duties_that_count(kinds: ShiftKinds) -> [Duty] {
  Duty.all.filter(duty => counts_as_night(kinds, duty))
}

pub fn is_counted_as_night(kinds: ShiftKinds, duty: Duty) -> Bool {
  claim result == counts_as_night(kinds, duty)

  shift = kinds.span(duty) else return false
  proof night_minutes_add_up(shift.start, shift.end)
  kinds.has_night_mark(duty)
    or night_minutes_before(shift.end) - night_minutes_before(shift.start) >= least_night_work
}

pub fn night_duties(kinds: ShiftKinds) -> List<Duty> {
  claim result == duties_that_count(kinds)

  Duty.all.filter(duty => is_counted_as_night(kinds, duty))
}

// How much of the time since the midnight that begins day 0 has been at night.
fn night_minutes_before(minute: Int) -> Int {
  (days, clock) = (minute / minutes_per_day, minute % minutes_per_day)
  each_day = night_ends + minutes_per_day - night_begins
  days * each_day + min(clock, night_ends) + max(clock - night_begins, 0)
}

proof fn night_minutes_add_up(start: Int, end: Int) {
  require 0 <= start <= end < 3 * minutes_per_day
  claim range_list(start, end).count(is_at_night)
    == night_minutes_before(end) - night_minutes_before(start)
  decreases end - start

  if start < end { night_minutes_add_up(start, end - 1) }
}
