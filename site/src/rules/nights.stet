// Which shifts count as nights. That goes by their hours, and not only by their names.
import ./shifts { Duty, Times, minutes_per_day }

// A shift counts if it's drawn as Night, or if the clock reads from 23:00 to 06:00 for three hours
// of it in all. Every claim about nights is made of this.
pub spec fn counts_as_night(times: Times, duty: Duty) -> Bool {
  shift = times.span(duty) else return false
  duty == :night or range_list(shift.start, shift.end).count(is_at_night) >= 3 * 60
}

spec fn is_at_night(minute: Int) -> Bool {
  minute % minutes_per_day >= 23 * 60 or minute % minutes_per_day < 6 * 60
}

pub spec fn duties_that_count(times: Times) -> [Duty] {
  Duty.all.filter(duty => counts_as_night(times, duty))
}
