// One crew's year, unrolled from the pattern. A shift belongs, whole, to the day that it's drawn
// on, and a weekend belongs to the year of its Saturday.
import time
import ./pattern { Pattern, duty_on, ends_at, starts_at }
import ./shifts { Duty, minutes_per_day }
import ./weekends { Weekend }
import ./year { Year, weekday, winter_time }

pub const saturday = 5

pub data Day { key number: time.DayNumber, duty: Duty, minutes: Int, begins_free_weekend: Bool }

pub fn Day.date(self) -> time.Date { time.Date.from_day_number(@number) }

// `origin` is a calendar day on which the crew begins the cycle.
pub type Roster {
  pub readonly origin: Int,
  pub readonly days: List<Day>,
  pub readonly minutes: Int,
}
  // A crew's yearly minutes are the sum of its actual shifts.
  claim @minutes == @days.sum(day => day.minutes)
  claim every day in @days { day.duty != :off or day.minutes == 0 }
  claim every day in @days { day.minutes >= 0 }

pub fn unroll(pattern: Pattern, crew: Int, year: Year, weekend: Weekend) -> Roster {
  require 0 <= crew < pattern.offsets.size
  claim is_unrolled(result, pattern, crew, year, weekend)

  origin = pattern.first_monday.day_number() + pattern.offsets[crew]
  var days = List<Day>()
  for number in year.first_day..year.end_day {
    invariant days.size == number - year.first_day

    days.push(unroll_day(pattern, origin, year, weekend, number))
  }

  minutes = days.sum(day => day.minutes)
  Roster { origin, days, minutes }
}

// Every day of the year is there once, and has what the cycle gives the crew on it.
pub spec fn is_unrolled(
  roster: Roster,
  pattern: Pattern,
  crew: Int,
  year: Year,
  weekend: Weekend,
) -> Bool {
  0 <= crew < pattern.offsets.size
    and roster.origin == pattern.first_monday.day_number() + pattern.offsets[crew]
    and roster.days.size == year.end_day - year.first_day
    and every i, day in roster.days {
      day.number == year.first_day + i
        and follows_pattern(day, pattern, roster.origin, year, weekend)
    }
}

pub spec fn follows_pattern(
  day: Day,
  pattern: Pattern,
  origin: Int,
  year: Year,
  weekend: Weekend,
) -> Bool {
  place = day.number - origin
  midnight = origin * minutes_per_day
  day.duty == duty_on(pattern, place)
    and day.minutes
      == winter_time(year, midnight + ends_at(pattern, place))
        - winter_time(year, midnight + starts_at(pattern, place))
    and day.begins_free_weekend
      == (weekday(day.number) == saturday
        and weekends.is_free_of_all_shifts(pattern, weekend, place))
}

fn unroll_day(
  pattern: Pattern,
  origin: Int,
  year: Year,
  weekend: Weekend,
  number: time.DayNumber,
) -> Day {
  claim result.number == number and follows_pattern(result, pattern, origin, year, weekend)

  place = number - origin
  Day {
    number,
    duty: pattern.duty(place),
    minutes: if pattern.shift(place) is some(shift) {
      year.elapsed(shift.days_later(origin))
    } else {
      0
    },
    begins_free_weekend: weekday(number) == saturday and weekends.is_free(pattern, weekend, place),
  }
}

pub fn Roster.count(self, duty: Duty) -> Int { @days.count(day => day.duty == duty) }

pub fn Roster.saturdays(self) -> List<Day> { @days.filter(day => weekday(day.number) == saturday) }

pub fn Roster.free_weekends(self) -> Int { @days.count(day => day.begins_free_weekend) }

// Shifts of one kind and length.
pub data Tally { duty: Duty, minutes_each: Int, count: Int }

// The sum behind the yearly minutes, in a form that can be checked by hand.
pub fn Roster.tallies(self) -> List<Tally> {
  claim result.sum(tally => tally.count * tally.minutes_each) == @minutes
  claim result.sum(tally => tally.count) == @days.count(day => day.duty != :off)

  var counts = Map<(Duty, Int), Int>()
  for at, day in @days {
    invariant counts.entry_list().sum(entry => entry.value * entry.key.1)
      == @days[..at].sum(seen => seen.minutes)
    invariant counts.entry_list().sum(entry => entry.value)
      == @days[..at].count(seen => seen.duty != :off)

    if day.duty != :off { counts.get_or_insert((day.duty, day.minutes), 0) += 1 }
  }

  tallies = counts.map((kind, count) => Tally { duty: kind.0, minutes_each: kind.1, count })
  tallies.sorted_by(tally => (Int(tally.duty), -tally.count))
}

// The average, to the nearest minute.
pub fn Roster.minutes_per_week(self) -> Int {
  claim 2 * (result * @days.size - @minutes * 7).abs() <= @days.size

  (@minutes * 7 + @days.size / 2) / @days.size
}

pub fn Roster.shifts(self) -> Int {
  claim result == @days.count(day => day.duty != :off)

  @days.size - @count(:off)
}
