// A calendar year, and its clock changes. Days are numbered as in `time.Date.day_number`.
import json { Json }
import time
import ./shifts { Span, minutes_per_day }

// `hour` is when the clocks go forward, and `back_hour` is what they read as they go back.
pub table Clocks | label: Str              | hour: Int | back_hour: Int {
  central_europe | "Central Europe"        | 2         | 3
  western_europe | "UK, Ireland, Portugal" | 1         | 2
  eastern_europe | "Eastern Europe (EU)"   | 3         | 4
  north_america  | "US and Canada"         | 2         | 2
  unchanging     | "No clock changes"      | 0         | 0
}

pub Clocks is Json

// America has changed its clocks on the present dates since 2007.
pub type YearNumber = Int where 2007 <= it <= 9998, "Give a year from 2007 to 9998."

// What the clock reads as it's changed, in minutes from day 0. The rest after a year's last shift
// can last until the next summer begins.
pub data Summer { begins: Int, ends: Int, next_begins: Int }
  where begins < ends < next_begins and next_begins - begins >= 364 * minutes_per_day

pub data Year { first_day: time.DayNumber, end_day: time.DayNumber, summer: Summer? }
  where 365 <= end_day - first_day <= 366

pub fn Year.new(number: YearNumber, clocks: Clocks) -> Year {
  Year {
    first_day: day_number(number, 1, 1),
    end_day: day_number(number + 1, 1, 1),
    summer: summer(number, clocks),
  }
}

fn day_number(year: time.Year, month: time.Month, day: time.Day) -> time.DayNumber {
  time.Date { year, month, day }.day_number()
}

// Monday is 0. Day 0 was a Thursday.
pub fn weekday(day: Int) -> Int { (day.floor_mod(7) + 3) % 7 }

fn sunday_from(day: Int) -> Int { day + 6 - weekday(day) }

fn summer(year: YearNumber, clocks: Clocks) -> Summer? {
  if clocks == :unchanging { return none }
  Summer {
    begins: goes_forward(year, clocks),
    ends: goes_back(year, clocks),
    next_begins: goes_forward(year + 1, clocks),
  }
}

fn goes_forward(year: time.Year, clocks: Clocks) -> Int {
  earliest = day_number(year, 3, if clocks == :north_america { 8 } else { 25 })
  sunday_from(earliest) * minutes_per_day + clocks.hour * 60
}

fn goes_back(year: time.Year, clocks: Clocks) -> Int {
  earliest = if clocks == :north_america {
    day_number(year, 11, 1)
  } else {
    day_number(year, 10, 25)
  }

  sunday_from(earliest) * minutes_per_day + clocks.back_hour * 60
}

// How many minutes ahead of winter time the clock is when it reads `minute`. A time in the hour
// that's skipped counts as the jump itself, and one in the hour that's repeated as its first pass.
fn Year.lead(self, minute: Int) -> Int {
  changes = @summer else return 0
  forward_at = if minute < changes.ends { changes.begins } else { changes.next_begins }
  (minute - forward_at).clamp(0, 60)
}

// What a clock that's never changed reads, when the one on the wall reads `minute`.
pub spec fn winter_time(year: Year, minute: Int) -> Int {
  changes = year.summer else return minute
  if changes.begins < minute < changes.ends {
    max(minute - 60, changes.begins)
  } else if minute > changes.next_begins {
    max(minute - 60, changes.next_begins)
  } else {
    minute
  }
}

// The minutes that really pass between two readings of the clock.
pub fn Year.elapsed(self, span: Span) -> Int {
  claim result == winter_time(self, span.end) - winter_time(self, span.start)
  claim span.minutes() - 60 <= result <= span.minutes() + 60
  claim if @summer is none { result == span.minutes() }

  span.minutes() - @lead(span.end) + @lead(span.start)
}
