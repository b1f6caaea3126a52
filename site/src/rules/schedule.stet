// A pattern, unrolled over a year for all of its crews.
import ./pattern { Pattern, duty_on, ends_at, starts_at }
import ./rest { After, Rest, applies, next_shift, rest_after }
import ./roster { Roster, is_unrolled, saturday, unroll }
import ./runs { is_marked, never_exceeds }
import ./shifts { Span, minutes_per_day }
import ./weekends { Weekend }
import ./year { Year, winter_time }

part lemmas/schedule

pub type Schedule {
  pub readonly pattern: Pattern,
  pub readonly year: Year,
  pub readonly weekend: Weekend,
  pub readonly rosters: List<Roster>,
}
  claim @rosters.size == @pattern.offsets.size
  claim every crew, roster in @rosters { is_unrolled(roster, @pattern, crew, @year, @weekend) }

pub fn Schedule.new(pattern: Pattern, year: Year, weekend: Weekend) -> Schedule {
  claim result.pattern == pattern and result.year == year and result.weekend == weekend

  var rosters = List<Roster>()
  for crew in 0..pattern.offsets.size { rosters.push(unroll(pattern, crew, year, weekend)) }
  Schedule { pattern, year, weekend, rosters }
}

// A calendar day on which the crew begins the cycle.
spec fn origin_of(schedule: Schedule, crew: Int) -> Int {
  schedule.pattern.first_monday.day_number() + (schedule.pattern.offsets.get(crew) else 0)
}

// Whether the crew has a shift on this calendar day, of a kind that the limit applies after.
pub spec fn is_owed_rest(schedule: Schedule, crew: Int, after: After, day: Int) -> Bool {
  place = day - origin_of(schedule, crew)
  duty_on(schedule.pattern, place) != :off and applies(schedule.pattern, after, place)
}

// What the clock reads as that shift ends, and as the crew's next one starts.
pub spec fn rest_from(schedule: Schedule, crew: Int, day: Int) -> Int {
  origin = origin_of(schedule, crew)
  origin * minutes_per_day + ends_at(schedule.pattern, day - origin)
}

pub spec fn rest_until(schedule: Schedule, crew: Int, day: Int) -> Int {
  origin = origin_of(schedule, crew)
  origin * minutes_per_day + starts_at(schedule.pattern, next_shift(schedule.pattern, day - origin))
}

// The minutes that really pass between the two.
pub spec fn real_rest(schedule: Schedule, crew: Int, day: Int) -> Int {
  winter_time(schedule.year, rest_until(schedule, crew, day))
    - winter_time(schedule.year, rest_from(schedule, crew, day))
}

pub spec fn is_rest(schedule: Schedule, crew: Int, after: After, day: Int, span: Span) -> Bool {
  is_owed_rest(schedule, crew, after, day)
    and span.start == rest_from(schedule, crew, day)
    and span.end == rest_until(schedule, crew, day)
}

// The rest that follows each of a crew's shifts in the year, as it falls on the calendar.
pub fn Schedule.rests(self, crew: Int, after: After) -> List<Span> {
  require 0 <= crew < @rosters.size
  claim every span in result {
    any day in @year.first_day..@year.end_day { is_rest(self, crew, after, day, span) }
  }

  claim every day in @year.first_day..@year.end_day {
    if is_owed_rest(self, crew, after, day) {
      any span in result { is_rest(self, crew, after, day, span) }
    }
  }

  in_cycle = List.filled_by(@pattern.days.size, day => rest_after(@pattern, after, day))
  origin = @rosters[crew].origin
  var found = List<Span>()
  for day in @year.first_day..@year.end_day {
    invariant every span in found {
      any earlier in @year.first_day..day { is_rest(self, crew, after, earlier, span) }
    }

    invariant every earlier in @year.first_day..day {
      if is_owed_rest(self, crew, after, earlier) {
        any span in found { is_rest(self, crew, after, earlier, span) }
      }
    }

    proof rest.rest_repeats(@pattern, after, day - origin)
    place = (day - origin).floor_mod(in_cycle.size)
    prove (in_cycle[place] is not none) == is_owed_rest(self, crew, after, day)
    first = in_cycle[place] else continue
    prove first.next_day == next_shift(@pattern, place)
    span = first.span.days_later(day - first.day)
    prove is_rest(self, crew, after, day, span)
    found.push(span)
  }

  found
}

// Weeks are counted from the pattern's first Monday, and `week` may be any number.
pub spec fn has_weekend_off(pattern: Pattern, weekend: Weekend, crew: Int, week: Int) -> Bool {
  require 0 <= crew < pattern.offsets.size

  weekends.is_free_of_nearby_shifts(pattern, weekend, 7 * week + 5 - pattern.offsets[crew])
}

pub spec fn gets_weekends_off(
  pattern: Pattern,
  weekend: Weekend,
  crew: Int,
  most_in_a_row: Int,
) -> Bool {
  require 0 <= crew < pattern.offsets.size

  every first: Int {
    any week in first..=first + most_in_a_row { has_weekend_off(pattern, weekend, crew, week) }
  }
}

// Those are the same weekends that a crew's calendar shows as free.
pub proof fn calendar_has_those_weekends(schedule: Schedule, crew: Int) {
  require 0 <= crew < schedule.rosters.size
  claim every day in schedule.rosters[crew].days {
    since = day.number - schedule.pattern.first_monday.day_number()
    day.begins_free_weekend
      == (since.floor_mod(7) == 5
        and has_weekend_off(schedule.pattern, schedule.weekend, crew, since.floor_div(7)))
  }
}

// For each weekend of one cycle, whether a shift of this crew's takes it.
pub fn Schedule.worked_weekends(self, crew: Int) -> List<Bool> {
  require 0 <= crew < @rosters.size
  claim result.size == @pattern.weeks()
  claim every limit: Size {
    never_exceeds(result, limit) == gets_weekends_off(@pattern, @weekend, crew, limit)
  }

  first = saturday - @pattern.offsets[crew]
  worked = List.filled_by(
    @pattern.weeks(),
    week => not weekends.is_free(@pattern, @weekend, first + 7 * week),
  )
  proof one_lap_of_weekends(@pattern, @weekend, crew, worked)
  worked
}
