// A pattern, unrolled over a year for all of its crews.
import ./pattern { Pattern, duty_on }
import ./rest { After, Rest, rest_after }
import ./roster { Roster, is_unrolled, saturday, unroll }
import ./runs { is_marked, never_exceeds }
import ./shifts { Span }
import ./weekends
import ./year { Year }

part lemmas/schedule

pub type Schedule {
  pub readonly pattern: Pattern,
  pub readonly year: Year,
  pub readonly rosters: List<Roster>,
}
  claim @rosters.size == @pattern.offsets.size
  claim every crew, roster in @rosters { is_unrolled(roster, @pattern, crew, @year) }

pub fn Schedule.new(pattern: Pattern, year: Year) -> Schedule {
  claim result.pattern == pattern and result.year == year

  var rosters = List<Roster>()
  for crew in 0..pattern.offsets.size { rosters.push(unroll(pattern, crew, year)) }
  Schedule { pattern, year, rosters }
}

// The rest that follows each of a crew's shifts in the year, as it falls on the calendar.
pub fn Schedule.rests(self, crew: Int, after: After) -> List<Span> {
  in_cycle = List.filled_by(@pattern.days.size, day => rest_after(@pattern, after, day))
  roster = @rosters[crew]
  roster.days.filter_map(day => {
    rest = try in_cycle[(day.number - roster.origin).floor_mod(in_cycle.size)]
    rest.span.days_later(day.number - rest.day)
  })
}

// Weeks are counted from the pattern's first Monday, and `week` may be any number.
pub spec fn has_weekend_off(pattern: Pattern, crew: Int, week: Int) -> Bool {
  require 0 <= crew < pattern.offsets.size

  weekends.is_clear(pattern, 7 * week + 5 - pattern.offsets[crew])
}

pub spec fn gets_weekends_off(pattern: Pattern, crew: Int, most_in_a_row: Int) -> Bool {
  require 0 <= crew < pattern.offsets.size

  every first: Int {
    any week in first..=first + most_in_a_row { has_weekend_off(pattern, crew, week) }
  }
}

// Those are the same weekends that a crew's calendar shows as free.
pub proof fn calendar_has_those_weekends(schedule: Schedule, crew: Int) {
  require 0 <= crew < schedule.rosters.size
  claim every day in schedule.rosters[crew].days {
    since = day.number - schedule.pattern.first_monday.day_number()
    day.begins_free_weekend
      == (since.floor_mod(7) == 5 and has_weekend_off(schedule.pattern, crew, since.floor_div(7)))
  }
}

// For each weekend of one cycle, whether a shift of this crew's touches it.
pub fn Schedule.worked_weekends(self, crew: Int) -> List<Bool> {
  require 0 <= crew < @rosters.size
  claim result.size > 0
  claim every limit: Size {
    never_exceeds(result, limit) == gets_weekends_off(@pattern, crew, limit)
  }

  first = saturday - @pattern.offsets[crew]
  worked =
    List.filled_by(@pattern.weeks(), week => not weekends.is_free(@pattern, first + 7 * week))
  proof one_lap_of_weekends(@pattern, crew, worked)
  worked
}
