part of figures

// A short rest in the cycle falls on every calendar day that has its place.
proof fn comes_round(
  schedule: Schedule,
  crew: Int,
  after: After,
  least: Int,
  place: Int,
  next: Int,
  day: Int,
) {
  require 0 <= crew < schedule.rosters.size, is_short(schedule.pattern, after, place, next, least)
  require (day - schedule.rosters[crew].origin).floor_mod(schedule.pattern.days.size)
    == place.floor_mod(schedule.pattern.days.size)
  claim is_owed_rest(schedule, crew, after, day)
  claim -3 * shifts.minutes_per_day
    < rest_until(schedule, crew, day) - rest_from(schedule, crew, day)
    < least
  claim day * shifts.minutes_per_day
    < rest_from(schedule, crew, day)
    < (day + 3) * shifts.minutes_per_day
  claim rest_until(schedule, crew, day)
    < (day + schedule.pattern.days.size + 3) * shifts.minutes_per_day

  rest.rest_repeats(schedule.pattern, after, place)
  rest.rest_repeats(schedule.pattern, after, day - schedule.rosters[crew].origin)
  prove next == next_shift(schedule.pattern, place)
}

// A year holds three laps of any cycle, and the clocks can't lengthen a rest in both the first and
// the third. So a rest that's short by the clock is really short in one of them.
proof fn is_really_short(
  schedule: Schedule,
  crew: Int,
  after: After,
  least: Int,
  place: Int,
  next: Int,
) {
  require 0 <= crew < schedule.rosters.size, is_short(schedule.pattern, after, place, next, least)
  claim any day in schedule.year.first_day..schedule.year.end_day {
    is_owed_rest(schedule, crew, after, day) and real_rest(schedule, crew, day) < least
  }

  (size, origin) = (schedule.pattern.days.size, schedule.rosters[crew].origin)
  new_year = schedule.year.first_day - origin
  first = schedule.year.first_day + (place.floor_mod(size) - new_year).floor_mod(size)
  third = first + 2 * size
  comes_round(schedule, crew, after, least, place, next, first)
  comes_round(schedule, crew, after, least, place, next, third)

  // Autumn adds to a rest and spring takes from an overlap, but each comes only once a year.
  prove real_rest(schedule, crew, first) < least or real_rest(schedule, crew, third) < least
}

proof fn shortest_rest_decides(
  schedule: Schedule,
  crew: Int,
  after: After,
  least: Int,
  value: Figure,
) {
  require 0 <= crew < schedule.rosters.size, is_shortest_rest(schedule, crew, after, value)
  claim gets_rest(schedule, crew, after, least) != is_under(value, least)

  if not is_under(value, least) {
    prove every place: Int {
      every next: Int { not is_short(schedule.pattern, after, place, next, least) }
    } by {
      if is_short(schedule.pattern, after, place, next, least) {
        is_really_short(schedule, crew, after, least, place, next)
      }
    }
  }
}

proof fn figure_decides(
  schedule: Schedule,
  terms: Terms,
  crew: Int,
  measure: Measure,
  value: Figure,
) {
  require 0 <= crew < schedule.rosters.size, is_true_figure(schedule, crew, measure, value)
  claim is_past_limit(terms, measure, value)
    == (measure.term is some(term)
      and terms.limit(term) is some(limit)
      and not keeps(schedule, crew, term, limit))

  if measure == :rest and terms.rest is some(least) {
    shortest_rest_decides(schedule, crew, :any_shift, least.minutes, value)
  }

  // The rest after nights goes the same way. The other figures' claims are already about limits.
  if measure == :recovery and terms.recovery is some(least) {
    shortest_rest_decides(schedule, crew, :last_night, least.minutes, value)
  }
}

proof fn true_ones_agree(
  schedule: Schedule,
  terms: Terms,
  found: [Verdict],
  crew: Size,
  measure: Measure,
  value: Figure,
) {
  require are_true_verdicts(schedule, terms, found), is_true_figure(schedule, crew, measure, value)
  claim is_past_limit(terms, measure, value)
    == (value != :absent and any verdict in found {
      verdict.term == measure.term and affects(verdict.breaches, crew)
    })

  if crew < schedule.rosters.size {
    figure_decides(schedule, terms, crew, measure, value)
    if measure.term is some(term) { prove found[Int(term)].term == term }
  }
}

// A rest depends on the pattern and the year alone.
proof fn same_rests(one: Schedule, other: Schedule, after: After, least: Int) {
  require one.pattern == other.pattern, one.year == other.year
  claim every crew: Int {
    gets_rest(one, crew, after, least) == gets_rest(other, crew, after, least)
  }

  claim every breach: Breach {
    meaning.is_rest_breach(one, after, least, breach)
      == meaning.is_rest_breach(other, after, least, breach)
  }
}

proof fn same_verdict(before: Schedule, after: Schedule, crew: Int, term: Term, limit: Int) {
  require before.pattern == after.pattern, before.year == after.year
  require 0 <= crew < before.rosters.size, term is not (:free_weekends | :weekend_run)
  claim fare_alike(before, after, crew, term, limit)

  if term == :rest { same_rests(before, after, :any_shift, limit) }
  if term == :recovery { same_rests(before, after, :last_night, limit) }
}
