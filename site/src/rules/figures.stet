// The figures by which a crew's year is compared under two patterns.
import fields
import ./breaches { Breach, Verdict, are_true_verdicts, verdicts }
import ./load { heaviest, load_from, never_loads_over }
import ./meaning { affects, gets_rest, is_breach, keeps, never_runs_over }
import ./nights { counts_as_night, duties_that_count, is_counted_as_night, night_duties }
import ./pattern { Pattern }
import ./rest { After, always_rests, is_short, next_shift }
import ./runs
import ./schedule { Schedule, gets_weekends_off, is_owed_rest, real_rest, rest_from, rest_until }
import ./shifts { Duty, worked_duties }
import ./terms { Limit, Term, Terms }

part lemmas/figures

pub table Measure | label: Str                 | is_duration: Bool | term: Term? {
  shifts          | "Shifts"                   | false             | none
  nights          | "Night shifts"             | false             | none
  minutes         | "Minutes in the year"      | false             | none
  week            | "Average week"             | true              | none
  rest            | "Shortest rest"            | true              | :rest
  recovery        | "Shortest after nights"    | true              | :recovery
  night_run       | "Nights in a row"          | false             | :night_run
  shift_run       | "Working days in a row"    | false             | :shift_run
  free_weekends   | "Free weekends"            | false             | :free_weekends
  weekend_run     | "Weekends worked in a row" | false             | :weekend_run
  seven_days      | "Most hours in seven days" | true              | :seven_days
}

// A figure is absent if the pattern has no such crew, or the crew has no such shift to rest after.
pub type Figure = amount(Int) | endless | absent

spec fn is_amount(figure: Figure, expected: Int) -> Bool {
  figure is :amount(amount) and amount == expected
}

spec fn is_at_most(figure: Figure, limit: Int) -> Bool {
  figure is :amount(amount) and amount <= limit
}

spec fn is_length(figure: Figure) -> Bool {
  figure == :endless or (figure is :amount(amount) and 0 <= amount <= 1 << 56)
}

// None of the crew's rests in the year is really shorter, and one is just that long.
spec fn is_shortest_rest(schedule: Schedule, crew: Int, after: After, figure: Figure) -> Bool {
  (first, end) = (schedule.year.first_day, schedule.year.end_day)
  match figure {
    :amount(least) => (every day in first..end {
      if is_owed_rest(schedule, crew, after, day) { real_rest(schedule, crew, day) >= least }
    })
      and any day in first..end {
        is_owed_rest(schedule, crew, after, day) and real_rest(schedule, crew, day) == least
      }
    :absent => every day in first..end { not is_owed_rest(schedule, crew, after, day) }
    :endless => false
  }
}

// The longest run is the lowest limit that no run goes over.
spec fn is_longest_run(pattern: Pattern, duties: [Duty], figure: Figure) -> Bool {
  is_length(figure) and every limit: Size {
    never_runs_over(pattern, duties, limit) == is_at_most(figure, limit)
  }
}

pub spec fn is_true_figure(
  schedule: Schedule,
  crew: Int,
  measure: Measure,
  figure: Figure,
) -> Bool {
  roster = schedule.rosters.get(crew) else return figure == :absent
  (days, minutes) = (roster.days, roster.days.sum(day => day.minutes))
  kinds = schedule.pattern.kinds
  match measure {
    :shifts => is_amount(figure, days.count(day => day.duty != :off))
    :nights => is_amount(figure, days.count(day => counts_as_night(kinds, day.duty)))
    :minutes => is_amount(figure, minutes)
    :week =>
      figure is :amount(average) and 2 * (average * days.size - minutes * 7).abs() <= days.size
    :rest => is_shortest_rest(schedule, crew, :any_shift, figure)
    :recovery => is_shortest_rest(schedule, crew, :last_night, figure)
    :night_run => is_longest_run(schedule.pattern, duties_that_count(kinds), figure)
    :shift_run => is_longest_run(schedule.pattern, meaning.all_but_off(), figure)
    :free_weekends => is_amount(figure, meaning.free_weekends(schedule, crew))
    :weekend_run => is_length(figure) and every limit: Size {
      gets_weekends_off(schedule.pattern, schedule.weekend, crew, limit)
        == is_at_most(figure, limit)
    }
    :seven_days => figure is :amount(most)
      and never_loads_over(schedule.pattern, most)
      and any first in 0..schedule.pattern.days.size { load_from(schedule.pattern, first) == most }
  }
}

pub fn figure(schedule: Schedule, crew: Int, measure: Measure) -> Figure {
  claim is_true_figure(schedule, crew, measure, result)

  roster = schedule.rosters.get(crew) else return :absent
  kinds = schedule.pattern.kinds
  match measure {
    :shifts => :amount(roster.shifts())
    :nights => :amount(roster.days.count(day => is_counted_as_night(kinds, day.duty)))
    :minutes => :amount(roster.minutes)
    :week => :amount(roster.minutes_per_week())
    :rest => shortest_rest(schedule, crew, :any_shift)
    :recovery => shortest_rest(schedule, crew, :last_night)
    :night_run => longest_run_of(schedule.pattern, night_duties(kinds))
    :shift_run => longest_run_of(schedule.pattern, worked_duties)
    :free_weekends => :amount(roster.free_weekends())
    :weekend_run => longest_run(schedule.worked_weekends(crew))
    :seven_days => :amount(heaviest(schedule.pattern).minutes)
  }
}

fn shortest_rest(schedule: Schedule, crew: Int, after: After) -> Figure {
  require 0 <= crew < schedule.rosters.size
  claim is_shortest_rest(schedule, crew, after, result)

  lengths = schedule.rests(crew, after).map(span => schedule.year.elapsed(span))
  :amount(lengths.min() else return :absent)
}

fn longest_run_of(pattern: Pattern, duties: [Duty]) -> Figure {
  claim is_longest_run(pattern, duties, result)

  longest_run(pattern.marks(duties))
}

fn longest_run(marks: [Bool]) -> Figure { :amount(runs.longest(marks) else return :endless) }

// Whether a crew's figure is printed with a ✕.
pub fn is_crossed(found: [Verdict], crew: Int, measure: Measure, value: Figure) -> Bool {
  value != :absent
    and found.any(verdict => verdict.term == measure.term and verdict.is_broken_for(crew))
}

// What a reader sees by holding a printed figure against the agreed limits.
spec fn is_past_limit(terms: Terms, measure: Measure, value: Figure) -> Bool {
  match measure {
    :shifts | :nights | :minutes | :week => false
    :rest => terms.rest is some(least) and is_under(value, least.minutes)
    :recovery => terms.recovery is some(least) and is_under(value, least.minutes)
    :night_run => terms.night_run is some(most) and is_over(value, most)
    :shift_run => terms.shift_run is some(most) and is_over(value, most)
    :free_weekends => terms.free_weekends is some(least) and is_under(value, least)
    :weekend_run => terms.weekend_run is some(most) and is_over(value, most)
    :seven_days => terms.seven_days is some(most) and is_over(value, most.minutes)
  }
}

spec fn is_under(value: Figure, limit: Int) -> Bool { value is :amount(amount) and amount < limit }

spec fn is_over(value: Figure, limit: Int) -> Bool {
  value == :endless or (value is :amount(amount) and amount > limit)
}

// The figures and the verdicts are worked out apart, and the printout must never contradict itself.
pub proof fn crosses_agree_with_figures(
  schedule: Schedule,
  terms: Terms,
  crew: Size,
  measure: Measure,
) {
  spec value = figure(schedule, crew, measure)
  claim is_crossed(verdicts(schedule, terms), crew, measure, value)
    == is_past_limit(terms, measure, value)

  true_ones_agree(schedule, terms, verdicts(schedule, terms), crew, measure, value)
}

// Moving the weekend changes no shift, and no figure or breach but those on weekends.
pub proof fn only_weekends_move(before: Schedule, after: Schedule, crew: Int) {
  require before.pattern == after.pattern, before.year == after.year
  require 0 <= crew < before.rosters.size
  claim after.rosters[crew].days.size == before.rosters[crew].days.size
  claim every i, day in before.rosters[crew].days {
    moved = after.rosters[crew].days[i]
    moved.number == day.number and moved.duty == day.duty and moved.minutes == day.minutes
  }

  claim every measure: Measure {
    every value: Figure {
      measure is :free_weekends | :weekend_run
        or is_true_figure(before, crew, measure, value)
          == is_true_figure(after, crew, measure, value)
    }
  }

  claim every term: Term {
    every limit: Limit {
      term is :free_weekends | :weekend_run or fare_alike(before, after, crew, term, limit)
    }
  } by {
    if term is not (:free_weekends | :weekend_run) {
      same_verdict(before, after, crew, term, limit)
    }
  }
}

spec fn fare_alike(before: Schedule, after: Schedule, crew: Int, term: Term, limit: Int) -> Bool {
  require 0 <= crew < before.rosters.size, crew < after.rosters.size

  keeps(before, crew, term, limit) == keeps(after, crew, term, limit) and every breach: Breach {
    is_breach(before, term, limit, breach) == is_breach(after, term, limit, breach)
  }
}

pub type Trend = better | worse | neither
pub Trend is fields.Fields

// Only the council's terms say which way is better, so hours and counts of shifts are neither.
pub fn trend(measure: Measure, present: Figure, proposed: Figure) -> Trend {
  // A change that takes a crew past any limit is called worse, and one that brings it back, better.
  claim every terms: Terms {
    (was_past, is_past) =
      (is_past_limit(terms, measure, present), is_past_limit(terms, measure, proposed))
    if present != :absent and proposed != :absent and was_past != is_past {
      result == if is_past { :worse } else { :better }
    }
  }

  claim if present == proposed { result == :neither }

  term = measure.term else return :neither
  rises = match (present, proposed) {
    (:amount(before), :amount(after)) if before != after => after > before
    (:amount(_), :endless) => true
    (:endless, :amount(_)) => false
    else => return :neither
  }

  if rises == term.is_minimum { :better } else { :worse }
}
