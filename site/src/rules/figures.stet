// The figures by which a crew's year is compared under two patterns.
import fields
import ./rest { After }
import ./runs
import ./schedule { Schedule }
import ./terms { Term }

pub table Measure | label: Str                 | is_duration: Bool | term: Term? {
  shifts          | "Shifts"                   | false             | none
  nights          | "Night shifts"             | false             | none
  minutes         | "Minutes in the year"      | false             | none
  week            | "Average week"             | true              | none
  rest            | "Shortest rest"            | true              | :rest
  recovery        | "Shortest after nights"    | true              | :recovery
  night_run       | "Nights in a row"          | false             | :night_run
  shift_run       | "Working days in a row"    | false             | :shift_run
  free_weekends   | "Free weekends"            | false             | :free_weekends
  weekend_run     | "Weekends worked in a row" | false             | :weekend_run
}

// A figure is absent if the pattern has no such crew, or the crew has no such shift to rest after.
pub type Figure = amount(Int) | endless | absent

pub fn figure(schedule: Schedule, crew: Int, measure: Measure) -> Figure {
  roster = schedule.rosters.get(crew) else return :absent
  match measure {
    :shifts => :amount(roster.shifts())
    :nights => :amount(roster.count(:night))
    :minutes => :amount(roster.minutes)
    :week => :amount(roster.minutes_per_week())
    :rest => shortest_rest(schedule, crew, :any_shift)
    :recovery => shortest_rest(schedule, crew, :last_night)
    :night_run => longest_run(schedule.pattern.marks([:night]))
    :shift_run => longest_run(schedule.pattern.marks([:early, :late, :night]))
    :free_weekends => :amount(roster.free_weekends())
    :weekend_run => longest_run(schedule.worked_weekends(crew))
  }
}

fn shortest_rest(schedule: Schedule, crew: Int, after: After) -> Figure {
  lengths = schedule.rests(crew, after).map(span => schedule.year.elapsed(span))
  :amount(lengths.min() else return :absent)
}

fn longest_run(marks: [Bool]) -> Figure { :amount(runs.longest(marks) else return :endless) }

pub type Trend = better | worse | neither
pub Trend is fields.Fields

// Only the council's terms say which way is better, so hours and counts of shifts are neither.
pub fn trend(measure: Measure, present: Figure, proposed: Figure) -> Trend {
  term = measure.term else return :neither
  rises = match (present, proposed) {
    (:amount(before), :amount(after)) if before != after => after > before
    (:amount(_), :endless) => true
    (:endless, :amount(_)) => false
    else => return :neither
  }

  if rises == term.is_minimum { :better } else { :worse }
}
