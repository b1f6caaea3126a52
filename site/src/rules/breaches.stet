// Where a schedule breaks one of the council's terms. A term is kept if it has no breaches.
import ./pattern { Pattern, duty_on }
import ./rest { After, Rest, always_rests, short_rests }
import ./runs { Run }
import ./schedule { Schedule, gets_weekends_off }
import ./shifts { Duty }
import ./terms { Limit, Term, Terms }

// The first two are in the cycle itself, so they happen to every crew.
pub type Breach =
  | short_rest(Rest)
  | long_run(Run)
  | clock_change(crew: Int, minutes: Int)
  | few_weekends(crew: Int, free: Int)
  | weekend_run(crew: Int, length: Int?)

pub fn Breach.crew(self) -> Int? {
  match self {
    :clock_change(crew, _) | :few_weekends(crew, _) | :weekend_run(crew, _) => crew
    :short_rest(_) | :long_run(_) => none
  }
}

pub fn breaches(schedule: Schedule, term: Term, limit: Limit) -> List<Breach> {
  spec pattern = schedule.pattern
  spec is_kept = result.is_empty()
  claim match term {
    :rest => if is_kept { always_rests(pattern, :any_shift, limit * 60) }
    :recovery => if is_kept { always_rests(pattern, :last_night, limit * 60) }
    :night_run => is_kept == never_runs_over(pattern, [:night], limit)
    :shift_run => is_kept == never_runs_over(pattern, [:early, :late, :night], limit)
    :free_weekends => is_kept == every roster in schedule.rosters {
      roster.days.count(day => day.begins_free_weekend) >= limit
    }
    :weekend_run => is_kept
      == every crew in 0..pattern.offsets.size { gets_weekends_off(pattern, crew, limit) }
  }

  match term {
    :rest => rest_breaches(schedule, :any_shift, limit * 60)
    :recovery => rest_breaches(schedule, :last_night, limit * 60)
    :night_run => run_breaches(schedule.pattern, [:night], limit)
    :shift_run => run_breaches(schedule.pattern, [:early, :late, :night], limit)
    :free_weekends => free_weekend_breaches(schedule, limit)
    :weekend_run => weekend_run_breaches(schedule, limit)
  }
}

pub spec fn never_runs_over(pattern: Pattern, duties: [Duty], limit: Int) -> Bool {
  every first: Int {
    any day in first..=first + limit { not duties.has(duty_on(pattern, day)) }
  }
}

// A rest that's just long enough on paper falls short on the night when the clocks go forward.
fn rest_breaches(schedule: Schedule, after: After, least: Int) -> List<Breach> {
  claim if result.is_empty() { always_rests(schedule.pattern, after, least) }

  var in_spring = List<Breach>()
  for crew in 0..schedule.rosters.size {
    for span in schedule.rests(crew, after) {
      minutes = schedule.year.elapsed(span)
      if minutes < least <= span.minutes() { in_spring.push(:clock_change(crew, minutes)) }
    }
  }

  short_rests(schedule.pattern, after, least).map(rest => Breach.short_rest(rest)) + in_spring
}

fn run_breaches(pattern: Pattern, duties: [Duty], limit: Limit) -> List<Breach> {
  claim result.is_empty() == never_runs_over(pattern, duties, limit)

  runs.longer_than(pattern.marks(duties), limit).map(run => Breach.long_run(run))
}

fn free_weekend_breaches(schedule: Schedule, limit: Limit) -> List<Breach> {
  var found = List<Breach>()
  for crew, roster in schedule.rosters {
    free = roster.free_weekends()
    if free < limit { found.push(:few_weekends(crew, free)) }
  }

  found
}

fn weekend_run_breaches(schedule: Schedule, limit: Limit) -> List<Breach> {
  var found = List<Breach>()
  for crew in 0..schedule.rosters.size {
    longest = runs.longest(schedule.worked_weekends(crew))
    if longest is some(length) and length <= limit { continue }
    found.push(:weekend_run(crew, longest))
  }

  found
}

// How a schedule fares against one term.
pub data Verdict { key term: Term, limit: Limit?, breaches: List<Breach> }

pub fn Verdict.is_broken(self) -> Bool { not @breaches.is_empty() }

pub fn Verdict.is_broken_for(self, crew: Int) -> Bool {
  @breaches.any(breach => breach.crew() is none or breach.crew() == crew)
}

pub fn verdicts(schedule: Schedule, terms: Terms) -> List<Verdict> {
  Term.all.map(term => {
    limit = terms.limit(term)
    Verdict {
      term,
      limit,
      breaches: if limit is some(agreed) { breaches(schedule, term, agreed) } else { [] },
    }
  })
}
