// Where a schedule breaks one of the council's terms. A term is kept if it has no breaches.
import ./load { Load, heaviest, never_loads_over }
import ./meaning {
  affects, gets_rest, has_no_repeats, is_breach, is_cut_short, is_rest_breach, keeps,
}
import ./nights { night_duties }
import ./pattern { Pattern }
import ./rest { After, Rest, always_rests, short_rests }
import ./runs { Run }
import ./schedule { Schedule, gets_weekends_off, is_owed_rest, real_rest, rest_from, rest_until }
import ./shifts { Duty, worked_duties }
import ./terms { Limit, Term, Terms }
import ./weekends { Weekend }
import ./year { winter_time }

part lemmas/breaches

// The first three are in the cycle itself, so they happen to every crew.
pub type Breach =
  | short_rest(Rest)
  | long_run(Run)
  | heavy_load(Load)
  | clock_change(crew: Int, minutes: Int)
  | few_weekends(crew: Int, free: Int)
  | weekend_run(crew: Int, length: Int?)

pub fn Breach.crew(self) -> Int? {
  match self {
    :clock_change(crew, _) | :few_weekends(crew, _) | :weekend_run(crew, _) => crew
    :short_rest(_) | :long_run(_) | :heavy_load(_) => none
  }
}

pub fn breaches(schedule: Schedule, term: Term, limit: Limit) -> List<Breach> {
  // Every breach is listed, once, and nothing else is.
  claim every breach: Breach {
    result.has(breach) == is_breach(schedule, term, limit, breach)
  }

  claim has_no_repeats(result)

  // So no crew's harm goes unreported, and no sound pattern is called broken.
  claim every crew in 0..schedule.rosters.size {
    affects(result, crew) != keeps(schedule, crew, term, limit)
  }

  claim result.is_empty()
    == every crew in 0..schedule.rosters.size { keeps(schedule, crew, term, limit) }

  match term {
    :rest => rest_breaches(schedule, :any_shift, limit)
    :recovery => rest_breaches(schedule, :last_night, limit)
    :night_run => run_breaches(schedule.pattern, night_duties(schedule.pattern.kinds), limit)
    :shift_run => run_breaches(schedule.pattern, worked_duties, limit)
    :free_weekends => free_weekend_breaches(schedule, limit)
    :weekend_run => weekend_run_breaches(schedule, limit)
    :seven_days => load_breaches(schedule.pattern, limit)
  }
}

fn rest_breaches(schedule: Schedule, after: After, least: Int) -> List<Breach> {
  claim every breach: Breach {
    result.has(breach) == is_rest_breach(schedule, after, least, breach)
  }

  claim has_no_repeats(result)
  claim every crew in 0..schedule.rosters.size {
    affects(result, crew) != gets_rest(schedule, crew, after, least)
  }

  var found = short_rests(schedule.pattern, after, least).map(rest => Breach.short_rest(rest))
  for crew in 0..schedule.rosters.size {
    invariant every breach: Breach {
      found.has(breach)
        == (is_rest_breach(schedule, after, least, breach) and (breach.crew() else -1) < crew)
    }

    invariant has_no_repeats(found)

    found += rests_cut_short(schedule, crew, after, least)
      .map(minutes => Breach.clock_change(crew, minutes))
  }

  prove every crew in 0..schedule.rosters.size {
    affects(found, crew) != gets_rest(schedule, crew, after, least)
  } by {
    short_or_cut_short(schedule, crew, after, least, found)
  }

  found
}

// A rest that's just long enough on paper falls short on the night when the clocks go forward.
fn rests_cut_short(schedule: Schedule, crew: Int, after: After, least: Int) -> List<Int> {
  require 0 <= crew < schedule.rosters.size
  claim every minutes in result { is_cut_short(schedule, crew, after, least, minutes) }
  claim every day in schedule.year.first_day..schedule.year.end_day {
    if is_owed_rest(schedule, crew, after, day)
        and real_rest(schedule, crew, day)
          < least
          <= rest_until(schedule, crew, day) - rest_from(schedule, crew, day) {
      any minutes in result { minutes == real_rest(schedule, crew, day) }
    }
  }

  claim has_no_repeats(result)

  spans = schedule.rests(crew, after)
  var found = List<Int>()
  for at, span in spans {
    invariant every seen in spans[..at] {
      real = winter_time(schedule.year, seen.end) - winter_time(schedule.year, seen.start)
      if real < least <= seen.end - seen.start {
        any minutes in found { minutes == real }
      }
    }

    minutes = schedule.year.elapsed(span)
    if minutes < least <= span.minutes() and not found.has(minutes) { found.push(minutes) }
  }

  found
}

fn run_breaches(pattern: Pattern, duties: [Duty], limit: Limit) -> List<Breach> {
  claim every breach: Breach {
    result.has(breach) == meaning.is_run_breach(pattern, duties, limit, breach)
  }

  claim has_no_repeats(result)
  claim every crew: Int {
    affects(result, crew) != meaning.never_runs_over(pattern, duties, limit)
  }

  runs.longer_than(pattern.marks(duties), limit).map(run => Breach.long_run(run))
}

fn free_weekend_breaches(schedule: Schedule, limit: Limit) -> List<Breach> {
  claim every breach: Breach {
    result.has(breach) == meaning.is_free_weekend_breach(schedule, limit, breach)
  }

  claim has_no_repeats(result)
  claim every crew in 0..schedule.rosters.size {
    affects(result, crew) == (meaning.free_weekends(schedule, crew) < limit)
  }

  var found = List<Breach>()
  for crew, roster in schedule.rosters {
    invariant every breach in found {
      meaning.is_free_weekend_breach(schedule, limit, breach) and (breach.crew() else -1) < crew
    }

    invariant every earlier in 0..crew {
      affects(found, earlier) == (meaning.free_weekends(schedule, earlier) < limit)
    }

    free = roster.free_weekends()
    if free < limit { found.push(:few_weekends(crew, free)) }
  }

  found
}

fn weekend_run_breaches(schedule: Schedule, limit: Limit) -> List<Breach> {
  spec pattern = schedule.pattern
  spec weekend = schedule.weekend
  claim every breach: Breach {
    result.has(breach) == meaning.is_weekend_run_breach(pattern, weekend, limit, breach)
  }

  claim has_no_repeats(result)
  claim every crew in 0..schedule.rosters.size {
    affects(result, crew) != gets_weekends_off(pattern, weekend, crew, limit)
  }

  var found = List<Breach>()
  for crew in 0..schedule.rosters.size {
    invariant every breach: Breach {
      found.has(breach)
        == (meaning.is_weekend_run_breach(pattern, weekend, limit, breach)
          and (breach.crew() else -1) < crew)
    }

    invariant every earlier in 0..crew {
      affects(found, earlier) != gets_weekends_off(pattern, weekend, earlier, limit)
    }

    longest = runs.longest(schedule.worked_weekends(crew))
    proof one_longest(pattern, weekend, crew, limit, longest)
    if longest is some(length) and length <= limit { continue }
    found.push(:weekend_run(crew, longest))
  }

  found
}

fn load_breaches(pattern: Pattern, limit: Limit) -> List<Breach> {
  claim every breach: Breach {
    result.has(breach) == meaning.is_load_breach(pattern, limit, breach)
  }

  claim result.size <= 1
  claim every crew: Int { affects(result, crew) != never_loads_over(pattern, limit) }

  most = heaviest(pattern)
  if most.minutes > limit { [:heavy_load(most)] } else { [] }
}

// How a schedule fares against one term.
pub data Verdict { key term: Term, limit: Limit?, breaches: List<Breach> }

pub fn Verdict.is_broken(self) -> Bool { not @breaches.is_empty() }

pub fn Verdict.is_broken_for(self, crew: Int) -> Bool {
  claim result == affects(@breaches, crew)

  @breaches.any(breach => breach.crew() is none or breach.crew() == crew)
}

// What the page prints beside a term.
pub type Standing = not_checked | kept | broken

pub fn Verdict.standing(self) -> Standing {
  if @limit is none { :not_checked } else if @is_broken() { :broken } else { :kept }
}

// How a schedule fares against all of the terms together.
pub type Overall = nothing_agreed | all_kept | some_broken(broken: Int, agreed: Int)

pub fn overall(found: [Verdict]) -> Overall {
  claim (result == :all_kept)
    == ((any verdict in found { verdict.standing() == :kept })
      and every verdict in found { not verdict.is_broken() })

  agreed = found.count(verdict => verdict.limit is not none)
  broken = found.count(verdict => verdict.is_broken())
  if agreed == 0 { return :nothing_agreed }
  if broken == 0 { :all_kept } else { :some_broken(broken, agreed) }
}

pub spec fn is_true_verdict(schedule: Schedule, verdict: Verdict) -> Bool {
  (term, listed, crews) = (verdict.term, verdict.breaches, schedule.rosters.size)
  limit = verdict.limit else return listed.is_empty() and verdict.standing() == :not_checked
  is_kept = every crew in 0..crews { keeps(schedule, crew, term, limit) }
  verdict.standing() == (if is_kept { :kept } else { :broken })
    and verdict.is_broken() != is_kept
    and (every crew in 0..crews { affects(listed, crew) != keeps(schedule, crew, term, limit) })
    and (every breach: Breach {
      listed.has(breach) == is_breach(schedule, term, limit, breach)
    })
    and has_no_repeats(listed)
}

// There's one for each term, in order, and it's against the limit that was agreed for that term.
pub spec fn are_true_verdicts(schedule: Schedule, terms: Terms, found: [Verdict]) -> Bool {
  found.size == Term.all.size and every i, verdict in found {
    verdict.term == Term.all[i]
      and verdict.limit == terms.limit(verdict.term)
      and is_true_verdict(schedule, verdict)
  }
}

pub fn verdicts(schedule: Schedule, terms: Terms) -> List<Verdict> {
  claim are_true_verdicts(schedule, terms, result)

  Term.all.map(term => {
    limit = terms.limit(term)
    Verdict {
      term,
      limit,
      breaches: if limit is some(agreed) { breaches(schedule, term, agreed) } else { [] },
    }
  })
}
