// What it means to keep a term, and what counts as a breach of one. The claims about verdicts and
// figures are made of these, and the code uses none of them.
import ./breaches { Breach }
import ./load { is_heaviest, never_loads_over }
import ./nights { duties_that_count }
import ./pattern { Pattern, duty_on }
import ./rest { After, always_rests, is_too_short }
import ./runs { is_too_long }
import ./schedule { Schedule, gets_weekends_off, is_owed_rest, real_rest, rest_from, rest_until }
import ./shifts { Duty }
import ./terms { Term }
import ./weekends { Weekend }

pub spec fn keeps(schedule: Schedule, crew: Int, term: Term, limit: Int) -> Bool {
  require 0 <= crew < schedule.rosters.size

  night_duties = duties_that_count(schedule.pattern.kinds)
  match term {
    :rest => gets_rest(schedule, crew, :any_shift, limit)
    :recovery => gets_rest(schedule, crew, :last_night, limit)
    :night_run => never_runs_over(schedule.pattern, night_duties, limit)
    :shift_run => never_runs_over(schedule.pattern, all_but_off(), limit)
    :free_weekends => free_weekends(schedule, crew) >= limit
    :weekend_run => gets_weekends_off(schedule.pattern, schedule.weekend, crew, limit)
    :seven_days => never_loads_over(schedule.pattern, limit)
  }
}

// Whatever isn't a day off is a working day.
pub spec fn all_but_off() -> [Duty] { Duty.all.filter(duty => duty != :off) }

// No rest is short by the clock in any lap of the cycle, or in real minutes during the year.
pub spec fn gets_rest(schedule: Schedule, crew: Int, after: After, least: Int) -> Bool {
  always_rests(schedule.pattern, after, least)
    and every day in schedule.year.first_day..schedule.year.end_day {
      if is_owed_rest(schedule, crew, after, day) { real_rest(schedule, crew, day) >= least }
    }
}

pub spec fn never_runs_over(pattern: Pattern, duties: [Duty], limit: Int) -> Bool {
  every first: Int {
    any day in first..=first + limit { not duties.has(duty_on(pattern, day)) }
  }
}

pub spec fn free_weekends(schedule: Schedule, crew: Int) -> Int {
  require 0 <= crew < schedule.rosters.size

  schedule.rosters[crew].days.count(day => day.begins_free_weekend)
}

pub spec fn is_breach(schedule: Schedule, term: Term, limit: Int, breach: Breach) -> Bool {
  night_duties = duties_that_count(schedule.pattern.kinds)
  match term {
    :rest => is_rest_breach(schedule, :any_shift, limit, breach)
    :recovery => is_rest_breach(schedule, :last_night, limit, breach)
    :night_run => is_run_breach(schedule.pattern, night_duties, limit, breach)
    :shift_run => is_run_breach(schedule.pattern, all_but_off(), limit, breach)
    :free_weekends => is_free_weekend_breach(schedule, limit, breach)
    :weekend_run => is_weekend_run_breach(schedule.pattern, schedule.weekend, limit, breach)
    :seven_days => is_load_breach(schedule.pattern, limit, breach)
  }
}

pub spec fn is_rest_breach(schedule: Schedule, after: After, least: Int, breach: Breach) -> Bool {
  match breach {
    :short_rest(rest) => is_too_short(schedule.pattern, after, rest, least)
    :clock_change(crew, minutes) =>
      0 <= crew < schedule.rosters.size and is_cut_short(schedule, crew, after, least, minutes)
    else => false
  }
}

// One of the crew's rests is long enough by the clock, but really lasts only this many minutes.
pub spec fn is_cut_short(
  schedule: Schedule,
  crew: Int,
  after: After,
  least: Int,
  minutes: Int,
) -> Bool {
  any day in schedule.year.first_day..schedule.year.end_day {
    is_owed_rest(schedule, crew, after, day)
      and minutes == real_rest(schedule, crew, day)
      and minutes < least <= rest_until(schedule, crew, day) - rest_from(schedule, crew, day)
  }
}

pub spec fn is_run_breach(pattern: Pattern, duties: [Duty], limit: Int, breach: Breach) -> Bool {
  breach is :long_run(run) and is_too_long(pattern.days.map(duty => duties.has(duty)), run, limit)
}

pub spec fn is_free_weekend_breach(schedule: Schedule, limit: Int, breach: Breach) -> Bool {
  breach is :few_weekends(crew, free)
    and 0 <= crew < schedule.rosters.size
    and free == free_weekends(schedule, crew)
    and free < limit
}

pub spec fn is_weekend_run_breach(
  pattern: Pattern,
  weekend: Weekend,
  limit: Int,
  breach: Breach,
) -> Bool {
  breach is :weekend_run(crew, longest)
    and 0 <= crew < pattern.offsets.size
    and (if longest is some(length) { limit < length <= pattern.weeks() })
    and every other: Size {
      gets_weekends_off(pattern, weekend, crew, other) == is_within(longest, other)
    }
}

pub spec fn is_load_breach(pattern: Pattern, limit: Int, breach: Breach) -> Bool {
  breach is :heavy_load(most) and is_heaviest(pattern, most) and most.minutes > limit
}

// A run that never ends is within no limit.
pub spec fn is_within(length: Int?, limit: Int) -> Bool { length is some(count) and count <= limit }

// A breach in the cycle itself affects every crew.
pub spec fn affects(found: [Breach], crew: Int) -> Bool {
  any breach in found {
    match breach {
      :short_rest(_) | :long_run(_) | :heavy_load(_) => true
      :clock_change(named, _) | :few_weekends(named, _) | :weekend_run(named, _) => named == crew
    }
  }
}

pub spec fn has_no_repeats<T: Equal>(items: [T]) -> Bool {
  every later, item in items {
    every earlier in 0..later { items[earlier] != item }
  }
}
