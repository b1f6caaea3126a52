part of breaches

// A rest that's really too short is either short by the clock too, or cut short by its change.
proof fn short_or_cut_short(
  schedule: Schedule,
  crew: Int,
  after: After,
  least: Int,
  found: [Breach],
) {
  require 0 <= crew < schedule.rosters.size
  require every breach: Breach {
    found.has(breach) == is_rest_breach(schedule, after, least, breach)
  }

  require (any breach in found { breach is :short_rest(_) })
    != always_rests(schedule.pattern, after, least)
  claim affects(found, crew) != gets_rest(schedule, crew, after, least)

  if not affects(found, crew) {
    prove every day in schedule.year.first_day..schedule.year.end_day {
      if is_owed_rest(schedule, crew, after, day) { real_rest(schedule, crew, day) >= least }
    } by {
      prove not found.has(:clock_change(crew, real_rest(schedule, crew, day)))
    }
  }
}

// Only one length is within just those limits that a crew keeps, so it has at most one such breach.
proof fn one_longest(pattern: Pattern, weekend: Weekend, crew: Int, limit: Limit, longest: Int?) {
  require 0 <= crew < pattern.offsets.size
  require if longest is some(length) { 0 <= length <= pattern.weeks() }
  require every other: Size {
    gets_weekends_off(pattern, weekend, crew, other) == meaning.is_within(longest, other)
  }

  claim every breach: Breach {
    if breach is :weekend_run(named, quoted) and named == crew {
      meaning.is_weekend_run_breach(pattern, weekend, limit, breach)
        == (quoted == longest and not meaning.is_within(longest, limit))
    }
  }
}
