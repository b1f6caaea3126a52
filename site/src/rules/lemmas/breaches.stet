part of breaches

// A rest that's really too short is either short by the clock too, or cut short by its change.
proof fn short_or_cut_short(
  schedule: Schedule,
  crew: Int,
  after: After,
  least: Int,
  found: [Breach],
) {
  require 0 <= crew < schedule.rosters.size
  require every breach: Breach {
    found.has(breach) == is_rest_breach(schedule, after, least, breach)
  }

  require (any breach in found { breach is :short_rest(_) })
    != always_rests(schedule.pattern, after, least)
  claim affects(found, crew) != gets_rest(schedule, crew, after, least)

  prove every breach in found { is_rest_breach(schedule, after, least, breach) }

  if not affects(found, crew) {
    prove every day in schedule.year.first_day..schedule.year.end_day {
      if is_owed_rest(schedule, crew, after, day) { real_rest(schedule, crew, day) >= least }
    } by {
      place = day - schedule.rosters[crew].origin
      prove not rest.is_short(
        schedule.pattern,
        after,
        place,
        rest.next_shift(schedule.pattern, place),
        least,
      )
      prove not found.has(:clock_change(crew, real_rest(schedule, crew, day)))
      prove not is_cut_short(schedule, crew, after, least, real_rest(schedule, crew, day))
    }
  }
}

proof fn one_longest(pattern: Pattern, crew: Int, limit: Limit, longest: Int?) {
  require 0 <= crew < pattern.offsets.size
  require if longest is some(length) { 0 <= length <= pattern.weeks() }
  require every other: Size {
    gets_weekends_off(pattern, crew, other) == meaning.is_within(longest, other)
  }

  claim every breach: Breach {
    if breach is :weekend_run(named, quoted) and named == crew {
      meaning.is_weekend_run_breach(pattern, limit, breach)
        == (quoted == longest and not meaning.is_within(longest, limit))
    }
  } by {
    prove gets_weekends_off(pattern, crew, longest else 0) == (longest is not none)
    if breach is :weekend_run(_, some(count)) and 0 <= count <= pattern.weeks() {
      prove gets_weekends_off(pattern, crew, count) == meaning.is_within(longest, count)
    }
  }
}
