part of breaches

// A rest that's really too short is either short by the clock too, or cut short by its change.
proof fn short_or_cut_short(
  schedule: Schedule,
  crew: Int,
  after: After,
  least: Int,
  found: [Breach],
) {
  require 0 <= crew < schedule.rosters.size
  require every breach: Breach {
    found.has(breach) == is_rest_breach(schedule, after, least, breach)
  }

  require (any breach in found { breach is :short_rest(_) })
    != always_rests(schedule.pattern, after, least)
  claim affects(found, crew) != gets_rest(schedule, crew, after, least)

  prove every breach in found { is_rest_breach(schedule, after, least, breach) }

  if not affects(found, crew) {
    prove every day in schedule.year.first_day..schedule.year.end_day {
      if is_owed_rest(schedule, crew, after, day) { real_rest(schedule, crew, day) >= least }
    } by {
      place = day - schedule.rosters[crew].origin
      prove not rest.is_short(
        schedule.pattern,
        after,
        place,
        rest.next_shift(schedule.pattern, place),
        least,
      )
      prove not found.has(:clock_change(crew, real_rest(schedule, crew, day)))
      prove not is_cut_short(schedule, crew, after, least, real_rest(schedule, crew, day))
    }
  }
}
