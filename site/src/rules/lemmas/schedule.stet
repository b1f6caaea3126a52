part of schedule

// Two weekends at the same place in the cycle have the same shifts around them.
proof fn weekend_repeats(pattern: Pattern, weekend: Weekend, day: Int, other: Int) {
  require day.floor_mod(pattern.days.size) == other.floor_mod(pattern.days.size)
  require weekends.is_free_of_nearby_shifts(pattern, weekend, day)
  claim weekends.is_free_of_nearby_shifts(pattern, weekend, other)

  prove every near in other - 7..other + 7 {
    not weekends.is_touched_by(pattern, weekend, other, near)
  } by {
    runs.same_walk(day, near - other, pattern.days.size)
    prove duty_on(pattern, near) == duty_on(pattern, day + (near - other))
  }
}

// A cycle is whole weeks, so its Saturdays come back to the same places in each lap.
proof fn week_repeats(pattern: Pattern, weekend: Weekend, crew: Int, week: Int) {
  require 0 <= crew < pattern.offsets.size
  claim has_weekend_off(pattern, weekend, crew, week)
    == has_weekend_off(pattern, weekend, crew, week.floor_mod(pattern.weeks()))

  day = 7 * week + 5 - pattern.offsets[crew]
  in_first_lap = 7 * week.floor_mod(pattern.weeks()) + 5 - pattern.offsets[crew]
  if weekends.is_free_of_nearby_shifts(pattern, weekend, day) {
    weekend_repeats(pattern, weekend, day, in_first_lap)
  }

  // And the other way round.
  if weekends.is_free_of_nearby_shifts(pattern, weekend, in_first_lap) {
    weekend_repeats(pattern, weekend, in_first_lap, day)
  }
}

proof fn one_lap_of_weekends(pattern: Pattern, weekend: Weekend, crew: Int, worked: [Bool]) {
  require 0 <= crew < pattern.offsets.size, worked.size == pattern.weeks()
  require every week, is_worked in worked {
    is_worked != has_weekend_off(pattern, weekend, crew, week)
  }

  claim every limit: Size {
    never_exceeds(worked, limit) == gets_weekends_off(pattern, weekend, crew, limit)
  } by {
    prove every first: Int {
      runs.stops_within(worked, first, limit)
        == any week in first..=first + limit { has_weekend_off(pattern, weekend, crew, week) }
    } by {
      prove every week in first..=first + limit {
        is_marked(worked, week) != has_weekend_off(pattern, weekend, crew, week)
      } by {
        week_repeats(pattern, weekend, crew, week)
      }
    }
  }
}
