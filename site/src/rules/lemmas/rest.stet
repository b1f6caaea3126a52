part of rest

// The next shift is at most one cycle away, so that's as far as this has to look.
spec fn is_rested(pattern: Pattern, after: After, day: Int, least: Int) -> Bool {
  every next_day in day + 1..=day + pattern.days.size {
    not is_short(pattern, after, day, next_day, least)
  }
}

// A short rest on any day has its like in the first lap of the cycle.
proof fn repeats_first_lap(pattern: Pattern, after: After, day: Int, next_day: Int, least: Int) {
  require is_short(pattern, after, day, next_day, least)
  claim not is_rested(pattern, after, day.floor_mod(pattern.days.size), least)

  size = pattern.days.size
  first = day.floor_mod(size)
  runs.same_walk(day, 1, size)
  runs.same_walk(day, next_day - day, size)
  runs.same_walk(size, day, size)

  // The same shift comes round one cycle later, so the next can't be further off than that.
  prove duty_on(pattern, day + size) != :off
  prove every between in first + 1..first + (next_day - day) {
    duty_on(pattern, between) == :off
  } by {
    runs.same_walk(day, between - first, size)
  }

  prove is_short(pattern, after, first, first + (next_day - day), least)
}

proof fn one_lap_is_enough(pattern: Pattern, after: After, least: Int) {
  require every day in 0..pattern.days.size { is_rested(pattern, after, day, least) }
  claim every day: Int {
    every next_day: Int { not is_short(pattern, after, day, next_day, least) }
  } by {
    if is_short(pattern, after, day, next_day, least) {
      repeats_first_lap(pattern, after, day, next_day, least)
    }
  }
}

spec fn first_shift_in(pattern: Pattern, from: Int, to: Int) -> Int {
  decreases to - from
  claim from <= result <= max(from, to)
  claim result >= to or duty_on(pattern, result) != :off
  claim every day in from..result { duty_on(pattern, day) == :off }

  if from < to and duty_on(pattern, from) == :off {
    first_shift_in(pattern, from + 1, to)
  } else {
    from
  }
}

// Each day has the rest of its place in the first lap, moved along.
pub proof fn rest_repeats(pattern: Pattern, after: After, day: Int) {
  spec first = day.floor_mod(pattern.days.size)
  claim duty_on(pattern, day) == duty_on(pattern, first)
  claim applies(pattern, after, day) == applies(pattern, after, first)
  claim if duty_on(pattern, day) != :off {
    next_shift(pattern, day) - day == next_shift(pattern, first) - first
      and duty_on(pattern, next_shift(pattern, day)) == duty_on(pattern, next_shift(pattern, first))
  }

  size = pattern.days.size
  runs.same_walk(day, next_shift(pattern, day) - day, size)
  runs.same_walk(day, next_shift(pattern, first) - first, size)
}
