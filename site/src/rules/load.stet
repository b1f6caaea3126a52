// The hours that are drawn on seven consecutive days, which may cross the join.
import ./pattern { Pattern, duty_on, ends_at, starts_at }
import ./runs

pub data Load { first: Int, minutes: Int }

// Each shift counts whole and by the clock, on the day that it's drawn on.
pub spec fn load_from(pattern: Pattern, first: Int) -> Int {
  [0, 1, 2, 3, 4, 5, 6].sum(day => ends_at(pattern, first + day) - starts_at(pattern, first + day))
}

pub spec fn never_loads_over(pattern: Pattern, most: Int) -> Bool {
  every first: Int { load_from(pattern, first) <= most }
}

// No seven days in any lap are heavier, and none that begin earlier in the cycle are as heavy.
pub spec fn is_heaviest(pattern: Pattern, load: Load) -> Bool {
  0 <= load.first < pattern.days.size
    and load.minutes == load_from(pattern, load.first)
    and never_loads_over(pattern, load.minutes)
    and every earlier in 0..load.first { load_from(pattern, earlier) < load.minutes }
}

pub fn heaviest(pattern: Pattern) -> Load {
  claim is_heaviest(pattern, result)

  var most = Load { first: 0, minutes: minutes_from(pattern, 0) }
  for first in 1..pattern.days.size {
    minutes = minutes_from(pattern, first)
    if minutes > most.minutes { most = Load { first, minutes } }
  }

  prove every first: Int { load_from(pattern, first) <= most.minutes } by {
    load_repeats(pattern, first)
  }

  most
}

fn minutes_from(pattern: Pattern, first: Int) -> Int {
  claim result == load_from(pattern, first)

  [0, 1, 2, 3, 4, 5, 6].sum(day => pattern.shift(first + day)?.minutes() else 0)
}

// Seven days in any lap have their like in the first.
proof fn load_repeats(pattern: Pattern, first: Int) {
  claim load_from(pattern, first) == load_from(pattern, first.floor_mod(pattern.days.size))

  size = pattern.days.size
  prove every day in 0..7 {
    duty_on(pattern, first + day) == duty_on(pattern, first.floor_mod(size) + day)
  } by {
    runs.same_walk(first, day, size)
  }
}
