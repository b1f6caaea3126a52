part of runs

// A walk ends at the same place in the cycle, whichever lap it begins on.
pub proof fn same_walk(from: Int, steps: Int, size: Int) {
  require size > 0
  claim (from + steps).floor_mod(size) == (from.floor_mod(size) + steps).floor_mod(size)
}

proof fn one_lap_reaches(from: Int, place: Int, size: Int) {
  require 0 <= place < size
  claim (from + (place - from).floor_mod(size)).floor_mod(size) == place
}

// Walks back from `first` to where its run begins, which can't be before the gap.
proof fn stops_after_gap(marks: [Bool], gap: Int, first: Int, limit: Int) {
  require marks.size > 0, limit >= 0, gap < first, not is_marked(marks, gap)
  require every start in 0..marks.size {
    is_marked(marks, start - 1) or stops_within(marks, start, limit)
  }

  claim stops_within(marks, first, limit)
  decreases first - gap

  if is_marked(marks, first - 1) {
    stops_after_gap(marks, gap, first - 1, limit)
  } else {
    start = first.floor_mod(marks.size)
    prove every place in start..=start + limit {
      is_marked(marks, place) == is_marked(marks, first + (place - start))
    } by {
      same_walk(first, place - start, marks.size)
    }
  }
}

// If each run that begins in the first lap stops in time, so does any part of a run in any lap.
proof fn every_run_stops(marks: [Bool], gap: Int, limit: Int) {
  require 0 <= gap < marks.size, not marks[gap], limit >= 0
  require every start in 0..marks.size {
    is_marked(marks, start - 1) or stops_within(marks, start, limit)
  }

  claim every first: Int { stops_within(marks, first, limit) } by {
    lap_before = first - marks.size
    stops_after_gap(marks, lap_before + (gap - lap_before).floor_mod(marks.size), first, limit)
  }
}

// A run breaks every limit that's under its length.
proof fn run_exceeds(marks: [Bool], run: Run) {
  require marks.size > 0, is_too_long(marks, run, 0)
  claim if run.length is some(length) {
    length <= marks.size and every limit in 0..length { not never_exceeds(marks, limit) }
  }

  if run.length is some(length) {
    prove not is_marked(marks, run.first - 1 + marks.size)
    prove every limit in 0..length { not stops_within(marks, run.first, limit) }
  }
}

// Marks that went on past the limit would be part of a whole run that's too long.
proof fn none_is_longer(marks: [Bool], limit: Int) {
  require 0 < marks.size <= 1 << 56, limit >= 0
  require every run: Run { not is_too_long(marks, run, limit) }
  claim never_exceeds(marks, limit)

  prove not is_too_long(marks, Run { first: 0, length: none }, limit)

  if marks.find(false) is some(gap) {
    prove every first in 0..marks.size {
      is_marked(marks, first - 1) or stops_within(marks, first, limit)
    } by {
      one_lap_reaches(first, gap, marks.size)
      length = steps_to_gap(marks, first, (gap - first).floor_mod(marks.size))
      prove not is_too_long(marks, Run { first, length }, limit)
    }

    every_run_stops(marks, gap, limit)
  }
}

spec fn steps_to_gap(marks: [Bool], first: Int, most: Int) -> Int {
  decreases most
  claim 0 <= result <= max(most, 0)
  claim result >= most or not is_marked(marks, first + result)
  claim every place in first..first + result { is_marked(marks, place) }

  if most > 0 and is_marked(marks, first) {
    1 + steps_to_gap(marks, first + 1, most - 1)
  } else {
    0
  }
}
