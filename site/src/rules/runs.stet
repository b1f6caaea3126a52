// Runs of marked places in a cycle, such as nights in a row. The place after the last is the first,
// so a run may cross the join.
part lemmas/runs

// `length` is none for a run that never ends, because the whole cycle is marked.
pub data Run { first: Int, length: Int? }

// The cycle repeats without end in both directions, so `place` may be any number.
pub spec fn is_marked(marks: [Bool], place: Int) -> Bool {
  marks.size > 0 and marks[place.floor_mod(marks.size)]
}

// Whether the marks from `first` on stop before there are more than `limit` of them.
pub spec fn stops_within(marks: [Bool], first: Int, limit: Int) -> Bool {
  any place in first..=first + limit { not is_marked(marks, place) }
}

pub spec fn never_exceeds(marks: [Bool], limit: Int) -> Bool {
  every first: Int { stops_within(marks, first, limit) }
}

// Whether these places are all marked, and the one on each side of them isn't.
pub spec fn is_whole_run(marks: [Bool], first: Int, length: Int) -> Bool {
  not is_marked(marks, first - 1)
    and not is_marked(marks, first + length)
    and every place in first..first + length { is_marked(marks, place) }
}

// A run is named by where it begins in the first lap.
pub spec fn is_too_long(marks: [Bool], run: Run, limit: Int) -> Bool {
  if run.length is some(length) {
    0 <= run.first < marks.size and length > limit and is_whole_run(marks, run.first, length)
  } else {
    run.first == 0 and every mark in marks { mark }
  }
}

// How many places in a row are marked, from `first` on. It's none if they never stop.
pub fn length_from(marks: [Bool], first: Int) -> Int? {
  claim (result is none) == every mark in marks { mark }
  claim if result is some(length) {
    0 <= length < marks.size
      and not is_marked(marks, first + length)
      and every place in first..first + length { is_marked(marks, place) }
  }

  for place in first..first + marks.size {
    invariant every earlier in first..place { is_marked(marks, earlier) }

    if not marks[place.floor_mod(marks.size)] { return place - first }
  }

  prove every i in 0..marks.size { marks[i] } by { one_lap_reaches(first, i, marks.size) }

  none
}

// Each whole run that's longer than the limit, once.
pub fn longer_than(marks: [Bool], limit: Size) -> List<Run> {
  require marks.size > 0
  claim result.is_empty() == never_exceeds(marks, limit)
  claim every run: Run { result.has(run) == is_too_long(marks, run, limit) }
  claim every later, run in result {
    every earlier in 0..later { result[earlier].first < run.first }
  }

  gap = marks.find(false) else return [Run { first: 0, length: none }]
  var found = List<Run>()
  for first in 0..marks.size {
    invariant found.is_empty() == every earlier in 0..first {
      is_marked(marks, earlier - 1) or stops_within(marks, earlier, limit)
    }

    if marks[(first - 1).floor_mod(marks.size)] { continue }
    length = length_from(marks, first) else panic("place {gap} isn't marked")
    if length > limit { found.push(Run { first, length }) }
  }

  if found.is_empty() {
    proof every_run_stops(marks, gap, limit)
  }

  found
}

// The length of the longest run, which is none if it never ends.
pub fn longest(marks: [Bool]) -> Int? {
  claim (result is none) == every mark in marks { mark }
  claim if result is some(length) { 0 <= length <= marks.size }
  claim every limit: Size {
    never_exceeds(marks, limit) == (result is some(length) and length <= limit)
  }

  all = longer_than(marks, 0)
  var most = 0
  for at, run in all {
    invariant every seen in all[..at] { seen.length is some(length) and length <= most }

    proof run_exceeds(marks, run)
    most = max(most, try run.length)
  }

  proof none_is_longer(marks, most)
  most
}
