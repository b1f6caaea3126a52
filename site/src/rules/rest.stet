// The rest between one shift and the next. After the cycle's last shift comes its first.
import ./nights { counts_as_night, is_counted_as_night }
import ./pattern { Pattern, duty_on, ends_at, starts_at }
import ./runs
import ./shifts { Span }

part lemmas/rest

// The span ends before it starts if the two shifts overlap.
pub data Rest { day: Int, next_day: Int, span: Span }

// Which shifts a limit on rest applies after.
pub type After = any_shift | last_night

pub spec fn applies(pattern: Pattern, after: After, day: Int) -> Bool {
  after == :any_shift
    or (counts_as_night(pattern.kinds, duty_on(pattern, day))
      and not counts_as_night(pattern.kinds, duty_on(pattern, day + 1)))
}

// Both days have a shift, and no day between them does.
pub spec fn are_consecutive(pattern: Pattern, day: Int, next_day: Int) -> Bool {
  day < next_day
    and duty_on(pattern, day) != :off
    and duty_on(pattern, next_day) != :off
    and every between in day + 1..next_day { duty_on(pattern, between) == :off }
}

// The day of the shift that follows this day's.
pub spec fn next_shift(pattern: Pattern, day: Int) -> Int {
  opaque

  claim if duty_on(pattern, day) != :off {
    are_consecutive(pattern, day, result) and result <= day + pattern.days.size
  }

  proof runs.same_walk(pattern.days.size, day, pattern.days.size)

  first_shift_in(pattern, day + 1, day + pattern.days.size)
}

pub spec fn is_short(pattern: Pattern, after: After, day: Int, next_day: Int, least: Int) -> Bool {
  applies(pattern, after, day)
    and are_consecutive(pattern, day, next_day)
    and starts_at(pattern, next_day) - ends_at(pattern, day) < least
}

pub spec fn always_rests(pattern: Pattern, after: After, least: Int) -> Bool {
  every day: Int {
    every next_day: Int { not is_short(pattern, after, day, next_day, least) }
  }
}

pub fn rest_after(pattern: Pattern, after: After, day: Int) -> Rest? {
  claim (result is not none) == (duty_on(pattern, day) != :off and applies(pattern, after, day))
  claim if result is some(rest) {
    rest.day == day
      and are_consecutive(pattern, day, rest.next_day)
      and rest.span.start == ends_at(pattern, day)
      and rest.span.end == starts_at(pattern, rest.next_day)
  }

  shift = try pattern.shift(day)
  is_last_night = is_counted_as_night(pattern.kinds, pattern.duty(day))
    and not is_counted_as_night(pattern.kinds, pattern.duty(day + 1))
  if after == :last_night and not is_last_night { return none }
  days_off = runs.length_from(pattern.marks([:off]), day + 1) else panic("this day is worked")
  next_day = day + 1 + days_off
  next = pattern.shift(next_day) else panic("days off end with a shift")
  Rest { day, next_day, span: Span { start: shift.end, end: next.start } }
}

// A rest is named by the shift that it follows in the first lap, and runs up to the next one.
pub spec fn is_too_short(pattern: Pattern, after: After, rest: Rest, least: Int) -> Bool {
  0 <= rest.day < pattern.days.size
    and is_short(pattern, after, rest.day, rest.next_day, least)
    and rest.span.start == ends_at(pattern, rest.day)
    and rest.span.end == starts_at(pattern, rest.next_day)
}

// The rests in one cycle that are shorter than `least` minutes.
pub fn short_rests(pattern: Pattern, after: After, least: Int) -> List<Rest> {
  claim every rest: Rest {
    result.has(rest) == is_too_short(pattern, after, rest, least)
  }

  claim every later, rest in result {
    every earlier in 0..later { result[earlier].day < rest.day }
  }

  // If none is found, then there's none on any day at all, however often the cycle repeats.
  claim result.is_empty() == always_rests(pattern, after, least)

  var found = List<Rest>()
  for day in 0..pattern.days.size {
    invariant every rest in found { rest.day < day and is_too_short(pattern, after, rest, least) }
    invariant every rest: Rest {
      if rest.day < day and is_too_short(pattern, after, rest, least) { found.has(rest) }
    }

    invariant if found.is_empty() {
      every earlier in 0..day { is_rested(pattern, after, earlier, least) }
    }

    rest = rest_after(pattern, after, day) else continue
    if rest.span.minutes() < least { found.push(rest) }
  }

  if found.is_empty() {
    proof one_lap_is_enough(pattern, after, least)
  }

  found
}

// Under a pattern that passes, no two shifts are too close, whether or not one follows the other.
pub proof fn all_shifts_are_apart(pattern: Pattern, least: Int, day: Int, later: Int) {
  require least >= 0, always_rests(pattern, :any_shift, least)
  require Int.min_value() <= day < later <= Int.max_value()
  require duty_on(pattern, day) != :off, duty_on(pattern, later) != :off
  claim starts_at(pattern, later) - ends_at(pattern, day) >= least
  decreases later - day

  prove every between in day + 1..later {
    if duty_on(pattern, between) != :off {
      starts_at(pattern, later) - ends_at(pattern, day) >= least
    }
  } by {
    all_shifts_are_apart(pattern, least, day, between)
    all_shifts_are_apart(pattern, least, between, later)
  }
}
