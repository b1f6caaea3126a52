// A shift pattern is one cycle of whole weeks, which every crew works from its own offset.
import json { Json }
import time
import ./shifts { AddedShift, Duty, ShiftKinds, Span, minutes_per_day }

pub const max_weeks = 16
pub const crew_names = ["A", "B", "C", "D", "E", "F", "G", "H"]
pub const max_crews = 8

// How many days after the pattern's first Monday a crew begins the cycle.
pub type Offset = Int where 0 <= it < max_weeks * 7

pub data Pattern {
  name: Text,
  days: List<Duty>,
  kinds: ShiftKinds,
  offsets: List<Offset>,
  first_monday: time.Date,
}
  where 7 <= days.size <= max_weeks * 7
    and days.size % 7 == 0
    and 1 <= offsets.size <= max_crews
    and offsets.all(offset => offset < days.size)
    and days.all(duty => kinds.has(duty))
    and first_monday.weekday() == 1

pub Pattern is Json {
  version = 2
  kinds as "times"

  // Going round the cycle leaves each crew with the shifts that it had.
  fn upgrade(take old: PatternV1) -> Pattern {
    size = old.days.size
    Pattern {
      name: old.name,
      days: old.days,
      kinds: old.kinds,
      offsets: old.offsets.map(offset => Offset(offset % size)),
      first_monday: old.first_monday,
    }
  }
}

// What a browser may have kept from a file that it opened when an offset could pass the cycle's
// end.
data PatternV1 {
  name: Text,
  days: List<Duty>,
  kinds: ShiftKinds,
  offsets: List<Offset>,
  first_monday: time.Date,
}
  where 7 <= days.size <= max_weeks * 7
    and days.size % 7 == 0
    and 1 <= offsets.size <= max_crews
    and days.all(duty => kinds.has(duty))
    and first_monday.weekday() == 1

pub PatternV1 is Json { kinds as "times" }

pub fn Pattern.weeks(self) -> Int { @days.size / 7 }

// The cycle repeats without end in both directions, so `day` may be any number.
pub fn Pattern.duty(self, day: Int) -> Duty { @days[day.floor_mod(@days.size)] }

// Which days of the cycle have one of these duties.
pub fn Pattern.marks(self, duties: [Duty]) -> List<Bool> { @days.map(duty => duties.has(duty)) }

pub fn Pattern.shift(self, day: Int) -> Span? {
  // No shift that's drawn, added or not, is ever taken for a day off.
  claim (result is none) == (duty_on(self, day) == :off)

  (try @kinds.span(@duty(day))).days_later(day)
}

// Adds a week of days off at the end of the cycle. An edit that broke the `where` above would
// panic, so this one and those below claim that they never do.
pub fn Pattern.add_week(edit self) {
  claim never panics

  if @weeks() < max_weeks { @days += List.filled(7, Duty.off) }
}

// Takes away the last week. An offset that no longer fits goes round the shorter cycle.
pub fn Pattern.remove_week(edit self) {
  claim never panics

  if @weeks() == 1 { return }
  size = @days.size - 7
  @offsets = @offsets.map(offset => Offset(offset % size))
  @days.truncate(size)
}

// The new crew follows the last by as much as that one follows the one before it.
pub fn Pattern.add_crew(edit self) {
  claim never panics

  count = @offsets.size
  if count == max_crews { return }
  last = @offsets[count - 1]
  step = if count == 1 { 7 } else { last - @offsets[count - 2] }
  @offsets.push((last + step).floor_mod(@days.size))
}

pub fn Pattern.remove_crew(edit self) {
  claim never panics

  if @offsets.size > 1 { _ = @offsets.pop() }
}

pub fn Pattern.set_offset(edit self, crew: Int, days: Int) {
  require 0 <= crew < @offsets.size
  claim never panics

  @offsets[crew] = days.floor_mod(@days.size)
}

// Adds a shift, or puts it in place of the one that has its duty.
pub fn Pattern.set_shift(edit self, shift: AddedShift) {
  claim self == Pattern { ..old self, kinds: @kinds }
  claim @kinds.added_shift(shift.duty) == shift
  claim every other: Duty {
    other == shift.duty or is_same_work(old @kinds, @kinds, other)
  }

  var added = copy @kinds.added
  if added.find_where(other => other.duty == shift.duty) is some(at) {
    added[at] = shift
  } else {
    added.push(shift)
  }

  @kinds = ShiftKinds { ..@kinds, added }
}

// Removes an added shift, and gives its days to `heir`.
pub fn Pattern.remove_shift(edit self, duty: Duty, heir: Duty) {
  require @kinds.added_shift(duty) is not none, @kinds.has(heir), heir != duty
  claim self == Pattern { ..old self, days: @days, kinds: @kinds }
  claim not @kinds.has(duty) and @days.size == old @days.size
  claim every day, was in old @days {
    @days[day] == if was == duty { heir } else { was }
  }

  claim every other: Duty { other == duty or is_same_work(old @kinds, @kinds, other) }

  @days = @days.map(drawn => if drawn == duty { heir } else { drawn })
  @kinds = ShiftKinds { ..@kinds, added: @kinds.added.filter(shift => shift.duty != duty) }
}

// A day that has this duty is worked at the same time under both, and counts in the same way.
spec fn is_same_work(before: ShiftKinds, after: ShiftKinds, duty: Duty) -> Bool {
  after.span(duty) == before.span(duty) and after.added_shift(duty) == before.added_shift(duty)
}

// The claims about rest and weekends are made of these three, whose numbers have no limit.
pub spec fn duty_on(pattern: Pattern, day: Int) -> Duty {
  pattern.days[day.floor_mod(pattern.days.size)]
}

pub spec fn starts_at(pattern: Pattern, day: Int) -> Int {
  day * minutes_per_day + (pattern.kinds.span(duty_on(pattern, day))?.start else 0)
}

pub spec fn ends_at(pattern: Pattern, day: Int) -> Int {
  day * minutes_per_day + (pattern.kinds.span(duty_on(pattern, day))?.end else 0)
}
