// Whether the crews, between them, keep the works staffed round the clock.
import ./pattern { Offset, Pattern }
import ./shifts { Span, minutes_per_day }

// The times when no crew staffs the works, in one cycle from the pattern's first Monday.
pub fn gaps(pattern: Pattern) -> List<Span> {
  cycle_end = pattern.days.size * minutes_per_day
  var found = List<Span>(), staffed_until = 0
  for shift in staffing_shifts(pattern).sorted_by(shift => shift.start) {
    if shift.start >= cycle_end { break }
    if shift.start > staffed_until { found.push(Span { start: staffed_until, end: shift.start }) }
    staffed_until = max(staffed_until, shift.end)
  }

  if staffed_until < cycle_end { found.push(Span { start: staffed_until, end: cycle_end }) }
  found
}

// This begins two days early, since the last cycle's shifts run on into this one.
fn staffing_shifts(pattern: Pattern) -> List<Span> {
  var shifts = List<Span>()
  for day in -2..pattern.days.size {
    for offset in pattern.offsets {
      if not pattern.kinds.staffs_works(pattern.duty(day - offset)) { continue }
      if pattern.shift(day - offset) is some(shift) { shifts.push(shift.days_later(offset)) }
    }
  }

  shifts
}

pub fn unstaffed_minutes(pattern: Pattern) -> Int { gaps(pattern).sum(gap => gap.minutes()) }

// Leaves the first crew where it is, and spaces the others at whichever equal step leaves the
// least time unstaffed. Whole weeks win a tie, since they give every crew the same weekends.
pub fn best_stagger(pattern: Pattern) -> List<Offset> {
  size = pattern.days.size
  crews = pattern.offsets.size
  var trial = copy pattern
  best = List.filled_by(size, step => step).min_by(step => {
    trial.offsets = staggered(pattern, step)
    (unstaffed_minutes(trial), step % 7 != 0, (step * crews - size).abs())
  })

  staggered(pattern, best else panic("a cycle has days"))
}

fn staggered(pattern: Pattern, step: Int) -> List<Offset> {
  List.filled_by(
    pattern.offsets.size,
    crew => Offset((pattern.offsets[0] + crew * step) % pattern.days.size),
  )
}
