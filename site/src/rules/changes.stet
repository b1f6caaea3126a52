// The things that a member can do to a pattern. They're values, so that the page can show one
// while a drag is under way, and keep or drop it when that ends.
import time
import ./cover
import ./pattern { Pattern }
import ./shifts { AddedShift, Duty, Hours, ShiftKinds }
import ./templates { Template }

// What "Name and times" sets. Added shifts have a dialog and changes of their own.
pub data Details { name: Text, first_monday: time.Date, early: Hours, late: Hours, night: Hours }
  where night.suits_a_night()

pub type Change =
  | paint(days: List<Int>, duty: Duty)
  | add_week
  | remove_week
  | add_crew
  | remove_crew
  | set_offset(crew: Int, days: Int)
  | turn(crew: Int, days: Int)
  | stagger
  | set_details(Details)
  | set_shift(AddedShift)
  | remove_shift(duty: Duty, heir: Duty)
  | start_from(Template)
  | copy_of(Pattern)

pub fn changed(take pattern: Pattern, change: Change) -> Pattern {
  match change {
    :paint(days, duty) => for day in days { pattern.days[day] = duty }
    :add_week => pattern.add_week()
    :remove_week => pattern.remove_week()
    :add_crew => pattern.add_crew()
    :remove_crew => pattern.remove_crew()
    :set_offset(crew, days) => pattern.set_offset(crew, days)
    :turn(crew, days) => pattern.set_offset(crew, pattern.offsets[crew] + days % pattern.days.size)
    :stagger => pattern.offsets = cover.best_stagger(pattern)
    :set_details(Details { name, first_monday, early, late, night }) => return Pattern {
      ..pattern,
      name,
      first_monday,
      kinds: ShiftKinds { ..pattern.kinds, early, late, night },
    }
    :set_shift(shift) => pattern.set_shift(shift)
    :remove_shift(duty, heir) => pattern.remove_shift(duty, heir)
    :start_from(template) => return template.pattern(pattern.first_monday)
    :copy_of(other) => return other
  }

  pattern
}
