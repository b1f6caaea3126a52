import ./samples { ShiftSketch, Sketch, drawable }

type Changes = List<Change> where it.size <= 12

// The page only offers the days, shifts and crews that a pattern has, and refuses a day that isn't
// a Monday, or a name or a letter that's taken.
fn as_offered(change: Change, pattern: Pattern) -> Change {
  match change {
    :paint(days, duty) =>
      :paint(days.map(day => day.floor_mod(pattern.days.size)), drawable(pattern.kinds, duty))
    :set_offset(crew, days) => :set_offset(crew.floor_mod(pattern.offsets.size), days)
    :turn(crew, days) => :turn(crew.floor_mod(pattern.offsets.size), days)
    :set_details(details) => :set_details(Details { ..details, first_monday: pattern.first_monday })
    :set_shift(shift) => :set_shift(
      ShiftSketch {
        hours: shift.hours,
        has_night_mark: shift.has_night_mark,
        staffs_works: shift.staffs_works,
      }.shift(Int(shift.duty) - Int(Duty.added_1))
    )
    :remove_shift(duty, heir) => {
      if pattern.kinds.added_shift(duty) is none { return :add_week }
      :remove_shift(duty, if heir != duty and pattern.kinds.has(heir) { heir } else { :off })
    }
    else => change
  }
}

test "no run of changes takes an offset out of its cycle" (sketch: Sketch, steps: Changes) {
  set_time_limit(120s)
  var pattern = sketch.pattern()
  for change in steps {
    pattern = changed(pattern, as_offered(change, pattern))
    expect pattern.offsets.all(offset => offset < pattern.days.size)
  }
}

type Place = Int where 0 <= it < 5

test "adding, editing or removing a shift leaves every other day's work alone" (
  sketch: Sketch,
  entered: ShiftSketch,
  place: Place,
  heir: Duty,
) {
  (before, shift) = (sketch.pattern(), entered.shift(place))
  edited = changed(before, :set_shift(shift))
  removed = changed(edited, as_offered(:remove_shift(shift.duty, heir), edited))
  expect edited.days == before.days and not removed.days.has(shift.duty)
  for day, duty in before.days {
    if duty == shift.duty { continue }
    for after in [edited, removed] {
      expect after.shift(day) == before.shift(day)
      expect after.kinds.label(after.days[day]) == before.kinds.label(duty)
    }
  }
}
