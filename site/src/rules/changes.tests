import ./samples { ShiftSketch, Sketch, drawable }

type Changes = List<Change> where it.size <= 12

// The page only offers the days, shifts and crews that a pattern has, and refuses a day that isn't
// a Monday, or a name or a letter that's taken.
fn as_offered(change: Change, pattern: Pattern) -> Change {
  match change {
    :paint(days, duty) =>
      :paint(days.map(day => day.floor_mod(pattern.days.size)), drawable(pattern.times, duty))
    :set_offset(crew, days) => :set_offset(crew.floor_mod(pattern.offsets.size), days)
    :describe(name, _, times) => :describe(name, pattern.first_monday, times)
    :set_shift(shift) => :set_shift(
      ShiftSketch {
        hours: shift.hours,
        is_night_shift: shift.is_night_shift,
        staffs_works: shift.staffs_works,
      }.shift(Int(shift.duty) - Int(Duty.added_1))
    )
    else => change
  }
}

test "no run of changes takes an offset out of its cycle" (sketch: Sketch, steps: Changes) {
  set_time_limit(120s)
  var pattern = sketch.pattern()
  for change in steps {
    pattern = changed(pattern, as_offered(change, pattern))
    expect pattern.offsets.all(offset => offset < pattern.days.size)
  }
}
