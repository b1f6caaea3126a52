fn from_day(day: Int) -> Stroke { Stroke(Spot { day, place: day, is_overhang: false }, :early) }

fn overhang_of(day: Int) -> Spot { Spot { day, place: day, is_overhang: true } }

fn drawn_days(stroke: Stroke) -> List<Int> {
  List.filled_by(14, day => day).filter(day => stroke.days().has(day))
}

test "an overhang's day is in a stroke only while the pointer is on it" {
  var stroke = from_day(4)
  stroke.enter_day(3)
  stroke.enter_overhang(overhang_of(1), 14)
  expect drawn_days(stroke) == [1, 2, 3, 4]
  stroke.leave_overhang()
  expect drawn_days(stroke) == [3, 4]
}

test "a click that slips onto an overhang, or a stroke from another week, leaves its day out" {
  first = each(2, 9)
  var stroke = from_day(first)
  stroke.enter_overhang(overhang_of(1), 14)
  expect drawn_days(stroke) == [first]
}
