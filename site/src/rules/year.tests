import zone
import ./samples { place_with }

test "each hour of the year is where the zone library puts it" {
  clocks = Clocks.all[each(0..5)]
  year = Year(each(2007, 2027, 2028, 2029), clocks)
  place = place_with(clocks)
  new_year = place.start_of_day(time.Date.from_day_number(year.first_day))
  for day in year.first_day..year.end_day {
    for hour in 0..6 {
      wall = zone.LocalTime {
        date: time.Date.from_day_number(day),
        time: time.TimeOfDay { hour, minute: 0, second: 0, ms: 0 },
      }

      moment = match place.to_moment(wall) {
        :unique(only) => only
        :ambiguous(first, _) => first
        :skipped(_, later) => later
      }

      span = Span {
        start: year.first_day * minutes_per_day,
        end: day * minutes_per_day + hour * 60,
      }

      expect year.elapsed(span) * 60_000 == (moment - new_year).ms()
    }
  }
}

test "weekdays agree with the calendar" (day: time.DayNumber) {
  expect weekday(day) == time.Date.from_day_number(day).weekday() - 1
}
