import zone

table posix_rule(clocks: Clocks) -> Str {
  :central_europe => "CET-1CEST,M3.5.0,M10.5.0/3"
  :western_europe => "GMT0BST,M3.5.0/1,M10.5.0"
  :eastern_europe => "EET-2EEST,M3.5.0/3,M10.5.0/4"
  :north_america  => "EST5EDT,M3.2.0,M11.1.0"
  :unchanging     => "UTC0"
}

test "each hour of the year is where the zone library puts it" {
  clocks = Clocks.all[each(0..5)]
  year = Year(each(2007, 2027, 2028, 2029), clocks)
  place = zone.parse_posix(posix_rule(clocks)) else panic("that's a rule")
  new_year = place.start_of_day(time.Date.from_day_number(year.first_day))
  for day in year.first_day..year.end_day {
    for hour in 0..6 {
      wall = zone.LocalTime {
        date: time.Date.from_day_number(day),
        time: time.TimeOfDay { hour, minute: 0, second: 0, ms: 0 },
      }

      moment = match place.to_moment(wall) {
        :unique(only) => only
        :ambiguous(first, _) => first
        :skipped(_, later) => later
      }

      span = Span {
        start: year.first_day * minutes_per_day,
        end: day * minutes_per_day + hour * 60,
      }

      expect year.elapsed(span) * 60_000 == (moment - new_year).ms()
    }
  }
}

test "weekdays agree with the calendar" (day: time.DayNumber) {
  expect weekday(day) == time.Date.from_day_number(day).weekday() - 1
}
