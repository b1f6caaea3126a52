import zone
import ./samples { place_with }

test "each hour of the year is where the zone library puts it" {
  clocks = Clocks.all[each(0..5)]
  year = Year(each(2007, 2027, 2028, 2029), clocks)
  place = place_with(clocks)
  new_year = place.start_of_day(time.Date.from_day_number(year.first_day))
  for day in year.first_day..year.end_day {
    for hour in 0..6 {
      wall = zone.LocalTime {
        date: time.Date.from_day_number(day),
        time: time.TimeOfDay { hour, minute: 0, second: 0, ms: 0 },
      }

      moment = match place.to_moment(wall) {
        :unique(only) => only
        :ambiguous(first, _) => first
        :skipped(_, later) => later
      }

      span = Span {
        start: year.first_day * minutes_per_day,
        end: day * minutes_per_day + hour * 60,
      }

      expect year.elapsed(span) * 60_000 == (moment - new_year).ms()
    }
  }
}

test "every year that can be chosen has its days and its clock changes" {
  set_time_limit(120s)
  clocks = Clocks.all[each(0..5)]
  place = place_with(clocks)
  for number in 2007..=9998 {
    year = Year(number, clocks)
    expect time.Date.from_day_number(year.first_day) == time.Date { year: number, month: 1, day: 1 }
    expect time.Date.from_day_number(year.end_day - 1)
      == time.Date { year: number, month: 12, day: 31 }
    expect (year.summer is none) == (clocks == :unchanging)
    changes = year.summer else continue
    hours = [changes.begins, changes.ends, changes.next_begins].map(minute => {
      day = minute / minutes_per_day
      midnights =
        [day, day + 1].map(each_day => place.start_of_day(time.Date.from_day_number(each_day)))
      midnights[1] - midnights[0]
    })

    expect hours == [23h, 25h, 23h]
  }
}

test "weekdays agree with the calendar" (day: time.DayNumber) {
  expect weekday(day) == time.Date.from_day_number(day).weekday() - 1
}
