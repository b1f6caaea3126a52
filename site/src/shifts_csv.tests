import test_tabs { css }
import ./helpers { click_through, open, proposed_figure }
import ./rules/samples { Sketch, drawn, hours, long_day, midnight }
import ./rules/shifts { AddedShift }
import ./rules/weekends { saturday_and_sunday }
import ./rules/year { Year }

with test_tabs

data ListedShift { crew: Text, day: Text, start: Text, end: Text, minutes: Int }

ListedShift is csv.Csv {
  crew as "Crew"
  day as "Day"
  start as "Start"
  end as "End"
  minutes as "Minutes"
}

test "the listed shifts add up to each crew's yearly minutes" {
  tab = open()
  tab.click("Unroll the year")
  tab.click("All crews’ shifts as CSV")
  shifts = csv.decode<ListedShift>(tab.downloads()[0].text(), ',')
  for crew in crew_names[..4] {
    tab.click("Crew {crew}")
    total = shifts.filter(shift => shift.crew == crew).sum(shift => shift.minutes)
    expect tab.texts(css(".sum td")).last() == total.with_commas()
  }

  expect shifts.sum(shift => shift.minutes) == 365 * 24 * 60
  expect shifts.has(ListedShift {
    crew: "A",
    day: "2027-03-27",
    start: "2027-03-27 22:00",
    end: "2027-03-28 06:00",
    minutes: 420,
  })
}

test "Sunday's night from 00:00 is listed as worked on Monday" {
  var pattern = drawn("------N")
  pattern.kinds.night = hours(0, 8)
  expect shifts_as_csv(Schedule(pattern, Year(2027, :central_europe), saturday_and_sunday))
      .lines()[1]
    == "A,2027-01-03,Night,2027-01-04 00:00,2027-01-04 08:00,480"
}

test "a shift from midnight is worked on the next day only if it's marked as a night" {
  (has_night_mark, start_day, free) = each((true, "2027-01-02", "✕ 0"), (false, "2027-01-01", "52"))
  tab = helpers.open_proposal(drawn("----X--", added: [AddedShift { ..midnight, has_night_mark }]))
  click_through(tab, ["Unroll the year", "All crews’ shifts as CSV", "Compare"])
  expect tab.downloads()[0].text().lines()[1]
    == "A,2027-01-01,Midnight,{start_day} 00:00,{start_day} 08:00,480"
  expect (proposed_figure(tab, :nights), proposed_figure(tab, :minutes)) == ("53", "25,440")
  expect proposed_figure(tab, :free_weekends) == free
}

test "a shift's name is safe to open in a spreadsheet" {
  pattern = drawn("D------", added: [AddedShift { ..long_day, name: "=Früh, lang" }])
  text = shifts_as_csv(Schedule(pattern, Year(2027, :unchanging), saturday_and_sunday))
  expect text.starts_with("\u{feff}Crew,") and text.contains(`"'=Früh, lang"`)
}

fn listed_minute(text: Str) -> Int {
  moment = time.parse("{text.replace(" ", "T")}:00Z") else panic("{text} has no date")
  moment.ms() / 60_000
}

// 2029 begins and ends on a Monday, so no shift of another year touches its weekends.
test "the listed starts and ends give each crew's minutes and free weekends" (sketch: Sketch) {
  set_time_limit(120s)
  schedule = Schedule(sketch.pattern(), Year(2029, :unchanging), saturday_and_sunday)
  listed = csv.decode<ListedShift>(shifts_as_csv(schedule), ',')
  for crew, roster in schedule.rosters {
    spans = listed
      .filter(shift => shift.crew == crew_names[crew])
      .map(shift => (listed_minute(shift.start), listed_minute(shift.end)))
    expect spans.sum(((start, end)) => end - start) == roster.minutes
    for day in roster.saturdays() {
      saturday = Int(day.number) * 24 * 60
      expect day.begins_free_weekend
        == spans.all(((start, end)) => end <= saturday or start >= saturday + 48 * 60)
    }
  }
}
