import json
import test_tabs { BrowserTab, css }
import ../helpers { open, open_cycle }
import ../rules/review { example }
import ../rules/roster { unroll }
import ../rules/samples { drawn, hours, unusual_times }
import ../rules/shifts { Duty }
import ../rules/year { Year }

with test_tabs

fn dates(tab: BrowserTab, month: Int, class: Str) -> Text {
  tab.texts(css("[data-month='{month}'] .{class}")).join(" ")
}

test "each crew's shifts and free weekends fall on the right dates" {
  tab = open_cycle("EEEEL-- ---NN--", offsets: [0, 7])
  tab.click("Unroll the year")
  expect dates(tab, 1, "duty-night") == "1 14 15 28 29"
  expect dates(tab, 1, "free") == "9 10 23 24"

  // That's 104 earlies, 26 lates and 53 nights.
  expect tab.texts(css(".year dd")) == ["183", "1,464 h", "28 h 05", "26 of 52"]
  tab.click("Crew B")
  expect dates(tab, 1, "duty-late") == "1 15 29"
  expect dates(tab, 8, "free") == "1 14 15 28 29"
  expect tab.texts(css(".month h3 small"))[..2] == ["120 h", "112 h"]
}

test "the sum shows the nights on which the clocks change" {
  tab = open_cycle("E----N- -------")
  tab.click("Unroll the year")
  expect tab.texts(css(".sum td")).chunks(4).map(row => row.join("|")) == [
    "Early|26|480|12,480",
    "Night|25|480|12,000",
    "Night, clock change|1|540|540",
    "Total|52||25,020",
  ]
  tab.type("Clocks", "No clock changes")
  expect tab.texts(css(".sum td")).last() == "24,960"
}

test "another year carries the same cycle on" {
  tab = open_cycle("EEEEL-- ---NN--")
  tab.click("Unroll the year")
  for text in ["2028", "28"] {
    tab.type("Year", text)
    tab.press("enter")
  }

  expect dates(tab, 2, "duty-early") == "1 2 3 14 15 16 17 28 29"
  expect tab.texts(css(".year dd")).last() == "26 of 53"
}

test "a refused year gets advice, and the old one comes back" {
  tab = open()
  tab.click("Unroll the year")
  tab.type("Year", each("2006", "9999", "2028.5", ""))
  tab.press("tab")
  expect helpers.toasts(tab) == ["Give a year from 2007 to 9998."]
  expect tab.value("Year") == "2027" and tab.is_disabled("Undo")
}

test "a year can be typed in Arabic digits" {
  tab = open()
  tab.click("Unroll the year")
  tab.type("Year", "٢٠٢٨")
  tab.press("enter")
  expect tab.value("Year") == "2028" and tab.is_visible("Crew A in 2028")
}

test "the advice is what YearNumber itself gives" {
  expect json.decode<YearNumber>("0") fails json.Error { reason: year_advice, .. }
}

test "a crew that the other pattern lacks gives way to its last" {
  tab = open_cycle("EEEEE--")
  tab.click("Unroll the year")
  tab.click(css("[data-side=present]"))
  tab.click("Crew D")
  tab.click(css("[data-side=proposed]"))
  expect tab.is_visible("Crew A in 2027")
}

test "Sunday's night shows on the calendar, even if it begins after a free weekend" {
  var proposed = drawn("NNNN--N")
  proposed.times.night = hours(0, 8)
  tab = open(review: Review { ..example(2027), proposed })
  tab.click("Unroll the year")
  expect tab.attribute(css("[aria-label^='10 January']"), "aria-label")
    == "10 January 2027: Free weekend, then Night, 8 h"
}

test "the calendar names every shift that's counted, whatever its weekday and hours" {
  set_time_limit(120s)
  var proposed = drawn("E---L-- -N-----", offsets: [0, 1, 2, 3, 4, 5, 6])
  proposed.times = unusual_times()[each(0..unusual_times().size)]
  tab = open(review: Review { ..example(2027), proposed })
  tab.click("Unroll the year")
  for crew in 0..7 {
    tab.click("Crew {crew_names[crew]}")
    counted = unroll(proposed, crew, Year(2027, :central_europe))
    for duty in [Duty.early, :late, :night] {
      expect tab.count(css(".date[aria-label*='{proposed.times.label(duty)}, ']"))
        == counted.count(duty)
    }
  }
}
