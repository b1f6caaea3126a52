import json
import test_tabs { BrowserTab, css }
import ../helpers { open, open_cycle }
import ../rules/review { example }
import ../rules/roster { unroll }
import ../rules/samples { between, drawn, hours, three_shifts, unusual_shifts }
import ../rules/shifts { Duty }
import ../rules/weekends { saturday_and_sunday }
import ../rules/year { Year }

with test_tabs

fn dates(tab: BrowserTab, month: Int, class: Str) -> Text {
  tab.texts(css("[data-month='{month}'] .{class} .of-month")).join(" ")
}

test "each crew's shifts and free weekends fall on the right dates" {
  tab = open_cycle("EEEEL-- ---NN--", offsets: [0, 7])
  tab.click("Unroll the year")
  expect dates(tab, 1, "duty-night") == "1 14 15 28 29"
  expect dates(tab, 1, "free") == "9 10 23 24"

  // That's 104 earlies, 26 lates and 53 nights.
  expect tab.texts(css(".year dd")) == ["183", "1,464 h", "28 h 05", "26 of 52"]
  tab.click("Crew B")
  expect dates(tab, 1, "duty-late") == "1 15 29"
  expect dates(tab, 8, "free") == "1 14 15 28 29"
  expect tab.texts(css(".month h3 small"))[..2] == ["120 h", "112 h"]
}

test "the sum shows the nights on which the clocks change" {
  tab = open_cycle("E----N- -------")
  tab.click("Unroll the year")
  expect tab.texts(css(".sum td")).chunks(4).map(row => row.join("|")) == [
    "Early|26|480|12,480",
    "Night|25|480|12,000",
    "Night, clock change|1|540|540",
    "Total|52||25,020",
  ]
  tab.type("Clocks", "No clock changes")
  expect tab.texts(css(".sum td")).last() == "24,960"
}

test "another year carries the same cycle on" {
  tab = open_cycle("EEEEL-- ---NN--")
  tab.click("Unroll the year")
  for text in ["2028", "28"] {
    tab.type("Year", text)
    tab.press("enter")
  }

  expect dates(tab, 2, "duty-early") == "1 2 3 14 15 16 17 28 29"
  expect tab.texts(css(".year dd")).last() == "26 of 53"
}

test "a refused year gets advice, and the old one comes back" {
  tab = open()
  tab.click("Unroll the year")
  tab.type("Year", each("2006", "9999", "2028.5", ""))
  tab.press("tab")
  expect helpers.toasts(tab) == ["Give a year from 2007 to 9998."]
  expect tab.value("Year") == "2027" and tab.is_disabled("Undo")
}

test "a year can be typed in Arabic digits" {
  tab = open()
  tab.click("Unroll the year")
  tab.type("Year", "٢٠٢٨")
  tab.press("enter")
  expect tab.value("Year") == "2028" and tab.is_visible("Crew A in 2028")
}

test "the advice is what YearNumber itself gives" {
  expect json.decode<YearNumber>("0") fails json.Error { reason: year_advice, .. }
}

test "a crew that the other pattern lacks gives way to its last" {
  tab = open_cycle("EEEEE--")
  tab.click("Unroll the year")
  tab.click(css("[data-side=present]"))
  tab.click("Crew D")
  tab.click(css("[data-side=proposed]"))
  expect tab.is_visible("Crew A in 2027")
}

test "Sunday's night shows on the calendar, even if it begins after a free weekend" {
  var proposed = drawn("NNNN--N")
  proposed.kinds.night = hours(0, 8)
  tab = open(review: Review { ..example(2027), proposed })
  tab.click("Unroll the year")
  expect tab.attribute(css("[aria-label^='10 January']"), "aria-label")
    == "10 January 2027: Free weekend, then Night, 8 h"
}

test "a free weekend's Saturday and Sunday are framed, whatever its hours" {
  var proposed = drawn("-----EN ----L--")
  proposed.kinds.early = hours(4, 12)
  review = Review { ..example(2027), proposed }
  tab = open(review: review.with_weekend(between("Saturday 12:00", "Sunday 22:00")))
  tab.click("Unroll the year")
  expect dates(tab, 2, "free") == "6 7 13 14 20 21 27 28"
  expect [6, 7].map(
    day => tab.attribute(css("[aria-label^='{day} February']"), "aria-label") else ""
  )
    == [
      "6 February 2027: Early, 8 h, then a free weekend",
      "7 February 2027: Free weekend, then Night, 8 h",
    ]

  idle = Review { ..example(2027), proposed: drawn("------- ----L--") }
  other = open(review: idle.with_weekend(between("Friday 12:00", "Monday 12:00")))
  other.click("Unroll the year")
  expect dates(other, 2, "free") == "6 7 20 21"
}

test "the calendar names every shift that's counted, whatever its weekday and hours" {
  set_time_limit(120s)
  var proposed = drawn("E---L-- -N-----", offsets: [0, 1, 2, 3, 4, 5, 6])
  proposed.kinds = unusual_shifts()[each(0..unusual_shifts().size)]
  tab = open(review: Review { ..example(2027), proposed })
  tab.click("Unroll the year")
  for crew in 0..7 {
    tab.click("Crew {crew_names[crew]}")
    counted = unroll(proposed, crew, Year(2027, :central_europe), saturday_and_sunday)
    for duty in [Duty.early, :late, :night] {
      expect tab.count(css(".date[aria-label*='{proposed.kinds.label(duty)}, ']"))
        == counted.count(duty)
    }
  }
}

test "the calendar has each worked day's letter, and the legend explains the added ones" {
  tab = helpers.open_proposal(drawn("EDM-TN-", added: three_shifts))
  tab.click("Unroll the year")
  expect tab.texts(css("[data-month='2'] .date b")).join("") == "EDMTN".repeat(4)
  expect dates(tab, 2, "duty-added_2") == "3 10 17 24"
  expect tab.count(css("[aria-label='2 February 2027: Long day, 12 h']")) == 1
  expect tab.texts(css(".legend span"))[2..7]
    == ["Night", "D = Long day", "M = Long night", "T = Training", "Off"]
}

test "the clocks change two long nights, but not the hours in seven days" {
  var review = Review { ..example(2027), proposed: drawn("-----M-", added: three_shifts) }
  review.terms.set(:seven_days, 12 * 60)
  tab = open(review: review)
  tab.click("Unroll the year")
  expect tab.texts(css(".sum td")).chunks(4).map(row => row.join("|")) == [
    "Long night|50|720|36,000",
    "Long night, clock change|1|660|660",
    "Long night, clock change|1|780|780",
    "Total|52||37,440",
  ]
  expect tab.attribute(css("[data-term=seven_days] .outcome"), "aria-label") == "Kept"
  tab.click("Compare")
  expect helpers.proposed_figure(tab, :seven_days) == "12 h"
}

test "a shift has its own row in the sum, even if it's named like another row" {
  var shift = samples.long_day
  (shift.name, shift.hours) = ("Night, clock change", hours(6, 15))
  tab = open(review: Review { ..example(2027), proposed: drawn("D----N-", added: [shift]) })
  tab.click("Unroll the year")
  expect tab.texts(css(".sum td:nth-child(2)")) == ["50", "1", "1", "52", "104"]
}
