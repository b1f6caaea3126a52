import test_tabs { BrowserTab, css, open_tab }
import time
import ./helpers {
  choose_file, click_through, cycle, example_cycle, figure_row, kept, open, open_cycle,
  proposed_figure, save_unheard,
}
import ./rules/review { example }
import ./rules/samples { Sketch, between, drawn, hours, long_day, midnight, three_shifts }
import ./rules/shifts { AddedShift }
import ./rules/terms { HoursLimit, Term, Terms }
import ./rules/weekends { Weekend, saturday_and_sunday }
import ./rules/year { Year }

with test_tabs

data ListedShift { crew: Text, day: Text, start: Text, end: Text, minutes: Int }

ListedShift is csv.Csv {
  crew as "Crew"
  day as "Day"
  start as "Start"
  end as "End"
  minutes as "Minutes"
}

fn is_asking(tab: BrowserTab) -> Bool { tab.is_visible("Open review.json?") }

test "a saved file opens as it was, and Undo brings back what it replaced" {
  tab = open_cycle("ELN----")
  tab.click("Save to a file")
  tab.click("Add a week")
  choose_file(tab, tab.downloads()[0].text())
  tab.click("Open without saving")
  expect cycle(tab) == "ELN----" and tab.downloads().size == 1 and not is_asking(tab)
  tab.click("Undo")
  expect cycle(tab) == "ELN---- -------"
}

test "files are named for the year, and the CSV for its pattern too" {
  tab = open_tab("/")
  click_through(tab, [css("[data-side=present]"), "Unroll the year"])
  tab.type("Year", "2028")
  tab.press("enter")
  click_through(tab, ["All crews’ shifts as CSV", "Save to a file"])
  expect tab.downloads().map(file => file.name)
    == ["present-shifts-2028.csv", "shift-review-2028.json"]
}

const save_first = "Save to a file, then open"

fn answered(response: Str) -> Review { Review { ..example(2027), response } }

// Writes a response, and then chooses a file that holds a different review.
fn object_and_choose() -> BrowserTab {
  tab = open()
  tab.click("Compare")
  tab.type(css("textarea"), "We object.")
  choose_file(tab, first_release_review())
  expect is_asking(tab) and kept(tab) == answered("We object.")
  tab
}

test "Cancel or Escape changes nothing, and the same file can be chosen again" {
  tab = object_and_choose()
  if each(true, false) { tab.click("Cancel") } else { tab.press("escape") }
  expect not is_asking(tab) and tab.downloads().is_empty() and helpers.toasts(tab) == []
  choose_file(tab, first_release_review())
  expect is_asking(tab)
  tab.reload()
  tab.click("Compare")
  expect tab.value(css("textarea")) == "We object." and kept(tab) == answered("We object.")
}

test "saving first downloads the current review and opens the other, which can be undone" {
  tab = object_and_choose()
  tab.click(save_first)
  expect tab.downloads().map(file => read_review(file.text())) == [answered("We object.")]
  expect tab.texts(css(".outline h3")) == ["Sample", "Sample"] and not is_asking(tab)
  expect kept(tab) == read_review(first_release_review())
  tab.click("Undo")
  expect tab.value(css("textarea")) == "We object."
}

test "the keys don't undo anything behind the question" {
  tab = object_and_choose()
  tab.press("ctrl+z")
  expect kept(tab) == answered("We object.")
}

test "there's no question over the untouched example, or over the file's own review" {
  tab = open_tab("/")
  for _ in 0..2 {
    choose_file(tab, first_release_review())
    expect not is_asking(tab) and cycle(tab) == "ELN----"
  }
}

test "a file that isn't a review is refused with no question, even over a member's work" {
  review = answered(each("", "We object."))
  tab = open(review: review)
  choose_file(tab, `{`)
  expect helpers.toasts(tab) == ["review.json isn’t a saved review, so nothing has changed."]
  expect not is_asking(tab) and kept(tab) == review
}

test "what another tab writes during the question is in the file that's saved first" {
  tab = object_and_choose()
  other = open_tab("/")
  other.click("Compare")
  other.type(css("textarea"), "We strongly object.")
  tab.click(save_first)
  expect read_review(tab.downloads()[0].text()) == answered("We strongly object.")
}

test "a tab that fell behind during the question catches up, and asks again" {
  tab = object_and_choose()
  newer = answered("We strongly object.")
  save_unheard(tab, newer)
  tab.click(each(save_first, "Open without saving"))
  expect is_asking(tab) and kept(tab) == newer and tab.downloads().is_empty()
  tab.click(save_first)
  expect read_review(tab.downloads()[0].text()) == newer
}

test "a file that isn't a review changes nothing" {
  tab = open()
  choose_file(tab, "Dear colleagues")
  expect tab.has_text(css(".toast"), "isn’t a saved review")
  expect cycle(tab) == example_cycle and tab.is_disabled("Undo")
}

test "a file that breaks a pattern's own rules isn't a review" {
  (sound, damaged) = each(
    (`["early",`, "["),
    ("[0,7,14,21]", "[]"),
    ("[0,7,14,21]", "[-1]"),
    ("[0,7,14,21]", "[0,7,14,28]"),
    ("2027-01-04", "2027-01-05"),
    (`"end":360`, `"end":1380`),
    (`"end":840`, `"end":360`),
  )
  example_file = json.encode(ReviewFile { review: Flat(example(2027)) })
  expect read_review(example_file) == example(2027)
  expect read_review(example_file.replace(sound, damaged)) is none
}

test "a file whose added shifts break a rule isn't a review" {
  review = Review { ..example(2027), proposed: drawn("DDM----", added: three_shifts) }
  file = json.encode(ReviewFile { review: Flat(review) })
  expect read_review(file) == review
  for (sound, damaged) in [
    (`["added_1",`, `["added_4",`),
    (`["early",`, `["added_1",`),
    (`"duty":"added_3"`, `"duty":"added_2"`),
    (`"duty":"added_3"`, `"duty":"added_6"`),
    (`"duty":"added_3"`, `"duty":"off"`),
    (`"Training"`, `"long DAY"`),
    (`"Training"`, `"OFF"`),
    (`"Training"`, `""`),
    (`"Training"`, `"  "`),
    (`"Training"`, `"Training and meetings"`),
    (`"T"`, `"D"`),
    (`"T"`, `"d"`),
    (`"T"`, `"O"`),
    (`"T"`, `"7"`),
    (`"T"`, `"TT"`),
    (`"end":960`, `"end":480`),
    (`"start":1080,"end":360`, `"start":840,"end":1320`),
  ] {
    expect (damaged, read_review(file.replace(sound, damaged))) == (damaged, none)
  }
}

test "any added shifts come back from a file, and from the browser" (sketch: Sketch) {
  review = Review { ..example(2027), proposed: sketch.pattern() }
  expect read_review(json.encode(ReviewFile { review: Flat(review) })) == review
  expect json.try_decode<Review>(json.encode(review)) == review
}

// A review of two one-week patterns, as the first release wrote it to a file and to the browser.
// `offset` is crew B's.
fn first_release_review(offset: Int = 6) -> Text {
  pattern = `{"name":"Sample","days":["early","late","night","off","off","off","off"],`
    + `"times":{"early":{"start":360,"end":840},"late":{"start":840,"end":1320},`
    + `"night":{"start":1320,"end":360}},"offsets":[0,OFFSET],"first_monday":"2027-01-04"}`
  review = `{"present":PATTERN,"proposed":PATTERN,"terms":{"rest":11},"year":2027,`
    + `"clocks":"central_europe","response":""}`
  review.replace("PATTERN", pattern).replace("OFFSET", "{offset}")
}

test "a file opens only if its offsets are within the cycle" {
  tab = open()
  choose_file(tab, first_release_review(offset: each(7, 100)))
  expect helpers.toasts(tab) == ["review.json isn’t a saved review, so nothing has changed."]
  expect cycle(tab) == example_cycle and tab.is_disabled("Undo")
  choose_file(tab, first_release_review())
  expect cycle(tab) == "ELN----" and tab.value("Offset of crew B, in days") == "6"
}

test "an offset past the cycle's end that a browser has already kept goes round it" {
  tab = open()
  tab.store(:local, "shift-review", first_release_review(offset: 100))
  tab.reload()
  expect cycle(tab) == "ELN----" and tab.value("Offset of crew B, in days") == "2"
}

// As it was written when rest limits were whole hours. Only the browser's copy has versions.
fn with_whole_hours(is_kept: Bool) -> Text {
  text = first_release_review()
    .replace(`"rest":11`, `"rest":12,"recovery":999,"night_run":5,"shift_run":6,"weekend_run":0`)
    .replace(`"response":""`, `"response":"We object."`)
  if is_kept { text.replace(`{"name"`, `{"stet_version":2,"name"`) } else { text }
}

test "a review from when rests were whole hours opens as it was, and is saved as it was" {
  tab = open()
  if each(true, false) {
    tab.store(:local, "shift-review", with_whole_hours(true))
  } else {
    choose_file(tab, with_whole_hours(false))
  }

  tab.reload()
  expect cycle(tab) == "ELN----"
  expect Term.all.map(term => tab.value(term.title)) == ["12", "999", "5", "6", "", "0", ""]
  tab.click("Save to a file")
  expect tab.downloads()[0].text() == with_whole_hours(false)
}

// The example with a rest of 11:30, as the last release without added shifts kept it.
const before_added_shifts =
  `{"present":{"stet_version":2,"name":"Continental 2-2-3","days":["early","early","late",`
    + `"late","night","night","night","off","off","early","early","late","late","late","night",`
    + `"night","off","off","early","early","early","late","late","night","night","off","off","off"],`
    + `"times":{"early":{"start":360,"end":840},"late":{"start":840,"end":1320},`
    + `"night":{"start":1320,"end":360}},"offsets":[0,7,14,21],"first_monday":"2027-01-04"},`
    + `"proposed":{"stet_version":2,"name":"Four-day break","days":["night","night","night","off",`
    + `"off","late","late","late","late","late","night","night","off","off","off","off","early",`
    + `"late","late","early","early","early","early","off","early","early","night","night"],`
    + `"times":{"early":{"start":360,"end":840},"late":{"start":840,"end":1320},`
    + `"night":{"start":1320,"end":360}},"offsets":[0,7,14,21],"first_monday":"2027-01-04"},`
    + `"terms":{"rest":{"minutes":690},"recovery":48,"night_run":4,"shift_run":7,"free_weekends":12,`
    + `"weekend_run":3},"year":2027,"clocks":"central_europe","response":""}`

test "a review from before added shifts opens with none, and with the same verdicts" {
  tab = open()
  if each(true, false) {
    tab.store(:local, "shift-review", before_added_shifts)
  } else {
    choose_file(tab, before_added_shifts.replace(`"stet_version":2,`, ""))
  }

  tab.reload()
  expect Term.all.map(term => tab.value(term.title)) == ["11:30", "48", "4", "7", "12", "3", ""]
  expect cycle(tab) == example_cycle and tab.count(css(".brush")) == 4
  expect helpers.shown_weekend(tab) == "Saturday 00:00 to Monday 00:00"
  expect tab.texts(css(".sides .badge")) == ["Keeps every term", "Breaks 4 of 6 terms"]
  expect Term.all.filter_map(
    term => tab.attribute(css("[data-term={term.name}] .outcome"), "aria-label")
  ) == ["Broken", "Kept", "Broken", "Kept", "Broken", "Broken", "Not checked"]
}

// The first release's review with all that has been added since, as January 2027's release wrote
// it.
fn with_every_field() -> Text {
  added = `"added":[{"duty":"added_2","name":"Long night","letter":"M",`
    + `"hours":{"start":1080,"end":360},"is_night_shift":true,"staffs_works":true}]`
  with_weekend("-360", "3240")
    .replace(`"night","off"`, `"night","added_2"`)
    .replace(`"end":360}}`, `"end":360},` + added + `}`)
    .replace(`"rest":11`, `"rest":{"minutes":690},"recovery":48,"seven_days":{"minutes":3630}`)
}

test "a review with every field is read, kept and saved under the names that it has always had" {
  pattern = drawn("ELNM---", offsets: [0, 6], added: [samples.long_night])
  tab = open_tab("/")
  choose_file(tab, with_every_field())
  review = kept(tab) else panic("a review is kept")
  expect review.present == pattern and review.proposed == pattern
  expect review.weekend() == between("Friday 18:00", "Monday 06:00")
  expect Term.all.filter_map(term => review.terms.limit(term)) == [690, 48 * 60, 3630]
  expect tab.stored(:local, "shift-review")
    == with_every_field().replace(`{"name":"Sample"`, `{"stet_version":2,"name":"Sample"`)
  tab.click("Save to a file")
  expect tab.downloads()[0].text() == with_every_field()
}

test "added shifts and the seventh limit outlast a reload and a file, even a shift that's unused" {
  set_time_limit(120s)
  var review = helpers.long_weekends()
  tab = open(review: review)
  tab.type("Hours in seven days", "60")
  tab.press("enter")
  tab.reload()
  tab.click("Save to a file")
  other = open_tab("/", browser: "another member's")
  choose_file(other, tab.downloads()[0].text())
  review.terms.set(:seven_days, 60 * 60)
  expect kept(other) == review and other.is_visible("Training")
  other.click("Compare")
  expect other.has_text(css(".report"), "Long day")
    and not other.has_text(css(".report"), "Training")
}

test "any limits come back from a file, and from the browser" (terms: Terms) {
  review = Review { ..example(2027), terms }
  expect read_review(json.encode(ReviewFile { review: Flat(review) })) == review
  expect json.try_decode<Review>(json.encode(review)) == review
}

test "a longer weekend outlasts a reload and a file" {
  set_time_limit(120s)
  review = helpers.with_longer_weekend()
  tab = open(review: review.with_weekend(saturday_and_sunday))
  helpers.set_weekend(tab, begins: "Friday 18:00", ends: "Monday 06:00")
  tab.click("Compare")
  report = tab.texts(css(".report"))
  tab.reload()
  tab.click("Save to a file")
  other = open_tab("/", browser: "another member's")
  choose_file(other, tab.downloads()[0].text())
  for each_tab in [tab, other] {
    expect kept(each_tab) == review
    expect helpers.shown_weekend(each_tab) == "Friday 18:00 to Monday 06:00"
    each_tab.click("Compare")
    expect each_tab.texts(css(".report")) == report
  }
}

test "a review from before weekends could be moved brings back Saturday and Sunday" {
  tab = open(review: helpers.with_longer_weekend())
  choose_file(tab, before_added_shifts.replace(`"stet_version":2,`, ""))
  tab.click("Open without saving")
  expect helpers.shown_weekend(tab) == "Saturday 00:00 to Monday 00:00"
  tab.click("Compare")
  expect figure_row(tab, :free_weekends) == "Free weekends | 13 | ✕ 0 | −13"
  expect figure_row(tab, :weekend_run) == "Weekends worked in a row | 3 | ✕ no end | more"
}

test "any weekend comes back from a file, and from the browser" (weekend: Weekend) {
  review = example(2027).with_weekend(weekend)
  expect read_review(json.encode(ReviewFile { review: Flat(review) })) == review
  expect json.try_decode<Review>(json.encode(review)) == review
}

fn with_weekend(begins: Str, ends: Str) -> Text {
  first_release_review()
    .replace(`"year"`, "\"weekend_begins\":{begins},\"weekend_ends\":{ends},\"year\"")
}

test "a file whose weekend is blank or out of range isn't a review" {
  expect read_review(with_weekend("-720", "3600"))?.weekend()
    == between("Friday 12:00", "Monday 12:00")
  expect read_review(with_weekend("720", "2160"))?.weekend()
    == between("Saturday 12:00", "Sunday 12:00")
  for begins in ["-721", "721", "0.5", `""`, "null"] {
    expect (begins, read_review(with_weekend(begins, "2880"))) == (begins, none)
  }

  for ends in ["2159", "3601", "2880.5", `""`, "null"] {
    expect (ends, read_review(with_weekend("0", ends))) == (ends, none)
  }
}

test "a file has a rest limit to the minute" {
  var review = example(2027)
  review.terms.rest = HoursLimit { minutes: 690 }
  tab = open(review: review)
  tab.click("Save to a file")
  text = tab.downloads()[0].text()
  expect text.contains(`"rest":{"minutes":690},"recovery":48,`)
  other = open()
  choose_file(other, text)
  other.click("Compare")
  expect other.is_visible("at least 11 h 30")
}

test "a file whose rest limit is out of range isn't a review" {
  limit = each("1000", "-1", "11.5", `{"minutes":59941}`, `{"minutes":-1}`, `{}`)
  expect read_review(first_release_review().replace(`"rest":11`, `"rest":` + limit)) is none
}

test "the listed shifts add up to each crew's yearly minutes" {
  tab = open()
  tab.click("Unroll the year")
  tab.click("All crews’ shifts as CSV")
  shifts = csv.decode<ListedShift>(tab.downloads()[0].text(), ',')
  for crew in crew_names[..4] {
    tab.click("Crew {crew}")
    total = shifts.filter(shift => shift.crew == crew).sum(shift => shift.minutes)
    expect tab.texts(css(".sum td")).last() == total.with_commas()
  }

  expect shifts.sum(shift => shift.minutes) == 365 * 24 * 60
  expect shifts.has(ListedShift {
    crew: "A",
    day: "2027-03-27",
    start: "2027-03-27 22:00",
    end: "2027-03-28 06:00",
    minutes: 420,
  })
}

test "Sunday's night from 00:00 is listed as worked on Monday" {
  var pattern = drawn("------N")
  pattern.kinds.night = hours(0, 8)
  expect shifts_as_csv(Schedule(pattern, Year(2027, :central_europe), saturday_and_sunday))
      .lines()[1]
    == "A,2027-01-03,Night,2027-01-04 00:00,2027-01-04 08:00,480"
}

test "a shift from midnight is worked on the next day only if it's marked as a night" {
  (has_night_mark, start_day, free) = each((true, "2027-01-02", "✕ 0"), (false, "2027-01-01", "52"))
  tab = helpers.open_proposal(drawn("----X--", added: [AddedShift { ..midnight, has_night_mark }]))
  click_through(tab, ["Unroll the year", "All crews’ shifts as CSV", "Compare"])
  expect tab.downloads()[0].text().lines()[1]
    == "A,2027-01-01,Midnight,{start_day} 00:00,{start_day} 08:00,480"
  expect (proposed_figure(tab, :nights), proposed_figure(tab, :minutes)) == ("53", "25,440")
  expect proposed_figure(tab, :free_weekends) == free
}

test "a shift's name is safe to open in a spreadsheet" {
  pattern = drawn("D------", added: [AddedShift { ..long_day, name: "=Früh, lang" }])
  text = shifts_as_csv(Schedule(pattern, Year(2027, :unchanging), saturday_and_sunday))
  expect text.starts_with("\u{feff}Crew,") and text.contains(`"'=Früh, lang"`)
}

fn listed_minute(text: Str) -> Int {
  moment = time.parse("{text.replace(" ", "T")}:00Z") else panic("{text} has no date")
  moment.ms() / 60_000
}

// 2029 begins and ends on a Monday, so no shift of another year touches its weekends.
test "the listed starts and ends give each crew's minutes and free weekends" (sketch: Sketch) {
  set_time_limit(120s)
  schedule = Schedule(sketch.pattern(), Year(2029, :unchanging), saturday_and_sunday)
  listed = csv.decode<ListedShift>(shifts_as_csv(schedule), ',')
  for crew, roster in schedule.rosters {
    spans = listed
      .filter(shift => shift.crew == crew_names[crew])
      .map(shift => (listed_minute(shift.start), listed_minute(shift.end)))
    expect spans.sum(((start, end)) => end - start) == roster.minutes
    for day in roster.saturdays() {
      saturday = Int(day.number) * 24 * 60
      expect day.begins_free_weekend
        == spans.all(((start, end)) => end <= saturday or start >= saturday + 48 * 60)
    }
  }
}
