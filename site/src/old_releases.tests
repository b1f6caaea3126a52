// Reviews just as earlier releases kept or saved them. They all have to go on opening.
import test_tabs { css, open_tab }
import ./helpers { choose_file, cycle, example_cycle, figure_row, kept, open }
import ./rules/samples { between, drawn }
import ./rules/terms { Term }

with test_tabs

// A review of two one-week patterns, as the first release wrote it to a file and to the browser.
// `offset` is crew B's.
pub fn first_release_review(offset: Int = 6) -> Text {
  pattern = `{"name":"Sample","days":["early","late","night","off","off","off","off"],`
    + `"times":{"early":{"start":360,"end":840},"late":{"start":840,"end":1320},`
    + `"night":{"start":1320,"end":360}},"offsets":[0,OFFSET],"first_monday":"2027-01-04"}`
  review = `{"present":PATTERN,"proposed":PATTERN,"terms":{"rest":11},"year":2027,`
    + `"clocks":"central_europe","response":""}`
  review.replace("PATTERN", pattern).replace("OFFSET", "{offset}")
}

test "an offset past the cycle's end that a browser has already kept goes round it" {
  tab = open()
  tab.store(:local, "shift-review", first_release_review(offset: 100))
  tab.reload()
  expect cycle(tab) == "ELN----" and tab.value("Offset of crew B, in days") == "2"
}

// As it was written when rest limits were whole hours. Only the browser's copy has versions.
fn with_whole_hours(is_kept: Bool) -> Text {
  text = first_release_review()
    .replace(`"rest":11`, `"rest":12,"recovery":999,"night_run":5,"shift_run":6,"weekend_run":0`)
    .replace(`"response":""`, `"response":"We object."`)
  if is_kept { text.replace(`{"name"`, `{"stet_version":2,"name"`) } else { text }
}

test "a review from when rests were whole hours opens as it was, and is saved as it was" {
  tab = open()
  if each(true, false) {
    tab.store(:local, "shift-review", with_whole_hours(true))
  } else {
    choose_file(tab, with_whole_hours(false))
  }

  tab.reload()
  expect cycle(tab) == "ELN----"
  expect Term.all.map(term => tab.value(term.title)) == ["12", "999", "5", "6", "", "0", ""]
  tab.click("Save to a file")
  expect tab.downloads()[0].text() == with_whole_hours(false)
}

// The example with a rest of 11:30, as the last release without added shifts kept it.
const before_added_shifts =
  `{"present":{"stet_version":2,"name":"Continental 2-2-3","days":["early","early","late",`
    + `"late","night","night","night","off","off","early","early","late","late","late","night",`
    + `"night","off","off","early","early","early","late","late","night","night","off","off","off"],`
    + `"times":{"early":{"start":360,"end":840},"late":{"start":840,"end":1320},`
    + `"night":{"start":1320,"end":360}},"offsets":[0,7,14,21],"first_monday":"2027-01-04"},`
    + `"proposed":{"stet_version":2,"name":"Four-day break","days":["night","night","night","off",`
    + `"off","late","late","late","late","late","night","night","off","off","off","off","early",`
    + `"late","late","early","early","early","early","off","early","early","night","night"],`
    + `"times":{"early":{"start":360,"end":840},"late":{"start":840,"end":1320},`
    + `"night":{"start":1320,"end":360}},"offsets":[0,7,14,21],"first_monday":"2027-01-04"},`
    + `"terms":{"rest":{"minutes":690},"recovery":48,"night_run":4,"shift_run":7,"free_weekends":12,`
    + `"weekend_run":3},"year":2027,"clocks":"central_europe","response":""}`

test "a review from before added shifts opens with none, and with the same verdicts" {
  tab = open()
  if each(true, false) {
    tab.store(:local, "shift-review", before_added_shifts)
  } else {
    choose_file(tab, before_added_shifts.replace(`"stet_version":2,`, ""))
  }

  tab.reload()
  expect Term.all.map(term => tab.value(term.title)) == ["11:30", "48", "4", "7", "12", "3", ""]
  expect cycle(tab) == example_cycle and tab.count(css(".brush")) == 4
  expect helpers.shown_weekend(tab) == "Saturday 00:00 to Monday 00:00"
  expect tab.texts(css(".sides .badge")) == ["Keeps every term", "Breaks 4 of 6 terms"]
  expect Term.all.filter_map(
    term => tab.attribute(css("[data-term={term.name}] .outcome"), "aria-label")
  ) == ["Broken", "Kept", "Broken", "Kept", "Broken", "Broken", "Not checked"]
}

test "a review from before weekends could be moved brings back Saturday and Sunday" {
  tab = open(review: helpers.with_longer_weekend())
  choose_file(tab, before_added_shifts.replace(`"stet_version":2,`, ""))
  tab.click("Open without saving")
  expect helpers.shown_weekend(tab) == "Saturday 00:00 to Monday 00:00"
  tab.click("Compare")
  expect figure_row(tab, :free_weekends) == "Free weekends | 13 | ✕ 0 | −13"
  expect figure_row(tab, :weekend_run) == "Weekends worked in a row | 3 | ✕ no end | more"
}

// The first release's review, with these as the weekend's fields.
pub fn with_weekend(begins: Str, ends: Str) -> Text {
  first_release_review()
    .replace(`"year"`, "\"weekend_begins\":{begins},\"weekend_ends\":{ends},\"year\"")
}

// The first release's review with all that has been added since, as January 2027's release wrote
// it.
fn with_every_field() -> Text {
  added = `"added":[{"duty":"added_2","name":"Long night","letter":"M",`
    + `"hours":{"start":1080,"end":360},"is_night_shift":true,"staffs_works":true}]`
  with_weekend("-360", "3240")
    .replace(`"night","off"`, `"night","added_2"`)
    .replace(`"end":360}}`, `"end":360},` + added + `}`)
    .replace(`"rest":11`, `"rest":{"minutes":690},"recovery":48,"seven_days":{"minutes":3630}`)
}

test "a review with every field is read, kept and saved under the names that it has always had" {
  pattern = drawn("ELNM---", offsets: [0, 6], added: [samples.long_night])
  tab = open_tab("/")
  choose_file(tab, with_every_field())
  review = kept(tab) else panic("a review is kept")
  expect review.present == pattern and review.proposed == pattern
  expect review.weekend() == between("Friday 18:00", "Monday 06:00")
  expect Term.all.filter_map(term => review.terms.limit(term)) == [690, 48 * 60, 3630]
  expect tab.stored(:local, "shift-review")
    == with_every_field().replace(`{"name":"Sample"`, `{"stet_version":2,"name":"Sample"`)
  tab.click("Save to a file")
  expect tab.downloads()[0].text() == with_every_field()
}
