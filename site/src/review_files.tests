import test_tabs { BrowserTab, css, open_tab }
import ./helpers {
  choose_file, click_through, cycle, example_cycle, kept, open, open_cycle, save_unheard,
}
import ./old_releases { first_release_review, with_weekend }
import ./rules/review { example }
import ./rules/samples { Sketch, between, drawn, three_shifts }
import ./rules/terms { HoursLimit, Terms }
import ./rules/weekends { Weekend, saturday_and_sunday }

with test_tabs

fn is_asking(tab: BrowserTab) -> Bool { tab.is_visible("Open review.json?") }

test "a saved file opens as it was, and Undo brings back what it replaced" {
  tab = open_cycle("ELN----")
  tab.click("Save to a file")
  tab.click("Add a week")
  choose_file(tab, tab.downloads()[0].text())
  tab.click("Open without saving")
  expect cycle(tab) == "ELN----" and tab.downloads().size == 1 and not is_asking(tab)
  tab.click("Undo")
  expect cycle(tab) == "ELN---- -------"
}

test "files are named for the year, and the CSV for its pattern too" {
  tab = open_tab("/")
  click_through(tab, [css("[data-side=present]"), "Unroll the year"])
  tab.type("Year", "2028")
  tab.press("enter")
  click_through(tab, ["All crews’ shifts as CSV", "Save to a file"])
  expect tab.downloads().map(file => file.name)
    == ["present-shifts-2028.csv", "shift-review-2028.json"]
}

const save_first = "Save to a file, then open"

fn answered(response: Str) -> Review { Review { ..example(2027), response } }

// Writes a response, and then chooses a file that holds a different review.
fn object_and_choose() -> BrowserTab {
  tab = open()
  tab.click("Compare")
  tab.type(css("textarea"), "We object.")
  choose_file(tab, first_release_review())
  expect is_asking(tab) and kept(tab) == answered("We object.")
  tab
}

test "Cancel or Escape changes nothing, and the same file can be chosen again" {
  tab = object_and_choose()
  if each(true, false) { tab.click("Cancel") } else { tab.press("escape") }
  expect not is_asking(tab) and tab.downloads().is_empty() and helpers.toasts(tab) == []
  choose_file(tab, first_release_review())
  expect is_asking(tab)
  tab.reload()
  tab.click("Compare")
  expect tab.value(css("textarea")) == "We object." and kept(tab) == answered("We object.")
}

test "saving first downloads the current review and opens the other, which can be undone" {
  tab = object_and_choose()
  tab.click(save_first)
  expect tab.downloads().map(file => read_review(file.text())) == [answered("We object.")]
  expect tab.texts(css(".outline h3")) == ["Sample", "Sample"] and not is_asking(tab)
  expect kept(tab) == read_review(first_release_review())
  tab.click("Undo")
  expect tab.value(css("textarea")) == "We object."
}

test "the keys don't undo anything behind the question" {
  tab = object_and_choose()
  tab.press("ctrl+z")
  expect kept(tab) == answered("We object.")
}

test "there's no question over the untouched example, or over the file's own review" {
  tab = open_tab("/")
  for _ in 0..2 {
    choose_file(tab, first_release_review())
    expect not is_asking(tab) and cycle(tab) == "ELN----"
  }
}

test "a file that isn't a review is refused with no question, even over a member's work" {
  review = answered(each("", "We object."))
  tab = open(review: review)
  choose_file(tab, `{`)
  expect helpers.toasts(tab) == ["review.json isn’t a saved review, so nothing has changed."]
  expect not is_asking(tab) and kept(tab) == review
}

test "what another tab writes during the question is in the file that's saved first" {
  tab = object_and_choose()
  other = open_tab("/")
  other.click("Compare")
  other.type(css("textarea"), "We strongly object.")
  tab.click(save_first)
  expect read_review(tab.downloads()[0].text()) == answered("We strongly object.")
}

test "a tab that fell behind during the question catches up, and asks again" {
  tab = object_and_choose()
  newer = answered("We strongly object.")
  save_unheard(tab, newer)
  tab.click(each(save_first, "Open without saving"))
  expect is_asking(tab) and kept(tab) == newer and tab.downloads().is_empty()
  tab.click(save_first)
  expect read_review(tab.downloads()[0].text()) == newer
}

test "a file that isn't a review changes nothing" {
  tab = open()
  choose_file(tab, "Dear colleagues")
  expect tab.has_text(css(".toast"), "isn’t a saved review")
  expect cycle(tab) == example_cycle and tab.is_disabled("Undo")
}

test "a file that breaks a pattern's own rules isn't a review" {
  (sound, damaged) = each(
    (`["early",`, "["),
    ("[0,7,14,21]", "[]"),
    ("[0,7,14,21]", "[-1]"),
    ("[0,7,14,21]", "[0,7,14,28]"),
    ("2027-01-04", "2027-01-05"),
    (`"end":360`, `"end":1380`),
    (`"end":840`, `"end":360`),
  )
  example_file = json.encode(ReviewFile { review: Flat(example(2027)) })
  expect read_review(example_file) == example(2027)
  expect read_review(example_file.replace(sound, damaged)) is none
}

test "a file whose added shifts break a rule isn't a review" {
  review = Review { ..example(2027), proposed: drawn("DDM----", added: three_shifts) }
  file = json.encode(ReviewFile { review: Flat(review) })
  expect read_review(file) == review
  for (sound, damaged) in [
    (`["added_1",`, `["added_4",`),
    (`["early",`, `["added_1",`),
    (`"duty":"added_3"`, `"duty":"added_2"`),
    (`"duty":"added_3"`, `"duty":"added_6"`),
    (`"duty":"added_3"`, `"duty":"off"`),
    (`"Training"`, `"long DAY"`),
    (`"Training"`, `"OFF"`),
    (`"Training"`, `""`),
    (`"Training"`, `"  "`),
    (`"Training"`, `"Training and meetings"`),
    (`"T"`, `"D"`),
    (`"T"`, `"d"`),
    (`"T"`, `"O"`),
    (`"T"`, `"7"`),
    (`"T"`, `"TT"`),
    (`"end":960`, `"end":480`),
    (`"start":1080,"end":360`, `"start":840,"end":1320`),
  ] {
    expect (damaged, read_review(file.replace(sound, damaged))) == (damaged, none)
  }
}

test "any added shifts come back from a file, and from the browser" (sketch: Sketch) {
  review = Review { ..example(2027), proposed: sketch.pattern() }
  expect read_review(json.encode(ReviewFile { review: Flat(review) })) == review
  expect json.try_decode<Review>(json.encode(review)) == review
}

test "a file opens only if its offsets are within the cycle" {
  tab = open()
  choose_file(tab, first_release_review(offset: each(7, 100)))
  expect helpers.toasts(tab) == ["review.json isn’t a saved review, so nothing has changed."]
  expect cycle(tab) == example_cycle and tab.is_disabled("Undo")
  choose_file(tab, first_release_review())
  expect cycle(tab) == "ELN----" and tab.value("Offset of crew B, in days") == "6"
}

test "added shifts and the seventh limit outlast a reload and a file, even a shift that's unused" {
  set_time_limit(120s)
  var review = helpers.long_weekends()
  tab = open(review: review)
  tab.type("Hours in seven days", "60")
  tab.press("enter")
  tab.reload()
  tab.click("Save to a file")
  other = open_tab("/", browser: "another member's")
  choose_file(other, tab.downloads()[0].text())
  review.terms.set(:seven_days, 60 * 60)
  expect kept(other) == review and other.is_visible("Training")
  other.click("Compare")
  expect other.has_text(css(".report"), "Long day")
    and not other.has_text(css(".report"), "Training")
}

test "any limits come back from a file, and from the browser" (terms: Terms) {
  review = Review { ..example(2027), terms }
  expect read_review(json.encode(ReviewFile { review: Flat(review) })) == review
  expect json.try_decode<Review>(json.encode(review)) == review
}

test "a longer weekend outlasts a reload and a file" {
  set_time_limit(120s)
  review = helpers.with_longer_weekend()
  tab = open(review: review.with_weekend(saturday_and_sunday))
  helpers.set_weekend(tab, begins: "Friday 18:00", ends: "Monday 06:00")
  tab.click("Compare")
  report = tab.texts(css(".report"))
  tab.reload()
  tab.click("Save to a file")
  other = open_tab("/", browser: "another member's")
  choose_file(other, tab.downloads()[0].text())
  for each_tab in [tab, other] {
    expect kept(each_tab) == review
    expect helpers.shown_weekend(each_tab) == "Friday 18:00 to Monday 06:00"
    each_tab.click("Compare")
    expect each_tab.texts(css(".report")) == report
  }
}

test "any weekend comes back from a file, and from the browser" (weekend: Weekend) {
  review = example(2027).with_weekend(weekend)
  expect read_review(json.encode(ReviewFile { review: Flat(review) })) == review
  expect json.try_decode<Review>(json.encode(review)) == review
}

test "a file whose weekend is blank or out of range isn't a review" {
  expect read_review(with_weekend("-720", "3600"))?.weekend()
    == between("Friday 12:00", "Monday 12:00")
  expect read_review(with_weekend("720", "2160"))?.weekend()
    == between("Saturday 12:00", "Sunday 12:00")
  for begins in ["-721", "721", "0.5", `""`, "null"] {
    expect (begins, read_review(with_weekend(begins, "2880"))) == (begins, none)
  }

  for ends in ["2159", "3601", "2880.5", `""`, "null"] {
    expect (ends, read_review(with_weekend("0", ends))) == (ends, none)
  }
}

test "a file has a rest limit to the minute" {
  var review = example(2027)
  review.terms.rest = HoursLimit { minutes: 690 }
  tab = open(review: review)
  tab.click("Save to a file")
  text = tab.downloads()[0].text()
  expect text.contains(`"rest":{"minutes":690},"recovery":48,`)
  other = open()
  choose_file(other, text)
  other.click("Compare")
  expect other.is_visible("at least 11 h 30")
}

test "a file whose rest limit is out of range isn't a review" {
  limit = each("1000", "-1", "11.5", `{"minutes":59941}`, `{"minutes":-1}`, `{}`)
  expect read_review(first_release_review().replace(`"rest":11`, `"rest":` + limit)) is none
}
