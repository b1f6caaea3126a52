import random
import test_tabs { BrowserTab, css, open_tab }
import ../helpers {
  click_through, figure_row, open, open_cycle, open_proposal, proposed_figure, save_in_another_tab,
}
import ../rules/figures { Measure }
import ../rules/review { Review, example }
import ../rules/samples { between, drawn, hours, long_day, long_night, three_shifts, training }
import ../rules/shifts { AddedShift, Hours }
import ../rules/terms { Term }

with test_tabs

fn rows(tab: BrowserTab, within: Str) -> List<Text> {
  tab.texts(css("{within} tbody td")).chunks(4).map(row => row.join(" | "))
}

fn term_row(tab: BrowserTab, term: Term) -> Text { rows(tab, ".outcomes")[Int(term)] }

fn proposed_outcome(tab: BrowserTab, term: Term) -> Text {
  tab.texts(css(".outcomes tbody td:last-child"))[Int(term)]
}

// The present pattern's come first.
fn printed_breaches(tab: BrowserTab, term: Term) -> List<Text> {
  tab.texts(css(".outcomes tbody tr:nth-child({Int(term) + 1}) .danger div"))
}

// 2027 is thirteen cycles and one more Friday, which is the Friday of crew B's third week. That
// crew is between two early shifts when the clocks go forward.
test "a crew's figures are set side by side" {
  tab = open()
  tab.click("Compare")
  expect rows(tab, "[data-crew='1']") == [
    "Shifts | 274 | 274 | same",
    "Night shifts | 91 | 91 | same",
    "Minutes in the year | 131,520 | 131,520 | same",
    "Average week | 42 h 02 | 42 h 02 | same",
    "Shortest rest | 15 h | ✕ 8 h | −7 h",
    "Shortest after nights | 48 h | 56 h | +8 h",
    "Nights in a row | 3 | ✕ 5 | +2",
    "Working days in a row | 7 | 7 | same",
    "Free weekends | 13 | ✕ 0 | −13",
    "Weekends worked in a row | 3 | ✕ no end | more",
    "Most hours in seven days | 56 h | 56 h | same",
  ]
  expect tab.texts(css("[data-crew='1'] .trend-better")) == ["+8 h"]
  expect tab.texts(css("[data-crew='1'] .trend-worse")) == ["−7 h", "+2", "−13", "more"]
  expect tab.count(css("[data-crew='1'] .free")) == 13
  expect tab.count(css("[data-crew='1'] .weekend-strip:not(:last-child) .free:nth-child(4n + 2)"))
    == 13

  // Crew A gains a shift on that Friday, and loses an hour on the night when the clocks go forward.
  expect figure_row(tab, :minutes) == "Minutes in the year | 131,040 | 131,460 | +420"
}

test "each term has its limit and both outcomes" {
  var review = example(2027)
  (review.terms.recovery, review.terms.shift_run, review.terms.weekend_run) = (none, 8, 1)
  tab = open(review: review)
  tab.click("Compare")
  expect tab.texts(css(".report .badge")) == ["Breaks 1 of 5 terms", "Breaks 4 of 5 terms"]
  expect rows(tab, ".outcomes") == [
    "Rest between shifts | at least 11 hours | ✓ Kept | ✕ Only 8 h after the late shift on Friday of week 3.",
    "Rest after nights | none agreed | Not checked | Not checked",
    "Nights in a row | at most 4 nights | ✓ Kept | ✕ 5 in a row from Saturday of week 4, across the join.",
    "Working days in a row | at most 8 days | ✓ Kept | ✓ Kept",
    "Free weekends | at least 12 a year | ✓ Kept | ✕ Crews A, B, C, D: no free weekend all year.",
    "Weekends worked in a row | at most 1 weekend | ✕ Crews A, B, C, D: 3 in a row. | ✕ Crews A, B, C, D: every weekend, without end.",
    "Hours in seven days | none agreed | Not checked | Not checked",
  ]
}

test "a breach is marked only for the crews that have it, and a missing crew has dashes" {
  tab = open_cycle("EEEEE--", offsets: [0, 2])
  tab.click("Compare")
  expect [0, 1, 2].map(crew => figure_row(tab, :free_weekends, crew: crew)) == [
    "Free weekends | 13 | 52 | +39",
    "Free weekends | 13 | ✕ 0 | −13",
    "Free weekends | 13 | – | –",
  ]
  expect tab.texts(css("[data-outline=proposed] p")) == [
    "Early 06:00–14:00. Offsets in days from 4 January 2027: A 0, B 2. No crew is at work for 112 h of each cycle, first at 00:00 on Monday of week 1.",
  ]
  expect tab.count(css(".offset-note")) == 1
}

test "a crew that only the proposal has gets a dash for each present figure, and no strip" {
  tab = open_tab("/")
  click_through(tab, ["Start from", "Five crews, 2-2-2-4", "Compare"])
  expect tab.texts(css("[data-crew='4'] tbody td:nth-child(2)"))
    == List<Text>.filled(Measure.all.size, "–")
  expect tab.texts(css("[data-crew='4'] .weekend-strip small"))
    == ["Present", "This pattern has no such crew.", "Proposed"]
}

// The clocks go forward in the rest after crew A's night, and before crew B's.
test "the present pattern has its own marks, and a clock change marks just the crew that it hits" {
  present = drawn("E---N--", offsets: [0, 2])
  proposed = drawn("EEEEE--", offsets: [0, 0, 0])
  tab = open(review: Review { ..example(2027), present, proposed })
  tab.click("Compare")
  expect [0, 1, 2].map(crew => figure_row(tab, :recovery, crew: crew)) == [
    "Shortest after nights | ✕ 47 h | – | –",
    "Shortest after nights | 48 h | – | –",
    "Shortest after nights | – | – | –",
  ]
  expect figure_row(tab, :free_weekends, crew: 2) == "Free weekends | – | 52 | –"
  expect term_row(tab, :recovery)
    == "Rest after nights | at least 48 hours | ✕ Crew A: only 47 h when the clocks go forward. | ✓ Kept"
}

test "every breach is printed once, in the words of its own pattern" {
  present = drawn("NN-NNNN NN-LE-- NNNN-LE ----NNN")
  proposed = drawn("E-NNNNN")
  tab = open(review: Review { ..example(2027), present, proposed })
  tab.click("Compare")
  expect printed_breaches(tab, :rest) == [
    "✕ Only 8 h after the late shift on Thursday of week 2.",
    "✕ Only 8 h after the late shift on Saturday of week 3.",
    "✕ No rest at all after the night shift on Sunday of week 1, across the join.",
  ]
  expect printed_breaches(tab, :night_run) == [
    "✕ 6 in a row from Thursday of week 1.",
    "✕ 5 in a row from Friday of week 4, across the join.",
    "✕ 5 in a row from Wednesday of week 1.",
  ]
}

fn compare(letters: Str, early: Hours = hours(6, 14), late: Hours = hours(14, 22)) -> BrowserTab {
  var proposed = drawn(letters)
  (proposed.kinds.early, proposed.kinds.late) = (early, late)
  tab = open_proposal(proposed)
  tab.click("Compare")
  tab
}

// What the proposal has for the rest after nights, and for nights in a row.
fn night_outcomes(tab: BrowserTab) -> List<Text> {
  [Term.recovery, :night_run].map(term => proposed_outcome(tab, term))
}

// Crew A's night shifts under the proposal, its shortest rest after them, and its most in a row.
fn night_figures(tab: BrowserTab) -> List<Text> {
  [Measure.nights, :recovery, :night_run].map(measure => proposed_figure(tab, measure))
}

test "six late shifts from 22:00 to 06:00 are six nights" {
  tab = compare("LLLLLL-", late: hours(22, 6))
  expect night_outcomes(tab) == [
    "✕ Only 40 h after the late shift on Saturday of week 1, across the join.",
    "✕ 6 in a row from Monday of week 1.",
  ]
  expect night_figures(tab) == ["313", "✕ 40 h", "✕ 6"]
  expect proposed_figure(tab, :minutes) == "150,240"
}

test "a late shift is a night with three hours after 23:00, and not with a minute less" {
  tab = compare("LLLLL--", late: hours(18, 2))
  expect night_outcomes(tab) == ["✓ Kept", "✕ 5 in a row from Monday of week 1."]
  expect night_figures(tab) == ["261", "64 h", "✕ 5"]
  shorter = compare("LLLLL--", late: Hours { start: 18 * 60, end: 119 })
  expect night_outcomes(shorter) == ["✓ Kept", "✓ Kept"]
  expect night_figures(shorter) == ["0", "–", "0"]
}

test "an early shift is a night with three hours before 06:00, and stays on its own day" {
  tab = compare("EEEEE--", early: hours(3, 11))
  expect night_figures(tab) == ["261", "64 h", "✕ 5"]
  expect (proposed_figure(tab, :free_weekends), proposed_figure(tab, :minutes)) == ("52", "125,280")
  later = compare("EEEEE--", early: Hours { start: 181, end: 11 * 60 })
  expect night_figures(later) == ["0", "–", "0"]
}

test "nights of two kinds are one run across the join, and rest is owed after the last" {
  tab = compare("NNN--LL", late: hours(18, 2))
  expect night_outcomes(tab) == ["✓ Kept", "✕ 5 in a row from Saturday of week 1, across the join."]
  expect night_figures(tab) == ["260", "60 h", "✕ 5"]

  // The present pattern's late shifts keep their own hours, and aren't nights.
  expect figure_row(tab, :night_run) == "Nights in a row | 3 | ✕ 5 | +2"
}

test "the comparison says which shifts in use count as nights, and why" {
  tab = compare("LLLLLN-", early: hours(3, 11), late: hours(22, 6))
  expect tab.texts(css(".outline p")).map(text => text.cut('.').0) == [
    "Early 06:00–14:00, Late 14:00–22:00, Night 22:00–06:00",
    "Late 22:00–06:00 (counts as a night), Night 22:00–06:00",
  ]
  expect tab.has_text(
    css(".method"),
    "three hours or more of it in all, by the clock, fall between 23:00 and 06:00",
  )
}

test "the comparison gives each added shift that's in use, and what's special about it" {
  evening_class = AddedShift { ..training, hours: hours(18, 2) }
  tab = open_proposal(drawn("ET-M---", added: [long_day, long_night, evening_class]))
  tab.click("Compare")
  expect tab.texts(css("[data-outline=proposed] p"))[0].cut('.').0
    == "Early 06:00–14:00, M = Long night 18:00–06:00 (counts as a night), "
      + "T = Training 18:00–02:00 (counts as a night, doesn’t staff the works)"
}

test "twelve-hour weekends keep the terms on rest and nights, but make seven days heavier" {
  tab = open(review: helpers.long_weekends())
  tab.click("Compare")
  expect tab.texts(css(".report .badge")) == ["Keeps every term", "Keeps every term"]
  expect tab.has_text(css("[data-outline=proposed] p"), "A crew is at work at every hour.")
  expect [Measure.shifts, :nights, :minutes, :rest, :free_weekends].map(
    measure => proposed_figure(tab, measure)
  ) == ["247", "91", "131,040", "12 h", "26"]
  expect figure_row(tab, :seven_days) == "Most hours in seven days | 56 h | 64 h | +8 h"
  expect tab.texts(css("[data-crew='0'] .trend-worse")).last() == "+8 h"
  tab.click("Draw")
  tab.type("Hours in seven days", "60")
  tab.click("Compare")
  expect term_row(tab, :seven_days)
    == "Hours in seven days | at most 60 hours | ✓ Kept | ✕ 64 h from Monday of week 1."
  expect proposed_figure(tab, :seven_days) == "✕ 64 h"
}

test "a longer weekend holds for both patterns, and changes only the figures on weekends" {
  set_time_limit(120s)
  longer = helpers.with_longer_weekend()
  tab = open(review: longer.with_weekend(between("Saturday 00:00", "Monday 00:00")))
  tab.click("Compare")
  notes = css("[data-outline=proposed] .track + .weekend")
  expect tab.texts(notes) == ["Worked", "Free", "Worked", "Free"]
  expect tab.has_text(css(".method"), "from Saturday 00:00 to Monday 00:00, and")
  var expected = rows(tab, ".by-crew")
  for crew in 0..4 {
    first = crew * Measure.all.size
    (free, run) = (first + Int(Measure.free_weekends), first + Int(Measure.weekend_run))
    expect expected[free] == "Free weekends | 13 | 26 | +13"
    expected[free] = "Free weekends | 13 | 13 | same"
    expected[run] = "Weekends worked in a row | 3 | 3 | same"
  }

  save_in_another_tab(tab, longer)
  expect rows(tab, ".by-crew") == expected
  expect tab.texts(notes) == ["Worked", "A shift runs into it", "Worked", "Free"]
  expect tab.count(css(".marks[aria-label='13 of 52 weekends are free'] .free")) == 8 * 13
  expect tab.has_text(css(".method"), "from Friday 18:00 to Monday 06:00, and")
}

test "the present pattern loses its weekends to the same hours" {
  lates = drawn("LLLLL--")
  review = Review { ..example(2027), present: lates, proposed: lates }
  tab = open(review: review.with_weekend(between("Friday 21:59", "Monday 00:00")))
  tab.click("Compare")
  expect figure_row(tab, :free_weekends) == "Free weekends | ✕ 0 | ✕ 0 | same"
  expect tab.texts(css(".outline .track + .weekend")).join(", ")
    == "A shift runs into it, A shift runs into it"
}

test "the method says that Friday's night costs a weekend that begins after it" {
  (begins, is_said) = each(("Saturday 00:00", false), ("Saturday 06:00", true))
  tab = open(review: example(2027).with_weekend(between(begins, "Monday 00:00")))
  tab.click("Compare")
  expect tab.has_text(css(".method"), "even if it ends before the weekend begins") == is_said
  expect proposed_figure(tab, :free_weekends) == "✕ 0"
}

test "long nights and ordinary ones are one run, and one heavy stretch, across the join" {
  tab = open_proposal(drawn("NNN---- ---DDMM", added: three_shifts))
  for (limit, outcome) in [
    ("72", "✓ Kept"),
    ("71:59", "✕ 72 h from Thursday of week 2, across the join."),
  ] {
    tab.click("Draw")
    tab.type("Hours in seven days", limit)
    tab.click("Compare")
    expect proposed_outcome(tab, :seven_days) == outcome
  }

  expect night_outcomes(tab) == ["✓ Kept", "✕ 5 in a row from Saturday of week 2, across the join."]
  expect proposed_figure(tab, :recovery) == "168 h"
}

test "training is work in every term and figure, whether or not it staffs the works" {
  var outcomes = List<List<Text>>()
  for (staffs_works, gap) in [
    (false, "No crew staffs the works for 160 h"),
    (true, "No crew is at work for 152 h"),
  ] {
    tab = open_proposal(drawn("T-----L", added: [AddedShift { ..training, staffs_works }]))
    tab.click("Compare")
    expect tab.has_text(css("[data-outline=proposed] p"), gap)
    expect proposed_outcome(tab, :rest)
      == "✕ Only 10 h after the late shift on Sunday of week 1, across the join."
    expect (proposed_figure(tab, :shifts), proposed_figure(tab, :minutes)) == ("104", "49,920")
    outcomes.push(rows(tab, ".report"))
  }

  expect outcomes[0] == outcomes[1]
}

test "a breach names an added shift as it was typed" {
  tab = open_proposal(drawn("MD-----", added: three_shifts))
  expect helpers.findings(tab, :rest)
    == ["No rest at all after the Long night shift on Monday of week 1."]
}

// A browser sets the text between U+2068 and U+2069 apart, so that what's round it keeps its order.
test "an Arabic or Hebrew name is set apart from its hours, on the screen and on paper" {
  added = [
    AddedShift { ..long_day, name: "تدريب", letter: "T" },
    AddedShift { ..long_night, name: "לילה" },
  ]

  tab = open_proposal(drawn("TTT-MM-", added: added))
  if each(true, false) { tab.click("Compare") } else { tab.set_printing(true) }
  expect tab.texts(css("[data-outline=proposed] p"))[0].replace("\u{a0}", " ").cut('.').0
    == "T = \u{2068}تدريب\u{2069} 06:00–18:00, M = \u{2068}לילה\u{2069} 18:00–06:00 (counts as a night)"
}

// The crew works 27 Saturday nights in 2028, and the clocks go forward in one of them.
test "both patterns follow the year and the clocks that are chosen" {
  saturdays = drawn("------- -----N-")
  tab = open(review: Review { ..example(2027), present: saturdays, proposed: saturdays })
  tab.click("Unroll the year")
  tab.type("Year", "2028")
  tab.click("Compare")
  expect figure_row(tab, :minutes) == "Minutes in the year | 12,900 | 12,900 | same"
  tab.click("Unroll the year")
  tab.type("Clocks", "No clock changes")
  tab.click("Compare")
  expect figure_row(tab, :minutes) == "Minutes in the year | 12,960 | 12,960 | same"
}

test "a proposal that ends an endless run is better, and only its badge is green" {
  tab = open(review: Review {
    ..example(2027),
    present: drawn("----N--"),
    proposed: drawn("EEEEE--"),
  })

  tab.click("Compare")
  expect figure_row(tab, :weekend_run) == "Weekends worked in a row | ✕ no end | 0 | fewer"
  expect tab.texts(css("[data-crew='0'] .trend-better")) == ["−1", "+52", "fewer"]
  expect tab.texts(css(".report .badge.success")) == ["Keeps every term"]
  expect tab.texts(css(".report .badge.danger")) == ["Breaks 2 of 6 terms"]
}

test "the comparison is what's printed, from any step" {
  tab = open()
  expect tab.is_visible(css(".cycle")) and not tab.is_visible(css(".report"))
  tab.set_printing(true)
  expect tab.is_visible(css(".report")) and not tab.is_visible(css(".cycle"))
}

test "the response is printed and kept, and its typing is one step" {
  tab = open()
  tab.click("Compare")
  tab.type(css("textarea"), "We object")
  tab.press(".")
  tab.click("Undo")
  expect tab.value(css("textarea")) == "" and tab.is_disabled("Undo")
  tab.click("Redo")
  tab.reload()
  tab.set_printing(true)
  expect tab.texts(css(".response p")) == ["We object."]
}

test "the response's heading is printed only if there's a response" {
  (response, is_printed) = each(("", false), ("   ", false), ("No.", true))
  tab = open_tab("/")
  click_through(tab, ["Start from", "Five crews, 2-2-2-4", "Compare"])
  tab.type(css("textarea"), response)
  tab.set_printing(true)
  expect tab.is_visible(css("h3", text: "The council’s response")) == is_printed
}

test "typing that follows another change is a step of its own" {
  tab = open()
  tab.click("Compare")
  tab.type(css("textarea"), "We object.")
  click_through(tab, ["Draw", "Add a week", "Compare"])
  tab.press_in(css("textarea"), "x")
  tab.click("Undo")
  expect tab.value(css("textarea")) == "We object."
  expect tab.count(css("[data-outline=proposed] .track")) == 5
}

test "Undo brings back a response that was typed over" {
  tab = open()
  tab.click("Compare")
  for text in ["We object.", "x"] { tab.type(css("textarea"), text) }
  tab.click("Undo")
  expect tab.value(css("textarea")) == "We object."
}

test "Undo can reach all that was ever written in the response" {
  set_time_limit(120s)
  var dice = random.new(each(1, 2, 3, 4, 5, 6))
  tab = open_cycle("-------")
  tab.click("Compare")
  field = css("textarea")
  var written = List<Text>()
  for letter in "abcdefghijklmnopqrstuvwxyz".chars {
    match dice.below(10) {
      0..=4 => tab.press_in(field, "{letter}")
      5..=7 => tab.press_in(field, "backspace")
      8 => tab.type(field, "{letter}")
      else => tab.type(field, "")
    }

    written.push(tab.value(field))
  }

  var reached: List<Text> = [tab.value(field)]
  while tab.is_enabled("Undo") {
    tab.click("Undo")
    reached.push(tab.value(field))
  }

  expect written.filter(text => not reached.any(found => found.contains(text))) == []
}
