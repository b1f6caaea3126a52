import json
import test_tabs { BrowserTab, css }
import ../helpers { cycle, day, open, open_cycle, open_proposal }
import ../rules/review { Review, example }
import ../rules/samples { drawn }
import ../rules/shifts { Hours }
import ../rules/terms { Count }

with test_tabs

fn enter(tab: BrowserTab, term: Term, text: Str) {
  tab.type(term.title, text)
  tab.press("enter")
}

fn summaries(tab: BrowserTab) -> List<Text> { tab.texts(css(".sides .badge")) }

test "the example's faults are each put into words" {
  tab = open()
  expect summaries(tab) == ["Keeps every term", "Breaks 4 of 6 terms"]
  expect tab.texts(css(".terms .findings p")) == [
    "Only 8 h after the late shift on Friday of week 3.",
    "5 in a row from Saturday of week 4, across the join.",
    "Crews A, B, C, D: no free weekend all year.",
    "Crews A, B, C, D: every weekend, without end.",
  ]
}

test "erasing Friday's night frees the weekend" {
  tab = open()
  tab.press_in(day(11), "o")
  expect tab.texts(css(`.cycle [data-week="2"] .weekend`)) == ["Free"]
  expect summaries(tab)[1] == "Breaks 2 of 6 terms"
  enter(tab, :free_weekends, "14")
  enter(tab, :weekend_run, "2")
  expect helpers.findings(tab, :free_weekends) == ["Crews A, B, C, D: only 13 free weekends."]
  expect helpers.findings(tab, :weekend_run) == ["Crews A, B, C, D: 3 in a row."]
  expect summaries(tab)[0] == "Breaks 2 of 6 terms"
}

test "rest and working days are checked across the join" {
  tab = open_cycle("EEEEE-- ----NNN")
  at_join = "No rest at all after the night shift on Sunday of week 2, across the join."
  expect helpers.findings(tab, :rest) == [at_join]
  expect helpers.findings(tab, :recovery) == [at_join]
  expect helpers.findings(tab, :shift_run) == ["8 in a row from Friday of week 2, across the join."]
}

test "a rest that only the clock change shortens is reported" {
  tab = open_cycle("E---N--")
  expect helpers.findings(tab, :recovery) == ["Crew A: only 47 h when the clocks go forward."]
}

test "shifts that overlap break even a limit of no rest" {
  var proposed = drawn("NE-----")
  proposed.kinds.night.end = 6 * 60 + 30
  tab = open(review: Review { ..example(2027), proposed })
  enter(tab, :rest, "0")
  expect helpers.findings(tab, :rest)
    == ["The next shift begins 30 min before the end of the night shift on Monday of week 1."]
}

test "nights that never stop break any limit" {
  tab = open_cycle("NNNNNNN")
  enter(tab, :night_run, "999")
  expect helpers.findings(tab, :night_run) == ["Every day of the cycle, without end."]
}

test "each term has its own limit and its own mark" {
  tab = open()
  expect Term.all.map(term => tab.value(term.title)) == ["11", "48", "4", "7", "12", "3", ""]
  expect Term.all.filter_map(
    term => tab.attribute(css("[data-term={term.name}] .outcome"), "aria-label")
  ) == ["Broken", "Kept", "Broken", "Kept", "Broken", "Broken", "Not checked"]
}

test "a blank limit isn't checked" {
  tab = open()
  enter(tab, :rest, "")
  expect summaries(tab)[1] == "Breaks 3 of 5 terms"
  expect tab.attribute(css("[data-term=rest] .outcome"), "aria-label") == "Not checked"
  for term in Term.all { enter(tab, term, "") }
  tab.reload()
  expect summaries(tab) == ["No terms agreed", "No terms agreed"]
  expect tab.count(css(".sides .badge:is(.success, .danger)")) == 0
}

test "a refused limit gets advice, and leaves the old one in force" {
  set_time_limit(120s)
  tab = open()
  enter(
    tab,
    :rest,
    each("eleven", "-1", "1000", "11.33", "11:60", "11:5", "1,000", "-0.5", "999:01"),
  )
  expect helpers.toasts(tab) == [
    "Rest between shifts: Give 0 to 999 hours as “11”, “11.5”, “11,5” or “11:30”. A decimal has one or two places, and must come to whole minutes.",
  ]
  expect tab.value(Term.rest.title) == "11"
  expect summaries(tab)[1] == "Breaks 4 of 6 terms" and tab.is_disabled("Undo")
}

test "the other limits stay whole numbers" {
  tab = open()
  enter(tab, :night_run, each("four", "-1", "4.5", "4:00", "1000"))
  expect helpers.toasts(tab) == ["Nights in a row: Give a whole number from 0 to 999."]
  expect tab.value(Term.night_run.title) == "4" and tab.is_disabled("Undo")
}

test "a rest keeps its term when it's at least the limit, to the minute" {
  var proposed = drawn("LE-----")
  proposed.kinds.early = Hours { start: 9 * 60 + 15, end: 17 * 60 + 15 }
  tab = open_proposal(proposed)
  breach = "Only 11 h 15 after the late shift on Monday of week 1."
  for (text, shown, found) in [
    ("11.25", "11:15", ""),
    ("11:16", "11:16", breach),
    ("11:15", "11:15", ""),
    ("11.5", "11:30", breach),
    ("11,5", "11:30", breach),
  ] {
    enter(tab, :rest, text)
    expect tab.value(Term.rest.title) == shown and helpers.findings(tab, :rest).join("") == found
  }

  tab.click("Compare")
  expect tab.is_visible("at least 11 h 30")
  tab.reload()
  tab.click("Compare")
  expect tab.is_visible("at least 11 h 30")
}

test "so does the rest after nights" {
  tab = open_proposal(drawn("E---N--"))
  enter(tab, :recovery, "48:01")
  expect helpers.findings(tab, :recovery)
    == ["Only 48 h after the night shift on Friday of week 1, across the join."]
  enter(tab, :recovery, "48:00")
  expect helpers.findings(tab, :recovery) == [] and tab.value(Term.recovery.title) == "48"
}

test "hours in seven days are typed as a rest is, and the heaviest days are their one breach" {
  tab = open_cycle("EEEE--- ---EEEE")
  enter(tab, :seven_days, "56")
  expect tab.attribute(css("[data-term=seven_days] .outcome"), "aria-label") == "Kept"
  enter(tab, :seven_days, "47,5")
  expect helpers.findings(tab, :seven_days) == ["56 h from Thursday of week 2, across the join."]
  expect tab.texts(css(`[data-week="2"] .flag-seven_days`)) == ["56 h in 7 days"]
  enter(tab, :seven_days, "47:60")
  expect helpers.toasts(tab) == ["Hours in seven days: {hours_advice}"]
  tab.reload()
  expect tab.value(Term.seven_days.title) == "47:30"
  tab.click("Compare")
  expect tab.is_visible("at most 47 h 30")
  expect tab.has_text(css(".method"), "any seven consecutive days")
}

test "seven days that end with the cycle don't cross the join" {
  tab = open_cycle("------- EEEEEEE")
  enter(tab, :seven_days, "0")
  expect helpers.findings(tab, :seven_days) == ["56 h from Monday of week 2."]
}

test "a limit that's refused as the member leaves its field gets the advice too" {
  tab = open()
  tab.type(Term.night_run.title, "4,5")
  tab.press("tab")
  expect helpers.toasts(tab) == ["Nights in a row: Give a whole number from 0 to 999."]
  expect tab.value(Term.night_run.title) == "4"
}

test "the advice is what Count itself gives" {
  expect json.decode<Count>("-1") fails json.Error { reason: count_advice, .. }
}

test "the least and the greatest limit are taken" {
  (text, summary) = each(("0", "Breaks 3 of 6 terms"), (" 999 ", "Breaks 4 of 6 terms"))
  tab = open()
  enter(tab, :rest, text)
  expect helpers.toasts(tab) == []
  tab.reload()
  expect tab.value(Term.rest.title) == text.trim() and summaries(tab)[1] == summary
}

test "a limit can be typed in the digits of the member's keyboard" {
  tab = open()
  enter(tab, :rest, each("１２", "١٢", "१२"))
  expect tab.value(Term.rest.title) == "12" and helpers.toasts(tab) == []
}

test "each pattern is drawn by itself, and Undo turns to the one that it changes" {
  tab = open()
  tab.click(css("[data-side=present]"))
  tab.click(day(4))
  expect cycle(tab) == "EELLENN --EELLL NN--EEE LLNN---"
  expect summaries(tab) == ["Breaks 1 of 6 terms", "Breaks 4 of 6 terms"]
  tab.click(css("[data-side=proposed]"))
  tab.click("Undo")
  expect cycle(tab) == "EELLNNN --EELLL NN--EEE LLNN---"
}

test "findings after the third are folded away" {
  tab = open_cycle("LELELE- LE-----")
  tab.click(css("summary", text: "1 more"))
  expect helpers.findings(tab, :rest)[2..] == [
    "Only 8 h after the late shift on Friday of week 1.",
    "Only 8 h after the late shift on Monday of week 2.",
  ]
}
