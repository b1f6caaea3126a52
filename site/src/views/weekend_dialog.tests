import test_tabs { BrowserTab, css, open_tab }
import ../helpers {
  click_through, findings, kept, open, open_proposal, save_unheard, set_weekend, shown_weekend,
}
import ../rules/review { Review, example }
import ../rules/samples { between, drawn }

with test_tabs

const at_first = "Saturday 00:00 to Monday 00:00"

test "the weekend can be set to its longest or its shortest, and that can be undone" {
  (begins, ends) = each(("Friday 12:00", "Monday 12:00"), ("Saturday 12:00", "Sunday 12:00"))
  tab = open()
  expect shown_weekend(tab) == at_first
  set_weekend(tab, begins: begins, ends: ends)
  expect shown_weekend(tab) == "{begins} to {ends}" and tab.count(css("dialog")) == 0
  expect kept(tab) == example(2027).with_weekend(between(begins, ends))
  tab.click("Undo")
  expect shown_weekend(tab) == at_first and kept(tab) == example(2027)
  expect helpers.toasts(tab) == ["Undid a change to the council’s weekend."]
}

test "a time that's blank or out of range gets advice, and the old one stays" {
  set_time_limit(120s)
  (begins, ends, advice) = each(
    ("Friday 11:59", "Monday 06:00", begins_advice),
    ("Saturday 12:01", "Monday 06:00", begins_advice),
    ("Saturday ", "Monday 06:00", begins_advice),
    ("Friday 18:00", "Sunday 11:59", ends_advice),
    ("Friday 18:00", "Monday 12:01", ends_advice),
    ("Friday 18:00", "Monday ", ends_advice),
  )
  tab = open()
  set_weekend(tab, begins: begins, ends: ends)
  expect tab.texts(css("dialog .alert")) == [advice]
  tab.click("Cancel")
  expect shown_weekend(tab) == at_first and kept(tab) == example(2027) and tab.is_disabled("Undo")
}

test "any weekend comes back from its fields" (weekend: Weekend) {
  expect Form(weekend).weekend() == weekend
}

test "a minute decides both weekend terms, and changes no hours" {
  set_time_limit(120s)
  (letters, minutes, met, passed) = each(
    ("LLLLL--", "125,280", ("Friday 22:00", ""), ("Friday 21:59", "")),
    ("NNNN--N", "124,800", ("", "Sunday 22:00"), ("", "Sunday 22:01")),
    ("EEEEE--", "125,280", ("", "Monday 06:00"), ("", "Monday 06:01")),
  )
  tab = open_proposal(drawn(letters))
  tab.click("Unroll the year")
  free_at_first = if letters == "NNNN--N" { 0 } else { 52 }
  for ((begins, ends), free) in [(("", ""), free_at_first), (met, 52), (passed, 0)] {
    set_weekend(tab, begins: begins, ends: ends)
    expect tab.texts(css(".year dd")).last() == "{free} of 52"
    expect tab.texts(css(".sum td")).last() == minutes
    expect (findings(tab, :free_weekends) + findings(tab, :weekend_run)).join(" ")
      == if free == 0 {
        "Crew A: no free weekend all year. Crew A: every weekend, without end."
      } else {
        ""
      }
  }
}

test "the keys don't undo anything behind the dialog" {
  tab = open()
  click_through(tab, ["Add a week", "Change the weekend"])
  tab.press_in("Cancel", "ctrl+z")
  expect kept(tab)?.proposed.weeks() == 5
  tab.click("Cancel")
  tab.press("ctrl+z")
  expect kept(tab) == example(2027)
}

test "when two tabs have the dialog open, what's entered in both is kept" {
  (tab, other) = (open(), open_tab("/"))
  for each_tab in [tab, other] { each_tab.click("Change the weekend") }
  tab.type("Weekend begins at", "01:30")
  other.type("Weekend ends at", "06:00")
  for each_tab in if each(true, false) { [tab, other] } else { [other, tab] } {
    each_tab.click("Save")
  }

  expect [tab, other].all(each_tab => shown_weekend(each_tab) == "Saturday 01:30 to Monday 06:00")
}

test "a tab that fell behind catches up, and keeps the entry for another try" {
  tab = open()
  newer = Review { ..example(2027), response: "We object." }
  save_unheard(tab, newer)
  set_weekend(tab, begins: "Friday 18:00")
  expect kept(tab) == newer
  tab.click("Save")
  expect kept(tab) == newer.with_weekend(between("Friday 18:00", "Monday 00:00"))
}
