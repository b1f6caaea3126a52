import test_tabs { css, open_tab }
import ../helpers { click_through, findings, open, open_cycle }

with test_tabs

test "new times move the shifts, their rests and the weekend" {
  tab = open_cycle("--LEL--")
  expect tab.texts(css(".cycle [data-week] .weekend")) == ["Free"]
  tab.click("Name and times")
  tab.type("Name", " Long lates ")
  tab.type("Late shift ends", "00:30")
  tab.click("Save")
  expect tab.texts(css("[data-side=proposed] strong")) == ["Long lates"]
  expect tab.is_visible("14:00–00:30")
  expect findings(tab, :rest) == ["Only 5 h 30 after the late shift on Wednesday of week 1."]
  expect tab.texts(css(".cycle [data-week] .weekend")) == ["A shift runs into it"]
}

test "a mistake is explained, and nothing is saved" {
  set_time_limit(120s)
  (field, text, advice) = each(
    ("Name", " ", "Give the pattern a name."),
    ("Week 1 begins on", "", "Give the Monday on which week 1 begins."),
    (
      "Week 1 begins on",
      "2027-01-01",
      "1 January 2027 is a Friday. Week 1 has to begin on a Monday.",
    ),
    ("Late shift starts", "", "Give the late shift a start and an end."),
    ("Early shift ends", "06:00", "The early shift can’t end at the time it starts."),
    ("Night shift ends", "00:00", "The night shift has to run past midnight, or begin after it."),
  )
  tab = open()
  tab.click("Name and times")
  before = tab.value(field)
  tab.type(field, text)
  tab.click("Save")
  expect tab.texts(css("dialog .alert")) == [advice]
  tab.click("Cancel")
  expect tab.is_disabled("Undo")
  tab.click("Name and times")
  expect tab.value(field) == before
}

test "another first Monday moves the cycle on the calendar" {
  tab = open_cycle("N------ -------")
  tab.click("Name and times")
  tab.type("Week 1 begins on", "2027-01-25")
  tab.click("Save")
  tab.click("Unroll the year")
  expect tab.texts(css("[data-month='1'] .duty-night .of-month")) == ["11", "25"]
}

test "a new name doesn't put back the hours that another tab has changed" {
  tab = open()
  other = open_tab("/")
  tab.click("Name and times")
  click_through(other, ["Start from", "Panama, 12 hours"])
  tab.type("Name", "Second offer")
  tab.click("Save")
  expect other.texts(css(".brush small"))
    == ["06:00–18:00", "14:00–22:00", "18:00–06:00", "No shift"]
}

const entries = [
  ("Name", "Second offer"),
  ("Week 1 begins on", "2027-01-25"),
  ("Early shift starts", "05:00"),
  ("Late shift ends", "23:00"),
  ("Night shift ends", "07:00"),
]

test "when two tabs have the dialog open, what's entered in both is kept" {
  set_time_limit(120s)
  last = each(0..entries.size)
  (tab, other) = (open(), open_tab("/"))
  for each_tab in [tab, other] { each_tab.click("Name and times") }
  for i, (field, text) in entries {
    (if i == last { tab } else { other }).type(field, text)
  }

  for each_tab in [other, tab] { each_tab.click("Save") }
  other.click("Name and times")
  expect entries.map(entry => other.value(entry.0)) == entries.map(entry => "{entry.1}")
}

test "a shift's start and end are saved together, over another tab's change to one of them" {
  (tab, other) = (open_tab("/"), open_tab("/"))
  tab.click("Name and times")
  tab.type("Late shift ends", "23:00")
  other.click("Name and times")
  other.type("Early shift starts", "05:00")
  other.type("Late shift starts", "13:00")
  other.click("Save")
  expect tab.texts(css(".brush small")) == ["05:00–14:00", "13:00–22:00", "22:00–06:00", "No shift"]
  tab.click("Save")
  expect tab.texts(css(".brush small")) == ["05:00–14:00", "14:00–23:00", "22:00–06:00", "No shift"]
}

test "a click beside the dialog keeps what's entered, and Escape drops it" {
  tab = open()
  tab.click("Name and times")
  tab.type("Name", "Second offer")
  tab.point_at(css("dialog"), -100.0, 20.0)
  tab.pointer_down()
  tab.pointer_up()
  expect tab.count(css("dialog")) == 1 and tab.value("Name") == "Second offer"
  tab.press("escape")
  expect tab.count(css("dialog")) == 0 and tab.is_disabled("Undo")
}
