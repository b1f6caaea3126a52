import test_tabs { BrowserTab, css, open_tab }
import ../helpers { click_through, cycle, day, kept, open, open_proposal, save_unheard }
import ../rules/review { Review, example }
import ../rules/samples { drawn, hours, long_day, long_night, three_shifts, training }

with test_tabs

fn fill(tab: BrowserTab, entries: [Str]) {
  for i, field in ["Name", "Letter", "Starts", "Ends"] { tab.type(field, entries[i]) }
}

fn add(tab: BrowserTab, entries: [Str], marks: [Str] = []) {
  click_through(tab, ["More shifts", "Add a shift"])
  fill(tab, entries)
  for mark in marks { tab.click(mark) }
  tab.click("Save")
}

fn advice(tab: BrowserTab) -> Text { tab.texts(css("dialog .alert")).join("") }

fn open_three() -> BrowserTab { open_proposal(drawn("DDM-T--", added: three_shifts)) }

test "shifts are added in order, to just the pattern that's shown" {
  tab = open()
  add(tab, [" Long day ", "d", "06:00", "18:00"])
  add(tab, ["Long night", "M", "18:00", "06:00"], marks: ["Night shift"])
  add(tab, ["Training", "T", "08:00", "16:00"], marks: ["Staffs the works"])
  var expected = example(2027)
  expected.proposed.kinds.added = three_shifts
  expect kept(tab) == expected
}

test "an entry that breaks a rule gets advice, and changes nothing" {
  set_time_limit(120s)
  tab = open_three()
  click_through(tab, ["More shifts", "Add a shift"])
  tab.click("Night shift")
  name_advice = "Give the shift a name of 1 to 20 characters."
  letter_advice = "Give the shift one letter from A to Z."
  for (field, text, expected) in [
    ("Letter", "o", "The letter O is taken. Choose another."),
    ("Letter", "d", "The letter D is taken. Choose another."),
    ("Letter", "7", letter_advice),
    ("Letter", "ä", letter_advice),
    ("Letter", "AB", letter_advice),
    ("Letter", "", letter_advice),
    ("Name", " long DAY ", "The name “long DAY” is taken. Choose another."),
    ("Name", "night", "The name “night” is taken. Choose another."),
    ("Name", " \u{a0} ", name_advice),
    ("Name", "Training and meetings", name_advice),
    ("Ends", "08:00", "The Cover shift can’t end at the time it starts."),
    ("Ends", "", "Give the Cover shift a start and an end."),
    ("Starts", "14:00", "A night shift has to run past midnight, or begin after it."),
  ] {
    fill(tab, ["Cover", "C", "08:00", "22:00"])
    tab.type(field, text)
    tab.click("Save")
    expect advice(tab) == expected
  }

  tab.click("Cancel")
  expect tab.is_disabled("Undo") and kept(tab)?.proposed.kinds.added == three_shifts
}

test "a name's case and length go by its characters, in any script" {
  tab = open()
  add(tab, ["ü".repeat(20), "U", "08:00", "16:00"])
  add(tab, ["U\u{308}".repeat(20), "V", "08:00", "16:00"])
  expect advice(tab).contains("is taken") and kept(tab)?.proposed.kinds.added.size == 1
}

test "a fourth and a fifth shift can be added, and a sixth can't, even from another tab" {
  set_time_limit(120s)
  (tab, other) = (open_three(), open_tab("/"))
  click_through(other, ["More shifts", "Add a shift"])
  add(tab, ["Fourth", "F", "08:00", "16:00"])
  add(tab, ["Fifth", "G", "08:00", "16:00"])
  click_through(tab, ["More shifts", "Add a shift"])
  expect helpers.toasts(tab) == [full_advice] and tab.count(css("dialog")) == 0
  fill(other, ["Sixth", "S", "08:00", "16:00"])
  other.click("Save")
  expect advice(other) == full_advice
  expect kept(tab)?.proposed.kinds.added.map(shift => "{shift.letter}").join("") == "DMTFG"
}

test "a shift keeps its days under a new letter, and the old letter draws nothing" {
  tab = open_three()
  click_through(tab, ["More shifts", "Edit Long day"])
  tab.type("Letter", "k")
  tab.click("Save")
  tab.press_in(day(6), "d")
  expect cycle(tab) == "KKM-T--"
  tab.press_in(day(6), "k")
  expect cycle(tab) == "KKM-T-K"
}

test "new times for the first three shifts leave the added ones alone" {
  tab = open_three()
  tab.click("Name and times")
  tab.type("Late shift ends", "23:00")
  tab.click("Save")
  expect kept(tab)?.proposed.kinds.added == three_shifts and tab.is_visible("14:00–23:00")
}

test "when two tabs edit one shift, what's entered in both is kept" {
  set_time_limit(120s)
  (tab, other) = (open_three(), open_tab("/"))
  for each_tab in [tab, other] { click_through(each_tab, ["More shifts", "Edit Long day"]) }
  tab.type("Name", "Weekend")
  tab.click("Staffs the works")
  other.type("Letter", "W")
  other.type("Ends", "17:00")
  other.click("Night shift")
  for each_tab in if each(true, false) { [tab, other] } else { [other, tab] } {
    each_tab.click("Save")
  }

  edited = AddedShift {
    duty: long_day.duty,
    name: "Weekend",
    letter: "W",
    hours: hours(6, 17),
    has_night_mark: true,
    staffs_works: false,
  }

  expect kept(tab)?.proposed == drawn("WWM-T--", added: [edited, long_night, training])
}

test "an edit doesn't go to a shift that another tab has put in that one's place" {
  tab = open_three()
  click_through(tab, ["More shifts", "Edit Long day"])
  tab.type("Ends", "17:00")
  proposed = drawn("T------", added: [AddedShift { ..training, duty: long_day.duty }])
  save_unheard(tab, Review { ..example(2027), proposed })
  for _ in 0..2 { tab.click("Save") }
  expect advice(tab) == gone_advice and kept(tab)?.proposed == proposed
}

test "the keys don't turn to the other pattern behind a dialog" {
  tab = open()
  click_through(tab, ["Add a week", css("[data-side=present]")])
  if each(true, false) {
    click_through(tab, ["More shifts", "Add a shift"])
  } else {
    tab.click("Name and times")
  }

  tab.press_in("Cancel", "ctrl+z")
  expect tab.attribute(css("[data-side=present]"), "aria-pressed") == "true"
}
