import test_tabs { BrowserTab, css, open_tab }
import ./helpers {
  choose_file, click_through, cycle, day, example_cycle, kept, open, open_cycle, open_proposal,
  shown_weekend,
}
import ./rules/review { Review }
import ./rules/samples { drawn, three_shifts }

with test_tabs

fn lies_over(tab: BrowserTab, target: Str, number: Int) -> Bool {
  tab.bounding_box(target).overlaps(tab.bounding_box(day(number)))
}

test "a double click on Save sets the weekend, and leaves the night behind the button" {
  set_time_limit(120s)
  tab = open()
  tab.resize(1366, 768)
  click_through(tab, ["Start from", "Five crews, 2-2-2-4"])
  change = tab.bounding_box("Change the weekend")
  tab.scroll_by(css("h1"), 0.0, change.y + change.height - 768.0)
  tab.click("Change the weekend")
  tab.type("Weekend ends at", "06:00")
  expect lies_over(tab, "Save", 34)
  tab.double_click("Save")
  expect shown_weekend(tab) == "Saturday 00:00 to Monday 06:00"
  expect cycle(tab)[32..39] == "--EELLN"
  expect tab.texts(css("[data-side=proposed] .badge")) == ["Breaks 2 of 6 terms"]
}

test "a double click on Cancel changes nothing, and quick clicks on two days then draw both" {
  tab = open()
  tab.resize(1366, 768)
  click_through(tab, [css("[data-side=present]"), "Name and times"])
  expect lies_over(tab, "Cancel", 27)
  tab.double_click("Cancel")
  expect cycle(tab) == "EELLNNN --EELLL NN--EEE LLNN---" and tab.is_disabled("Undo")
  for number in [0, 2] { tab.click(day(number)) }
  expect cycle(tab) == "EEELNNN --EELLL NN--EEE LLNN---"
}

test "a double click on a template gives just that template" {
  tab = open()
  tab.resize(1366, 768)
  tab.click("Start from")
  expect lies_over(tab, "Panama, 12 hours", 13)
  tab.point_at("Panama, 12 hours", 12.0, 12.0)
  tab.double_click("Panama, 12 hours")
  expect cycle(tab) == "EE--EEE --EE--- NN--NNN --NN---"
}

// Each way to close what lies over the page, as the clicks that lead to it. "file" chooses one.
const closings: List<List<Text>> = [
  ["Name and times", "Save"],
  ["Name and times", "Cancel"],
  ["Change the weekend", "Save"],
  ["Change the weekend", "Cancel"],
  ["More shifts", "Add a shift"],
  ["More shifts", "Add a shift", "Cancel"],
  ["More shifts", "Edit Training", "Save"],
  ["More shifts", "Remove Training"],
  ["More shifts", "Remove Long day", "Give its days to Night"],
  ["More shifts", "Remove Long day", "Cancel"],
  ["Start from", "The present pattern"],
  ["Start from", "Blank cycle"],
  ["Start from", css("[id$=veil]")],
  ["file", "Cancel"],
  ["file", "Open without saving"],
  ["file", "Save to a file, then open"],
]

fn choose_older_file(tab: BrowserTab) {
  click_through(tab, ["Save to a file", "Add a week"])
  choose_file(tab, tab.downloads()[0].text())
}

fn focused(tab: BrowserTab) -> Text {
  if tab.count(css(":focus")) == 0 { "nothing" } else { tab.name_of(css(":focus")) }
}

// The cycle is long, so that days lie behind whatever opens, and a stroke would change any of them.
fn outcome(clicks: [Text], is_double: Bool) -> (Review?, Text) {
  tab = open_proposal(drawn("D" + "-".repeat(41), added: three_shifts))
  for target in clicks[..clicks.size - 1] {
    if target == "file" { choose_older_file(tab) } else { tab.click(target) }
  }

  last = clicks[clicks.size - 1]
  expect tab.bounding_box(last).y < tab.bounding_box(day(41)).y
  if is_double { tab.double_click(last) } else { tab.click(last) }
  found = (kept(tab), focused(tab))
  tab.close()
  found
}

test "whatever closes a dialog or a menu does the same for a double click as for one" {
  set_time_limit(120s)
  clicks = closings[each(0..closings.size)]
  expect outcome(clicks, true) == outcome(clicks, false)
}

test "a double click on a block means the block, though the first click takes it away" {
  tab = open_cycle("NNN----")
  tab.click("Off")
  tab.point_at(css("[data-week] .track"), tab.bounding_box(day(0)).width * 26.0 / 24.0, 30.0)
  tab.double_click(css("[data-week] .track"))
  expect cycle(tab) == "-NN----"
}

test "a double click on a button that stays where it is counts twice" {
  tab = open_tab("/")
  tab.double_click("Add a week")
  expect cycle(tab) == "{example_cycle} ------- -------"
  tab.click("Undo")
  expect cycle(tab) == "{example_cycle} -------"
}
