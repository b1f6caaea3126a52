import test_tabs { BrowserTab, css }
import ./helpers { cycle, day, open, shown_weekend, start_from }

with test_tabs

fn lies_over(tab: BrowserTab, target: Str, number: Int) -> Bool {
  tab.bounding_box(target).overlaps(tab.bounding_box(day(number)))
}

test "a double click on Save sets the weekend, and leaves the night behind the button" {
  set_time_limit(120s)
  tab = open()
  tab.resize(1366, 768)
  start_from(tab, "Five crews, 2-2-2-4")
  change = tab.bounding_box("Change the weekend")
  tab.scroll_by(css("h1"), 0.0, change.y + change.height - 768.0)
  tab.click("Change the weekend")
  tab.type("Weekend ends at", "06:00")
  expect lies_over(tab, "Save", 34)
  tab.double_click("Save")
  expect shown_weekend(tab) == "Saturday 00:00 to Monday 06:00"
  expect cycle(tab)[32..39] == "--EELLN"
  expect tab.texts(css("[data-side=proposed] .badge")) == ["Breaks 2 of 6 terms"]
}

test "a double click on Cancel changes nothing, and quick clicks on two days then draw both" {
  tab = open()
  tab.resize(1366, 768)
  for target in [css("[data-side=present]"), "Name and times"] { tab.click(target) }
  expect lies_over(tab, "Cancel", 27)
  tab.double_click("Cancel")
  expect cycle(tab) == "EELLNNN --EELLL NN--EEE LLNN---" and tab.is_disabled("Undo")
  for number in [0, 2] { tab.click(day(number)) }
  expect cycle(tab) == "EEELNNN --EELLL NN--EEE LLNN---"
}

test "a double click on a template gives just that template" {
  tab = open()
  tab.resize(1366, 768)
  tab.click("Start from")
  expect lies_over(tab, "Panama, 12 hours", 13)
  tab.point_at("Panama, 12 hours", 12.0, 12.0)
  tab.double_click("Panama, 12 hours")
  expect cycle(tab) == "EE--EEE --EE--- NN--NNN --NN---"
}
