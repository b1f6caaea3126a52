import test_tabs { BrowserTab, css }
import ../helpers { begin_turn, open, open_cycle, turn_ring }

with test_tabs

fn field(crew: Int) -> Text { "Offset of crew {crew_names[crew]}, in days" }

fn offsets(tab: BrowserTab) -> List<Text> {
  List.filled_by(tab.count(css(".crews .crew")), crew => tab.value(field(crew)))
}

test "an offset moves that crew's shifts later, and the hours it leaves are reported" {
  tab = open_cycle("EEEEEEE LLLLLLL NNNNNNN", offsets: [0, 7, 14])
  expect tab.texts(css(".crews .staffing")) == ["A crew is at work at every hour."]
  tab.type(field(0), "1")
  tab.press("enter")
  expect tab.texts(css(".crews .cycle-strip span"))[..21].join("") == "NEEEEEEELLLLLLLNNNNNN"
  expect tab.texts(css(".crews .staffing"))
    == ["No crew is at work for 24 h of each cycle, first at 06:00 on Monday of week 1."]
  expect tab.texts(css(".hub text")) == ["24 h", "unstaffed"] and tab.count(css(".wheel .gap")) == 3
  tab.click("Stagger evenly")
  expect offsets(tab) == ["1", "8", "15"] and tab.count(css(".toast")) == 0
  tab.click("Stagger evenly")
  expect tab.count(css(".toast")) == 1
}

test "an offset outside the cycle goes round it, and a blank one changes nothing" {
  tab = open()
  for crew, text in ["-1", "30", ""] {
    tab.type(field(crew), text)
    tab.press("enter")
  }

  tab.reload()
  expect offsets(tab) == ["27", "2", "14", "21"]
}

test "an offset that isn't a whole number gets advice, and the old one comes back" {
  tab = open()
  tab.type(field(1), each("1.5", "seven"))
  tab.press("enter")
  expect helpers.toasts(tab) == ["Give the offset as a whole number of days."]
  expect tab.value(field(1)) == "7" and tab.is_disabled("Undo")
}

test "a ring turned a quarter, over the top of the wheel, moves its crew by a week" {
  tab = open()
  turn_ring(tab, 1)
  tab.point_at(css(".wheel"), 295.0, 295.0)
  expect offsets(tab) == ["0", "14", "14", "21"]
  expect tab.attribute(css(`[data-ring="1"]`), "transform") == "rotate(180 200 200)"
  tab.click("Undo")
  expect offsets(tab) == ["0", "7", "14", "21"] and tab.is_disabled("Undo")
}

test "a ring that's turned straight after an offset is typed counts too" {
  tab = open()
  tab.type(field(1), "8")
  turn_ring(tab, 0)
  expect offsets(tab) == ["7", "8", "14", "21"]
}

test "a ring that's dropped with Escape stays dropped" {
  tab = open()
  begin_turn(tab, 1)
  tab.press("escape")
  tab.point_at(css(".wheel"), 295.0, 295.0)
  tab.pointer_up()
  expect offsets(tab) == ["0", "7", "14", "21"]
}

test "crews come and go at the end" {
  tab = open()
  tab.click("Remove the last crew")
  tab.click("Remove the last crew")
  tab.click("Add a crew")
  expect offsets(tab) == ["0", "7", "14"] and tab.count(css(".ring")) == 3
}

test "Saturday 06:00 is three quarters of the way round a wheel of one week" {
  tab = open_cycle("-----E-")
  expect tab.attribute(css(".wheel .shift"), "d")?.starts_with("M80 200 ") == true
}
