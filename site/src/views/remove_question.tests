import test_tabs { BrowserTab, css, open_tab }
import ../helpers { begin_stroke, click_through, cycle, day, kept, open_proposal }
import ../rules/samples { drawn, long_day, three_shifts, training }

with test_tabs

fn minutes(tab: BrowserTab) -> Text? {
  tab.click("Unroll the year")
  cells = tab.texts(css(".sum td"))
  tab.click("Draw")
  cells.last()
}

test "removing a shift that's drawn asks what takes its days, and is one step" {
  set_time_limit(120s)
  tab = open_proposal(drawn("DDM-T--", added: three_shifts))
  expect minutes(tab) == "137,760"
  click_through(tab, ["More shifts", "Edit Long day"])
  tab.type("Letter", "k")
  tab.click("Save")
  before = kept(tab)
  click_through(tab, ["More shifts", "Remove Long day"])
  expect tab.texts(css(".heir")) == ["Early", "Late", "Night", "Long night", "Training", "Off"]
  tab.click("Cancel")
  expect kept(tab) == before and cycle(tab) == "KKM-T--" and minutes(tab) == "137,760"
  click_through(tab, ["More shifts", "Remove Long day", "Give its days to Early"])
  expect cycle(tab) == "EEM-T--" and minutes(tab) == "112,800"
  tab.click("Undo")
  expect kept(tab) == before and cycle(tab) == "KKM-T--"
}

test "one that isn't drawn goes at once, and takes its brush with it" {
  tab = open_proposal(drawn("DT-----", added: three_shifts))
  click_through(tab, ["Long night", "More shifts", "Remove Long night"])
  tab.click(day(6))
  expect kept(tab)?.proposed == drawn("DT----E", added: [long_day, training])
}

test "the question follows what another tab removes" {
  tab = open_proposal(drawn("DD-----", added: three_shifts))
  other = open_tab("/")
  click_through(tab, ["More shifts", "Remove Long day"])
  click_through(other, ["More shifts", "Remove Training"])
  expect tab.texts(css(".heir")) == ["Early", "Late", "Night", "Long night", "Off"]
  click_through(other, ["More shifts", "Remove Long day", "Give its days to Long night"])
  expect tab.is_visible(gone_advice) and tab.count(css(".heir")) == 0
  tab.press("escape")
  expect cycle(tab) == "MM-----" and tab.count(css("dialog")) == 0
}

test "another tab's calendar, or its drag, outlasts a shift that's removed" {
  set_time_limit(120s)
  tab = open_proposal(drawn("DD-----", added: three_shifts))
  (reading, dragging) = (open_tab("/"), open_tab("/"))
  reading.click("Unroll the year")
  dragging.click("Long day")
  begin_stroke(dragging, [4])
  click_through(tab, ["More shifts", "Remove Long day", "Give its days to Late"])
  dragging.pointer_up()
  expect cycle(dragging) == "LL-----"
  expect reading.texts(css("[data-month='2'] .date b")).join("") == "L".repeat(8)
}
