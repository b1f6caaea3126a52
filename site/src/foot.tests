// Where the page's foot is, after a change that makes the page shorter.
import test_tabs { BrowserTab, css, open_tab }
import ./helpers { cycle, day, open }

with test_tabs

fn scroll_to_foot(tab: BrowserTab) { tab.scroll_by(css(".app"), 0.0, 20000.0) }

// How far the window reaches past the page's foot and its margin. A page scrolls by whole pixels.
fn room(tab: BrowserTab, window_height: Int) -> F64 {
  page = tab.bounding_box(css(".app"))
  (F64(window_height) - page.y - page.height).floor()
}

test "the foot is in place once half of a laptop's screen is made whole, on every step" {
  set_time_limit(120s)
  tab = open()
  tab.resize(683, 650)
  tab.click(each("Draw", "Unroll the year", "Compare"))
  scroll_to_foot(tab)
  tab.resize(1366, 650)
  expect room(tab, 650) <= 0.0
}

test "the foot is in place after zooming out" {
  tab = open()
  tab.resize(1024, 600, pixel_ratio: 1.25)
  scroll_to_foot(tab)
  tab.resize(1280, 750)
  expect room(tab, 750) <= 0.0
}

test "the foot is in place after a tablet is turned" {
  tab = open()
  tab.resize(820, 1180)
  scroll_to_foot(tab)
  tab.resize(1180, 820)
  expect room(tab, 820) <= 0.0
}

test "the comparison's foot is in place after four crews are undone, or removed in another tab" {
  set_time_limit(120s)
  tab = open()
  tab.resize(1366, 768)
  for _ in 0..4 { tab.click("Add a crew") }
  tab.click("Compare")
  scroll_to_foot(tab)
  expect tab.count(css("[data-crew]")) == 8
  if each(true, false) {
    for _ in 0..4 { tab.press("ctrl+z") }
  } else {
    other = open_tab("/")
    for _ in 0..4 { other.click("Remove the last crew") }
  }

  expect tab.count(css("[data-crew]")) == 4
  expect room(tab, 768) <= 0.0
}

test "a stroke straight after typing leaves room under the foot, until the window is widened" {
  tab = open()
  tab.resize(800, 1900)
  tab.click("Off")
  scroll_to_foot(tab)
  tab.type("Rest between shifts", "8")
  places = tab.bounding_boxes(css(".day"))
  tab.hover(day(21))
  tab.pointer_down()
  for number in 21..28 {
    tab.point_at(day(number), 40.0, 5.0)
    expect tab.bounding_boxes(css(".day")) == places
  }

  tab.pointer_up()
  expect tab.bounding_boxes(css(".day")) == places and room(tab, 1900) > 0.0
  expect (tab.value("Rest between shifts"), cycle(tab)[16..]) == ("8", "--ELLEE -------")
  tab.resize(1366, 1900)
  expect tab.bounding_box(css(".app")).y == 0.0
}
