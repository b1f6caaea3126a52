// Where the page's foot is, after a change that makes the page shorter.
import test_tabs { BrowserTab, css, open_tab }
import ./helpers {
  begin_stroke, cycle, day, kept, open, open_cycle, save_in_another_tab, save_unheard,
}
import ./rules/review { Review }

with test_tabs

fn scroll_to_foot(tab: BrowserTab) { tab.scroll_by(css(".app"), 0.0, 20000.0) }

// How far the window reaches past the page's foot and its margin. A page scrolls by whole pixels.
fn room(tab: BrowserTab, height: Int) -> F64 {
  page = tab.bounding_box(css(".app"))
  (F64(height) - page.y - page.height).floor()
}

// Drags along a week, and expects no day to move meanwhile or afterwards.
fn draw_week_in_place(tab: BrowserTab, week: Int) {
  places = tab.bounding_boxes(css(".day"))
  for weekday in [0, 3, 6] {
    tab.point_at(day((week - 1) * 7 + weekday), 40.0, 5.0)
    if weekday == 0 { tab.pointer_down() }
    expect tab.bounding_boxes(css(".day")) == places
  }

  tab.pointer_up()
  expect tab.bounding_boxes(css(".day")) == places
}

test "the foot is in place once half of a laptop's screen is made whole, on every step" {
  set_time_limit(120s)
  tab = open()
  tab.resize(683, 650)
  tab.click(each("Draw", "Unroll the year", "Compare"))
  scroll_to_foot(tab)
  tab.resize(1366, 650)
  expect room(tab, 650) <= 0.0
}

test "no room is left by a scroll to the foot and back before the window is widened" {
  tab = open_tab("/")
  tab.resize(683, 650)
  scroll_to_foot(tab)
  tab.scroll_by(css(".app"), 0.0, -20000.0)
  expect tab.bounding_box(css(".app")).y == 0.0
  tab.resize(1366, 650)
  scroll_to_foot(tab)
  expect -1.0 <= room(tab, 650) <= 0.0
}

test "the foot is in place after zooming out" {
  tab = open()
  tab.resize(1024, 600, pixel_ratio: 1.25)
  scroll_to_foot(tab)
  tab.resize(1280, 750)
  expect room(tab, 750) <= 0.0
}

test "the foot is in place after a tablet is turned" {
  tab = open()
  tab.resize(820, 1180)
  scroll_to_foot(tab)
  tab.resize(1180, 820)
  expect room(tab, 820) <= 0.0
}

test "the comparison's foot is in place after four crews are undone, or removed in another tab" {
  set_time_limit(120s)
  tab = open()
  tab.resize(1366, 768)
  for _ in 0..4 { tab.click("Add a crew") }
  tab.click("Compare")
  scroll_to_foot(tab)
  expect tab.count(css("[data-crew]")) == 8
  if each(true, false) {
    for _ in 0..4 { tab.press("ctrl+z") }
  } else {
    other = open_tab("/")
    for _ in 0..4 { other.click("Remove the last crew") }
  }

  expect tab.count(css("[data-crew]")) == 4
  expect room(tab, 768) <= 0.0
}

test "a stroke straight after typing leaves room under the foot, until the window is widened" {
  tab = open()
  tab.resize(800, 1900)
  tab.click("Off")
  scroll_to_foot(tab)
  tab.type("Rest between shifts", "8")
  draw_week_in_place(tab, 4)
  expect room(tab, 1900) > 0.0
  expect (tab.value("Rest between shifts"), cycle(tab)[16..]) == ("8", "--ELLEE -------")
  tab.resize(1366, 1900)
  expect tab.bounding_box(css(".app")).y == 0.0
}

test "no change of the window's size leaves room, and a page that fits is shown from its top" {
  set_time_limit(120s)
  tab = open()
  tab.click(each("Draw", "Unroll the year", "Compare"))
  sizes = [(360, 740), (820, 1180), (1366, 650), (1366, 3000)]
  for from in sizes {
    for (width, height) in sizes {
      tab.resize(from.0, from.1)
      scroll_to_foot(tab)
      tab.resize(width, height)
      page = tab.bounding_box(css(".app"))
      is_shown = if page.height <= F64(height) { page.y == 0.0 } else { room(tab, height) <= 0.0 }
      expect (from, width, height, is_shown) == (from, width, height, true)
    }
  }
}

// Each kind of event after which there's to be no room.
type Trigger =
  | wider
  | narrower
  | lower
  | undo_key
  | undo_button
  | undo_of_drag
  | redo_key
  | other_redo_key
  | redo_button
  | other_tab
  | other_tab_while_hidden
  | other_tab_missed

const window_height = 1900

// Lengthens the page with a week of nights, and scrolls to its foot. Either `trigger` will take
// that week off again, or a stroke already has, and has left room. The brush is left at Night.
fn prepare(tab: BrowserTab, trigger: Trigger) {
  tab.click("Night")
  if trigger == :undo_of_drag { begin_stroke(tab, [21, 27]) } else { draw_week_in_place(tab, 4) }
  scroll_to_foot(tab)
  if trigger is :undo_key | :undo_button | :undo_of_drag { return }
  tab.click("Off")
  draw_week_in_place(tab, 4)
  tab.click("Night")
  if trigger is :redo_key | :other_redo_key | :redo_button {
    tab.press("ctrl+z")
    scroll_to_foot(tab)
  }
}

fn set_off(tab: BrowserTab, trigger: Trigger) {
  newer = Review { ..(kept(tab) else panic("a review is kept")), response: "We object." }
  match trigger {
    :wider => tab.resize(810, window_height)
    :narrower => tab.resize(790, window_height)
    :lower => tab.resize(800, window_height - 5)
    :undo_key => tab.press("ctrl+z")
    :undo_of_drag => {
      tab.press("ctrl+z")
      tab.pointer_up()
    }
    :undo_button | :redo_button => {
      tab.focus(if trigger == :undo_button { "Undo" } else { "Redo" })
      scroll_to_foot(tab)
      tab.press("enter")
    }
    :redo_key => tab.press("ctrl+shift+z")
    :other_redo_key => tab.press("ctrl+y")
    :other_tab => save_in_another_tab(tab, newer)
    :other_tab_while_hidden => {
      tab.hide()
      save_in_another_tab(tab, newer)
      tab.show()
    }
    :other_tab_missed => {
      save_unheard(tab, newer)
      tab.click(day(3))
    }
  }
}

test "each change brings the foot to the window's bottom, and the strokes after it move no day" {
  set_time_limit(120s)
  trigger = Trigger.all[each(0..Trigger.all.size)]
  tab = open_cycle("NNN--LL LLLNN-- --ELLEE -------", offsets: [0, 7, 14, 21])
  tab.resize(800, window_height)
  prepare(tab, trigger)
  before = tab.bounding_box(css(".app"))
  set_off(tab, trigger)
  height = if trigger == :lower { window_height - 5 } else { window_height }
  expect before.y < tab.bounding_box(css(".app")).y < 0.0 and -1.0 <= room(tab, height) <= 0.0

  // The page gets long enough to be scrolled back to where it was, and then shorter than ever.
  draw_week_in_place(tab, 4)
  expect room(tab, height) < -1.0
  tab.click("Off")
  for week in [4, 3] { draw_week_in_place(tab, week) }
  expect room(tab, height) > 0.0
}

test "a stroke that lengthens the page moves no day after the window is made taller at its foot" {
  tab = open()
  tab.resize(800, 1800)
  tab.click("Night")
  scroll_to_foot(tab)
  tab.resize(800, 1900)
  draw_week_in_place(tab, 4)
  expect room(tab, 1900) < -1.0
}

test "a change that leaves no room leaves the page where it's scrolled to" {
  tab = open()
  tab.click("Add a crew")
  tab.click("Compare")
  tab.scroll_by(css(".app"), 0.0, 300.0)
  place = tab.bounding_box(css(".app")).y
  for key in ["ctrl+z", "ctrl+y"] { tab.press(key) }
  tab.resize(1280, 700)
  open_tab("/").click("Remove the last crew")
  expect place < 0.0 and tab.bounding_box(css(".app")).y == place
}

test "the browser's own Undo and Redo leave no room when they shorten the response" {
  tab = open()
  tab.resize(1366, 1900)
  tab.click("Compare")
  tab.focus(css("textarea"))
  for _ in 0..20 { tab.press("enter") }
  if each(false, true) {
    for key in ["ctrl+a", "delete", "ctrl+z"] { tab.press(key) }
    scroll_to_foot(tab)
    tab.press("ctrl+shift+z")
  } else {
    scroll_to_foot(tab)
    tab.press("ctrl+z")
  }

  expect tab.value(css("textarea")) == ""
  expect room(tab, 1900) <= 0.0
}
