import random
import test_tabs { BrowserTab, css, open_blank_tab, open_tab }
import ./helpers {
  begin_stroke, click_through, cycle, day, draw_stroke, example_cycle, kept, open, open_cycle,
  open_proposal,
}
import ./rules/changes { changed }
import ./rules/pattern { Pattern }
import ./rules/review { Review, example }
import ./rules/samples { ShiftSketch, drawn, hours, midnight, three_shifts }
import ./rules/shifts { AddedShift }

with test_tabs

test "a click draws the chosen shift, and a second click adds no step" {
  tab = open()
  tab.click("Late")
  tab.click(day(14))
  tab.click(day(14))
  expect cycle(tab) == "NNN--LL LLLNN-- L-ELLEE EE-EENN"
  tab.click("Undo")
  expect cycle(tab) == example_cycle and tab.is_disabled("Undo")
  tab.click("Redo")
  tab.reload()
  expect cycle(tab) == "NNN--LL LLLNN-- L-ELLEE EE-EENN"
}

test "a drag is one step, even if it's let go outside the cycle" {
  tab = open()
  begin_stroke(tab, [7, 8, 9])
  tab.point_at(css("h1"), 5.0, 5.0)
  tab.pointer_up()
  tab.hover(day(14))
  expect cycle(tab) == "NNN--LL EEENN-- --ELLEE EE-EENN"
  tab.press("ctrl+z")
  expect cycle(tab) == example_cycle and tab.is_disabled("Undo") and not tab.is_disabled("Redo")
}

test "a quick drag from Monday to Friday draws all five days" {
  tab = open_cycle("-------")
  draw_stroke(tab, [0, 4])
  expect cycle(tab) == "EEEEE--"
}

test "a stroke along a week or a weekday draws what it passes, however seldom it's reported" {
  set_time_limit(120s)
  tab = open_cycle("-".repeat(28))

  // The last stroke turns back on itself before it turns the corner.
  for (reported, passed) in [
    ([13, 10, 8, 7], [13, 12, 11, 10, 9, 8, 7]),
    ([2, 23, 25, 26], [2, 9, 16, 23, 24, 25, 26]),
    ([27, 13, 14, 17], [27, 20, 13, 14, 15, 16, 17]),
    ([1, 4, 1, 22], [1, 2, 3, 4, 8, 15, 22]),
  ] {
    draw_stroke(tab, reported)
    expect cycle(tab).replace(" ", "")
      == List.filled_by(28, number => if passed.has(number) { "E" } else { "-" }).join("")
    tab.click("Undo")
  }
}

test "Escape or Undo drops a drag that's under way" {
  tab = open()
  begin_stroke(tab, [7, 8, 7])
  expect cycle(tab) == "NNN--LL EELNN-- --ELLEE EE-EENN"
  tab.press(each("escape", "ctrl+z"))
  tab.pointer_up()
  expect cycle(tab) == example_cycle and tab.is_disabled("Undo")
}

test "a right click draws nothing, and a drag is dropped if the window loses the focus" {
  tab = open_tab("/")
  tab.right_click(day(3))
  expect cycle(tab) == example_cycle
  begin_stroke(tab, [7, 8, 9])
  expect cycle(tab) == "NNN--LL EEENN-- --ELLEE EE-EENN"
  tab.hide()
  tab.show()
  tab.pointer_up()
  expect cycle(tab) == example_cycle and tab.is_disabled("Undo")
}

test "a letter that's typed during a drag does nothing" {
  tab = open_tab("/")
  begin_stroke(tab, [7, 8, 9])
  expect tab.is_focused(day(7))
  tab.press("n")
  tab.pointer_up()
  expect cycle(tab) == "NNN--LL EEENN-- --ELLEE EE-EENN"
  tab.click("Undo")
  expect cycle(tab) == example_cycle and tab.is_disabled("Undo")
}

test "a press on the morning end of a night erases that night, across the join too" {
  tab = open()
  tab.click("Off")
  tab.click(css(`[data-week="1"] [data-day="27"]`))
  expect cycle(tab) == "NNN--LL LLLNN-- --ELLEE EE-EEN-"
}

test "an unsteady click on the morning end of a night leaves the next day alone" {
  tab = open_cycle("NNN----")
  tab.click("Off")
  tab.point_at(css(`[data-day="0"]`), 17.0, 10.0)
  tab.pointer_down()
  tab.point_at(day(1), 17.0, 25.0)
  tab.pointer_up()
  expect cycle(tab) == "-NN----"
}

test "an unsteady click just beside a night leaves the night alone" {
  tab = open_cycle("NNN----")
  tab.click("Off")
  tab.point_at(day(1), 10.0, 13.0)
  tab.pointer_down()
  tab.point_at(day(1), 10.0, 17.0)
  tab.pointer_up()
  expect cycle(tab) == "N-N----"
}

test "a click anywhere on a night changes just its own day, whatever its hours and the brush" {
  set_time_limit(120s)
  var proposed = drawn("NNNNNNN")
  proposed.kinds.night = each(hours(22, 6), hours(18, 6), hours(0, 8))
  tab = open(review: Review { ..example(2027), proposed })
  track = css("[data-week] .track")
  for number, duty in [Duty.off, :early, :late, :off, :early, :late, :off] {
    shift = proposed.shift(number) else panic("every day has a night")
    minute = (shift.start + shift.minutes() * (2 * number + 1) / 15) % (7 * 24 * 60)
    box = tab.bounding_box(track)
    x = box.width * F64(minute) / F64(7 * 24 * 60)
    tab.click(proposed.kinds.label(duty))
    tab.point_at(track, x, box.height / 2.0)
    tab.pointer_down()
    tab.point_at(track, x, box.height / 2.0 + 1.0)
    tab.pointer_up()
    expect cycle(tab) == "N".repeat(number) + proposed.kinds.letter(duty) + "N".repeat(6 - number)
    tab.click("Undo")
  }
}

// Late and X both run from 22:00 to 06:00, and neither is marked as a night shift.
fn with_late_nights(letters: Str) -> Pattern {
  unmarked = AddedShift { ..midnight, hours: hours(22, 6), has_night_mark: false }
  var pattern = drawn(letters, added: [unmarked])
  pattern.kinds.late = hours(22, 6)
  pattern
}

// Where a time of the week lies, halfway down its row.
fn place_of(tab: BrowserTab, week: Int, hour: Int) -> (Text, F64, F64) {
  track = css("[data-week='{week}'] .track")
  box = tab.bounding_box(track)
  (track, box.width * F64(hour) / 168.0, box.height / 2.0)
}

test "a click or a tap on a shift that runs past midnight means the day that it's drawn on" {
  set_time_limit(120s)
  (before, hour, after) = each(
    ("LLLLL--", 26, "-LLLL--"),
    ("LLLLL--", 36, "L-LLL--"),
    ("XXXXX--", 26, "-XXXX--"),
    ("L-----L", 3, "L------"),
  )

  tab = open_proposal(with_late_nights(before))
  tab.click("Off")
  (track, x, y) = place_of(tab, 1, hour)
  tab.point_at(track, x, y)
  tab.pointer_down()
  tab.pointer_up()
  expect cycle(tab) == after
  tab.click("Undo")
  tab.finger_down(track, x, y)
  tab.finger_up()
  expect cycle(tab) == after
}

// Seven shifts at random hours, each drawn once. In two weeks, they lie on both sides of the join.
fn with_random_shifts(seed: Int) -> Pattern {
  var dice = random.new(seed)
  spans = List.filled_by(6, _ => {
    start = dice.below(24)
    hours(start, (start + 4 + dice.below(20)) % 24)
  })

  added = List.filled_by(4, place => {
    has_night_mark = spans[place].suits_a_night() and dice.below(2) == 0
    ShiftSketch { hours: spans[place], has_night_mark, staffs_works: true }.shift(place)
  })

  var pattern = drawn(if seed % 2 == 0 { "PEQNLRS" } else { "PEQN--- ----LRS" }, added: added)
  (pattern.kinds.early, pattern.kinds.late) = (spans[4], spans[5])
  pattern
}

// This goes by the blocks as they're drawn, and tries each stretch between two of their edges.
test "a click means the day of the block on top, or else the day beneath, at any hours" {
  set_time_limit(120s)
  pattern = with_random_shifts(each(1..=4))
  tab = open_proposal(pattern)
  tab.click("Off")
  days = tab.bounding_boxes(css(".day"))
  var layers = List.filled_by(days.size, number => (number, days[number]))
  for number, duty in pattern.days {
    if duty == :off { continue }
    for box in tab.bounding_boxes(css("[data-week] .block.duty-{duty.name}")) {
      layers.push((number, box))
    }
  }

  for week in 0..pattern.weeks() {
    row = layers.filter(((_, box)) => (box.y - days[week * 7].y - 10.0).abs() < 20.0)
    edges = row.flat_map(((_, box)) => [box.x, box.x + box.width]).sorted()
    for i in 1..edges.size {
      if edges[i] - edges[i - 1] < 2.0 { continue }
      x = (edges[i - 1] + edges[i]) / 2.0
      (meant, _) = row.last_where(((_, box)) => box.x < x < box.x + box.width) else panic("no day")
      point_in_window(tab, x, days[week * 7].y + days[week * 7].height / 2.0)
      tab.pointer_down()
      tab.pointer_up()
      expect kept(tab)?.proposed == changed(pattern, :paint([meant], :off))
      if tab.is_enabled("Undo") { tab.press("ctrl+z") }
    }
  }
}

test "a drag along a week draws from the day of one block to that of another, either way" {
  set_time_limit(120s)
  (before, week, ends, after) = each(
    ("LLLLL--", 1, [26, 74], "---LL--"),
    ("NNN--LL", 1, [26, 74], "-----LL"),
    ("XXXXXXX", 1, [3, 60], "---XXX-"),
    ("NNNNNNN NNNNNNN", 2, [3, 74], "NNNNNN- ---NNNN"),
  )

  tab = open_proposal(with_late_nights(before))
  tab.click("Off")
  for (from, to) in [(ends[0], ends[1]), (ends[1], ends[0])] {
    for moves in [1, 12] {
      for move in 0..=moves {
        (track, x, y) = place_of(tab, week, from + (to - from) * move / moves)
        tab.point_at(track, x, y)
        if move == 0 { tab.pointer_down() }
      }

      tab.pointer_up()
      expect (from, moves, cycle(tab)) == (from, moves, after)
      tab.click("Undo")
    }
  }
}

test "a drag down a weekday leaves the nights that reach into it, even one that it ends on" {
  tab = open_proposal(with_late_nights("LL----- NN-----"))
  tab.click("Off")
  for i, (week, down) in [(1, 0.2), (1, 1.0), (1, 1.8), (2, 0.2), (2, 1.0)] {
    (track, x, y) = place_of(tab, week, 27)
    tab.point_at(track, x, y * down)
    if i == 0 { tab.pointer_down() }
  }

  tab.pointer_up()
  expect cycle(tab) == "L------ N------"
}

test "a brush says that it counts as a night once it's in use, and the days stay where they are" {
  var proposed = drawn("LLN----")
  (proposed.kinds.early, proposed.kinds.late) = (hours(3, 11), hours(18, 2))
  tab = open_proposal(proposed)
  expect tab.texts(css(".brush small"))
    == ["03:00–11:00", "18:00–02:00", "counts as a night", "22:00–06:00", "No shift"]
  place = tab.bounding_box(day(4))
  for number in [0, 1] { tab.press_in(day(number), "o") }
  expect not tab.is_visible("counts as a night") and tab.bounding_box(day(4)) == place
  begin_stroke(tab, [4])
  expect tab.texts(css(".brush.duty-early small")) == ["03:00–11:00", "counts as a night"]
}

// Points at a place in the window, whatever has moved there since.
fn point_in_window(tab: BrowserTab, x: F64, y: F64) {
  page = tab.bounding_box(css(".app"))
  tab.point_at(css(".app"), x - page.x, y - page.y)
}

test "in half of a laptop's screen, a stroke that changes the verdict stays in its week" {
  (first, last, down, weeks) =
    each((7, 11, 0.25, "EELLNNN LLLLLLL"), (8, 8, 0.2, "EELLNNN -LEELLL"))
  tab = open()

  // A test's window has no scroll bar, which would take 15 of its 683 pixels.
  tab.resize(each(683, 668), 650)
  click_through(tab, ["Start from", "Continental 2-2-3"])
  tab.click("Late")
  places = tab.bounding_boxes(css(".day"))[first..=last]
  for i, box in places {
    point_in_window(tab, box.x + box.width / 2.0, box.y + box.height * down)
    if i == 0 { tab.pointer_down() }
  }

  tab.pointer_up()
  expect cycle(tab)[..15] == weeks
}

const rest_field = "Rest between shifts"

test "a limit that's typed and the stroke straight after it are two changes, in that order" {
  set_time_limit(120s)
  tab = open()
  tab.type(rest_field, "12")
  draw_stroke(tab, [14, 18])
  expect (tab.value(rest_field), cycle(tab)[16..23]) == ("12", "EEEEEEE")
  tab.click("Undo")
  expect (tab.value(rest_field), cycle(tab)) == ("12", example_cycle)
  tab.click("Undo")
  expect tab.value(rest_field) == "11" and tab.is_disabled("Undo")
}

test "a limit that's refused gets its advice, and the stroke straight after it draws" {
  tab = open()
  tab.type(rest_field, "abc")
  draw_stroke(tab, [14, 18])
  expect tab.has_text(css(".toast"), "Rest between shifts: Give 0 to 999 hours")
  expect (tab.value(rest_field), cycle(tab)[16..23]) == ("11", "EEEEEEE")
}

test "the keys draw and move on, round the join" {
  tab = open()
  tab.focus(day(26))
  for key in ["l", "o", "e", "down", "enter", "left", "n"] { tab.press(key) }
  expect cycle(tab) == "ENN--LL NELNN-- --ELLEE EE-EEL-"
  expect tab.is_focused(day(8))
}

test "an added shift is drawn by its brush or its letter, on the wheel and the strips too" {
  tab = open_proposal(drawn("-------", added: three_shifts))
  tab.click("Long day")
  tab.click(day(0))
  tab.focus(day(1))
  for key in ["d", "x", "shift+t", "delete", "m"] { tab.press(key) }
  expect cycle(tab) == "DDT-M--" and tab.texts(css("[data-week] .block")) == ["D", "D", "T", "M"]
  expect tab.texts(css(".cycle-strip span")).join("") == "DDT-M--"
  expect tab.count(css(".wheel .shift.duty-added_1")) == 2
  expect tab.texts(css("[data-week] .weekend")) == ["Lost to Friday night"]
  tab.click(css(`[data-day="4"]`))
  expect cycle(tab) == "DDT-D--"
}

test "one pattern's added shift can't be drawn on the other" {
  tab = open_proposal(drawn("-------", added: three_shifts))
  click_through(tab, ["Long day", css("[data-side=present]"), day(7)])
  tab.press_in(day(8), "d")
  expect cycle(tab) == "EELLNNN E-EELLL NN--EEE LLNN---"
  expect tab.attribute("Early", "aria-pressed") == "true"
}

test "a finger draws with a tap" {
  tab = open_blank_tab()
  tab.add_touch_screen()
  tab.visit("/")
  tab.tap(day(4))
  expect cycle(tab) == "NNN-ELL LLLNN-- --ELLEE EE-EENN"
}

test "a finger that swipes over the days scrolls the page, and draws nothing" {
  tab = open_blank_tab()
  tab.add_touch_screen()
  tab.resize(390, 800)
  tab.visit("/")
  tab.finger_down(day(17), 20.0, 30.0)
  top = tab.bounding_box(css(".app")).y
  tab.finger_move(day(17), 20.0, -170.0)
  tab.finger_up()
  expect tab.bounding_box(css(".app")).y < top - 100.0
  expect cycle(tab) == example_cycle and tab.is_disabled("Undo")
}

test "weeks come and go at the end, and one always stays" {
  tab = open()
  tab.click("Add a week")
  expect cycle(tab) == "{example_cycle} -------"
  tab.click(day(34))
  for _ in 0..4 { tab.click("Remove the last week") }
  expect cycle(tab) == "NNN--LL" and tab.is_disabled("Remove the last week")
  expect tab.count(css(`.day[tabindex="0"]`)) == 1
}

test "Undo can't erase another tab's work, and nor can a drag that it interrupts" {
  tab = open()
  other = open_tab("/")
  tab.click(day(4))
  begin_stroke(tab, [23])
  other.click("Remove the last week")
  tab.pointer_up()
  expect cycle(tab) == "NNN-ELL LLLNN-- --ELLEE" and tab.is_disabled("Undo")
}
