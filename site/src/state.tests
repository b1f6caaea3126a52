import test_tabs { BrowserTab, css, wait }
import ./helpers {
  begin_stroke, choose_file, click_through, cycle, day, example_cycle, hold_ring, kept, open,
  ring_corners, save_unheard, turn_ring,
}
import ./rules/samples { drawn }

with test_tabs

// Each way to change the review, the step that has its control, and the part that it changes.
table Entry    | step: Str         | part: Str {
  shift        | "Draw"            | "the proposed pattern"
  offset       | "Draw"            | "the proposed pattern"
  hours        | "Draw"            | "the proposed pattern"
  present_week | "Draw"            | "the present pattern"
  limit        | "Draw"            | "the council’s terms"
  year         | "Unroll the year" | "the year"
  clocks       | "Unroll the year" | "the clocks"
  response     | "Compare"         | "the council’s response"
  file         | "Draw"            | "the year, the council’s response"
}

fn carry_out(tab: BrowserTab, entry: Entry) {
  tab.click(entry.step)
  match entry {
    :shift => tab.click(day(27))
    :offset => tab.type("Offset of crew D, in days", "3")
    :hours => {
      tab.click("Name and times")
      tab.type("Late shift ends", "23:00")
      tab.click("Save")
    }
    :present_week => click_through(tab, [css("[data-side=present]"), "Add a week"])
    :limit => tab.type("Nights in a row", "2")
    :year => tab.type("Year", "2028")
    :clocks => tab.type("Clocks", "No clock changes")
    :response => tab.press_in(css("textarea"), "x")
    :file => {
      tab.click("Save to a file")
      text = tab.downloads()[0]
        .text()
        .replace(`"year":202`, `"year":203`)
        .replace(`"response":"`, `"response":"No.`)
      choose_file(tab, text)
      if tab.is_visible("Open without saving") { tab.click("Open without saving") }
    }
  }

  if entry is :offset | :limit | :year { tab.press("enter") }
}

test "an Undo that takes away the response from another step says so" {
  tab = open()
  tab.click("Compare")
  tab.type(css("textarea"), "We object.")
  tab.click("Draw")
  tab.click("Undo")
  expect helpers.toasts(tab) == ["Undid a change to the council’s response."]
}

test "Undo and Redo name the part that they change, whatever is on the screen" {
  set_time_limit(120s)
  tab = open()
  for entry in Entry.all {
    carry_out(tab, entry)
    tab.click(if entry.step == "Draw" { "Unroll the year" } else { "Draw" })
    wait(1m)
    tab.click("Undo")
    tab.click("Redo")
    expect helpers.toasts(tab)
      == ["Redid a change to {entry.part}.", "Undid a change to {entry.part}."]
  }
}

test "a tab that has missed another's response doesn't erase it" {
  tab = open()
  save_unheard(tab, Review { ..example(2027), response: "We object." })
  tab.click("Add a week")
  expect kept(tab)?.response == "We object."
}

// The newer review lacks the day and the crew that the entries are about.
fn expect_to_catch_up(tab: BrowserTab, act: fn()) {
  newer = Review { ..example(2031), proposed: drawn("ELN----"), response: "We object." }
  save_unheard(tab, newer)
  act()
  expect kept(tab) == newer
  expect helpers.toasts(tab)
    == ["Another tab had changed the review, so that wasn’t done. This is the latest."]
  if tab.is_visible(css("dialog")) { tab.click("Cancel") }
  tab.click("Compare")
  expect tab.value(css("textarea")) == "We object." and tab.is_disabled("Undo")
}

test "no entry is saved over a review that the tab hasn't seen" {
  set_time_limit(120s)
  entry = Entry.all[each(0..Entry.all.size)]
  tab = open()
  expect_to_catch_up(tab, () => carry_out(tab, entry))
}

test "nor is an Undo, a Redo or further typing" {
  set_time_limit(120s)
  tab = open()
  carry_out(tab, :response)
  button = each("Undo", "Redo", "")
  if button == "Redo" { tab.click("Undo") }
  wait(1m)
  expect_to_catch_up(tab, () => if button == "" { tab.press("x") } else { tab.click(button) })
}

test "a dialog that was behind stays open, and can be saved again" {
  tab = open()
  var newer = Review { ..example(2027), proposed: drawn("ELN----") }
  save_unheard(tab, newer)
  carry_out(tab, :hours)
  tab.click("Save")
  newer.proposed.kinds.late.end = 23 * 60
  expect kept(tab) == newer
}

type Gesture = click | drag | tap | ring | held_ring | ring_by_finger

// The rings are crew B's, whose offset is among the fields.
fn make_gesture(tab: BrowserTab, gesture: Gesture) {
  wheel = css(".wheel")
  match gesture {
    :click => tab.click(day(3))
    :drag => tab.drag(day(2), day(4))
    :tap => tab.tap(day(3))
    :ring => turn_ring(tab, 1)
    :held_ring => {
      hold_ring(tab, 1)
      tab.pointer_up()
    }
    :ring_by_finger => {
      (near, far) = ring_corners(1)
      tab.finger_down(wheel, near, near)
      tab.finger_move(wheel, far, near)
      tab.finger_up()
    }
  }
}

// Undoes all that was done. It gives the review at each step, from the last, and any advice.
fn unwind(tab: BrowserTab) -> (List<Review?>, List<Text>) {
  advice = helpers.toasts(tab)
  var reviews: List<Review?> = [kept(tab)]
  while tab.is_enabled("Undo") {
    tab.click("Undo")
    reviews.push(kept(tab))
  }

  wait(1m)
  (reviews, advice)
}

test "any gesture straight after any entry does what it does after Enter" {
  set_time_limit(120s)
  gesture = Gesture.all[each(0..Gesture.all.size)]
  tab = helpers.open_cycle("ELN----", offsets: [0, 1, 2, 3])
  for (field, text) in [
    ("Rest after nights", "50"),
    ("Nights in a row", ""),
    ("Free weekends", "many"),
    ("Offset of crew A, in days", "4"),
    ("Offset of crew B, in days", "4"),
    ("Offset of crew B, in days", "four"),
  ] {
    outcomes = [true, false].map(has_enter => {
      tab.type(field, text)
      if has_enter { tab.press("enter") }
      make_gesture(tab, gesture)
      unwind(tab)
    })

    expect (field, outcomes[1]) == (field, outcomes[0])
  }
}

test "advice that comes up over the days doesn't stop the gesture that brought it" {
  tab = open()
  tab.resize(390, 600)
  tab.type("Offset of crew A, in days", "four")
  last_week = tab.bounding_box(day(21))
  tab.scroll_by(css(".crews h2"), 0.0, last_week.y - 530.0)
  if each(true, false) {
    tab.tap(day(23))
  } else {
    begin_stroke(tab, [21])
    wait(1s)
    tab.point_at(day(23), 20.0, 30.0)
    tab.pointer_up()
  }

  wait(1s)
  expect tab.bounding_box(css(".toast")).overlaps(tab.bounding_box(day(23)))
  expect cycle(tab).ends_with(" EEEEENN")
}

test "a stroke is dropped if the entry before it finds that the tab is behind" {
  tab = open()
  expect_to_catch_up(tab, () => {
    tab.type("Nights in a row", "2")
    tab.click(day(27))
  })
}

test "work that a full browser can't keep stays on the screen" {
  tab = open()
  tab.set_storage_full(true)
  for _ in 0..3 { tab.click("Add a week") }
  tab.click("Undo")
  expect cycle(tab) == "{example_cycle} ------- -------"
}
