import test_tabs { css, open_tab }
import ./helpers { click_through, open, open_cycle }
import ./rules/review { Review, example }
import ./rules/samples { drawn, hours, training }
import ./rules/shifts { AddedShift, added_duties }
import ./rules/terms { Term }

with test_tabs

test "the first visit draws the example proposal, with its faults marked" {
  tab = open_tab("/")
  expect tab.texts(css(`.cycle [data-week="2"] .block`)) == ["L", "L", "L", "N", "N"]
  expect tab.texts(css(".cycle [data-week] .flag")) == ["5 in a row", "8 h", "5 in a row"]
  expect tab.texts(css(".cycle [data-week] .weekend"))
    == ["Worked", "Lost to Friday night", "Worked", "Worked"]
}

test "the example in README.md runs as it's shown" {
  set_time_limit(120s)
  tab = open()
  (badge, note) = (css("[data-side=proposed] .badge"), css(`.cycle [data-week="2"] .weekend`))
  expect tab.texts(badge) == ["Breaks 4 of 6 terms"] and tab.texts(note) == ["Lost to Friday night"]
  expect helpers.findings(tab, :free_weekends) == ["Crews A, B, C, D: no free weekend all year."]
  click_through(tab, ["Off", "Friday of week 2: Night"])
  expect tab.texts(badge) == ["Breaks 2 of 6 terms"] and tab.texts(note) == ["Free"]
  expect tab.texts(css(".hub text")) == ["32 h", "unstaffed"]
  tab.click("Unroll the year")
  expect tab.is_visible("Crew A in 2027") and tab.is_visible("13 of 52")
  tab.click("Compare")
  expect helpers.figure_row(tab, :night_run) == "Nights in a row | 3 | ✕ 5 | +2"
  tab.type(css("textarea"), "We object.")
  tab.click("Print comparison")
  tab.set_printing(true)
  expect tab.texts(css(".report .badge")) == ["Keeps every term", "Breaks 2 of 6 terms"]
  expect tab.texts(css(".response p")) == ["We object."]
}

test "Friday's night is drawn from Friday 22:00 to Saturday 06:00" {
  tab = open_cycle("----N--")
  week = tab.bounding_box(css("[data-week] .track"))
  block = tab.bounding_box(css("[data-week] .block"))
  hour = week.width / 168.0
  expect (((block.x - week.x) / hour).round(), (block.width / hour).round()) == (118.0, 8.0)
}

test "a damaged save is reported, and the example stands in" {
  tab = open_tab("/")
  tab.store(:local, "shift-review", "damaged")
  tab.reload()
  expect tab.is_visible("The review kept in this browser couldn’t be read.")
  expect tab.has_text(css(".masthead"), "This is an example.")
}

test "every step fits a phone, even with the largest pattern" {
  set_time_limit(120s)
  tab = open_cycle("EELLNN--".repeat(14), offsets: [0, 1, 2, 3, 4, 5, 6, 7])
  tab.resize(360, 740)
  for step in Step.all {
    tab.click(step.label)
    expect not tab.overflows_horizontally(css("html"))
  }
}

test "five added shifts with the widest names fit a phone and the printout" {
  set_time_limit(120s)
  added = List.filled_by(5, i => AddedShift {
    ..training,
    duty: added_duties[i],
    name: "W".repeat(19) + "{i}",
    letter: ["P", "Q", "R", "S", "W"][i],
    hours: hours(20, 9),
  })

  pattern = drawn("PQRSWE- LNPEWE-", offsets: [0, 7], added: added)
  var review = Review { ..example(2027), present: pattern, proposed: pattern }
  review.terms.set(:seven_days, 61)
  tab = open(review: review)
  tab.resize(360, 740)
  for step in Step.all {
    tab.click(step.label)
    expect not tab.overflows_horizontally(css("html"))
    if step == :unroll {
      sum = tab.bounding_box(css(".sum table"))
      expect sum.x + sum.width <= 360.0
    }
  }

  tab.click("Draw")
  for verb in ["Edit", "Remove"] {
    click_through(tab, ["More shifts", "{verb} {added[0].name}"])
    expect not tab.overflows_horizontally(css("dialog"))
    tab.click("Cancel")
  }

  // That's the width of A4 inside its margins. A table's box has blank padding that reaches into
  // them, so this measures what's printed.
  tab.resize(680, 1000)
  tab.set_printing(true)
  expect not tab.overflows_horizontally(css(".report > .pair"))
  for section in [".outcomes", "[data-crew='1']"] {
    box = tab.bounding_box(css("{section} table"))
    expect box.x + box.width <= 680.0
  }
}

test "the weekend's row and its dialog fit a phone" {
  tab = open()
  tab.resize(360, 740)
  helpers.set_weekend(tab, begins: "Saturday 12:01")
  box = tab.bounding_box(css("dialog"))
  expect not tab.overflows_horizontally(css("dialog")) and 0.0 <= box.x <= 360.0 - box.width
  tab.click("Cancel")
  expect not tab.overflows_horizontally(css(".weekend-hours"))
}

// `digits` are a script's own, from 0 to 9.
fn written_in(digits: Str, number: Int) -> Text {
  var text = "{number}", value = 0
  for digit in digits.chars {
    text = text.replace("{value}", "{digit}")
    value += 1
  }

  text
}

test "every field for a number takes any script's digits" {
  set_time_limit(120s)
  digits = each("٠١٢٣٤٥٦٧٨٩", "۰۱۲۳۴۵۶۷۸۹", "०१२३४५६७८९", "０１２３４５６７８９")
  tab = open_cycle("-".repeat(28))
  limits = Term.all.map(term => (term.title, 14 + Int(term)))
  for (step, field) in [
    (Step.draw, ("Offset of crew A, in days", 23)),
    (Step.unroll, ("Year", 2030)),
  ] {
    tab.click(step.label)
    fields = limits + [field]

    // A field that's added later has to be tried here too.
    expect tab.count(css("main input")) == fields.size
    for (label, number) in fields {
      tab.type(label, written_in(digits, number))
      tab.press("enter")
      expect (label, tab.value(label)) == (label, "{number}")
    }
  }
}

test "the arrow keys step an offset and the year" {
  tab = open()
  offset = "Offset of crew A, in days"
  tab.press_in(offset, "down")
  expect tab.value(offset) == "27"
  tab.type(offset, "10")
  tab.press("up")
  tab.press("tab")
  tab.reload()
  expect tab.value(offset) == "11"
  tab.click("Unroll the year")
  tab.press_in("Year", "up")
  expect tab.is_visible("Crew A in 2028")
}

test "an arrow key can step what's typed back to the number that was there" {
  tab = open()
  offset = "Offset of crew B, in days"
  tab.type(offset, "6")
  for key in ["up", "tab"] { tab.press(key) }
  expect tab.value(offset) == "7" and tab.is_disabled("Undo")
}

test "random use breaks nothing" {
  set_time_limit(120s)
  open_tab("/").run_random_steps(60)
}
