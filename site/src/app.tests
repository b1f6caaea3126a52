import test_tabs { css, open_tab }
import ./helpers { open_cycle }

with test_tabs

test "the first visit draws the example proposal, with its faults marked" {
  tab = open_tab("/")
  expect tab.texts(css(`.cycle [data-week="2"] .block`)) == ["L", "L", "L", "N", "N"]
  expect tab.texts(css(".cycle [data-week] .flag")) == ["5 in a row", "8 h", "5 in a row"]
  expect tab.texts(css(".cycle [data-week] .weekend"))
    == ["Worked", "Lost to Friday night", "Worked", "Worked"]
}

test "Friday's night is drawn from Friday 22:00 to Saturday 06:00" {
  tab = open_cycle("----N--")
  week = tab.bounding_box(css("[data-week] .track"))
  block = tab.bounding_box(css("[data-week] .block"))
  hour = week.width / 168.0
  expect (((block.x - week.x) / hour).round(), (block.width / hour).round()) == (118.0, 8.0)
}

test "a damaged save is reported, and the example stands in" {
  tab = open_tab("/")
  tab.store(:local, "shift-review", "damaged")
  tab.reload()
  expect tab.is_visible("The review kept in this browser couldn’t be read.")
  expect tab.has_text(css(".masthead"), "This is an example.")
}

test "every step fits a phone, even with the largest pattern" {
  set_time_limit(120s)
  tab = open_cycle("EELLNN--".repeat(14), offsets: [0, 1, 2, 3, 4, 5, 6, 7])
  tab.resize(360, 740)
  for step in Step.all {
    tab.click(step.label)
    expect not tab.overflows_horizontally(css("html"))
  }
}

test "random use breaks nothing" {
  set_time_limit(120s)
  open_tab("/").run_random_steps(60)
}
