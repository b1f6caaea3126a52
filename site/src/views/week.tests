import test_tabs { BrowserTab, css }
import ../helpers { open }
import ../rules/review { Review, example }
import ../rules/samples { between, drawn, hours }
import ./dial

with test_tabs

fn open_with(proposed: Pattern, begins: Str, ends: Str) -> BrowserTab {
  open(review: Review { ..example(2027), proposed }.with_weekend(between(begins, ends)))
}

fn notes(tab: BrowserTab) -> List<Text> { tab.texts(css(".cycle [data-week] .weekend")) }

test "a shift outside the weekend's hours doesn't make it read as worked" {
  var pattern = drawn("-----EN ----N-N ----L-- -----L-")
  (pattern.kinds.early, pattern.kinds.late) = (hours(4, 12), hours(18, 2))
  expect notes(open_with(pattern, "Saturday 12:00", "Sunday 22:00"))
    == ["Free", "Lost to Friday night", "Lost to Friday night", "Worked"]
  expect notes(open_with(pattern, "Saturday 01:00", "Sunday 22:01"))
    == ["Worked", "Worked", "A shift runs into it", "Worked"]
}

test "Monday's early takes the weekend of the week before, even across the join" {
  expect notes(open_with(drawn("EEEEE-- -EEEE--"), "Saturday 00:00", "Monday 06:01"))
    == ["Free", "A shift runs into it"]
}

// Friday 12:00 is 108 hours into a week of 168, and the next Monday's 06:00 is 174.
test "the cycle, the printed charts and the wheel are shaded for the weekend's hours" {
  tab = open_with(drawn("EEEEE--"), "Friday 12:00", "Monday 06:00")
  for chart in [".cycle [data-week]", "[data-outline=proposed]"] {
    style = tab.attribute(css("{chart} .track"), "style") else ""
    expect style.replace(" ", "").contains("--begins:64.29%;--ends:103.57%")
  }

  expect tab.attribute(css(".weekend-wedge"), "d") == dial.arc(108.0 / 168.0, 174.0 / 168.0, 120.0)
}
