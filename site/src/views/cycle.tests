import test_tabs { BoundingBox, BrowserTab, css }
import ../helpers {
  begin_stroke, click_through, cycle, day, example_cycle, kept, open, open_cycle, open_proposal,
}
import ../rules/samples { date, drawn, long_day, long_night, three_shifts, training }

with test_tabs

// What a member draws on, at widths closer together than any two of the page's texts are in length.
fn places(tab: BrowserTab) -> List<(Int, List<BoundingBox>)> {
  List.filled_by(107, step => {
    width = 340 + step * 10
    tab.resize(width, 650)
    (width, tab.bounding_boxes(css(".cycle .track, .wheel")))
  })
}

// What the page says before a stroke, and no longer says after it.
table Before | words: Str {
  kept_terms | "Keeps every term"
  example    | "This is an example."
  unreadable | "couldn’t be read"
}

test "a stroke moves no day at any width, whatever it makes the page say" {
  set_time_limit(5m)
  before = each(Before.kept_terms, :example, :unreadable)
  tab = if before == :kept_terms { open_cycle("EEEE---") } else { open() }
  if before == :unreadable {
    tab.store(:local, "shift-review", "damaged")
    tab.reload()
  }

  said = if before == :kept_terms { css("[data-side=proposed]") } else { css(".app") }
  expect tab.has_text(said, before.words)
  were = places(tab)
  tab.click(day(5))
  expect not tab.has_text(said, before.words)
  expect places(tab).filter(place => not were.has(place)).map(place => place.0) == []
}

test "a stroke that shortens the page moves no day, though the page is scrolled to its foot" {
  tab = open()
  tab.resize(800, 1900)
  tab.click("Off")
  tab.scroll_by(css("h1"), 0.0, 2000.0)
  expect tab.bounding_box(css(".app")).y < 0.0
  (place, terms) = (tab.bounding_box(day(21)), tab.bounding_box(css(".terms")))
  begin_stroke(tab, [21, 27])
  expect tab.bounding_box(css(".terms")).height < terms.height
  expect tab.bounding_box(day(21)) == place
  tab.pointer_up()
  expect tab.bounding_box(day(21)) == place and cycle(tab).ends_with(" -------")
}

test "a template replaces the pattern, and Undo brings it back" {
  tab = open()
  click_through(tab, ["Start from", "Panama, 12 hours"])
  expect cycle(tab) == "EE--EEE --EE--- NN--NNN --NN---" and tab.is_visible("18:00–06:00")
  tab.click("Undo")
  expect cycle(tab) == example_cycle
}

test "a template replaces the added shifts too, and so does the other pattern" {
  tab = open_proposal(drawn("DDM-T--", added: three_shifts))
  click_through(tab, ["Start from", each("Continental 2-2-3", "The present pattern")])
  expect tab.count(css(".brush")) == 4 and kept(tab)?.proposed == kept(tab)?.present
}

test "a pattern that starts from the other is a whole copy, and then goes its own way" {
  set_time_limit(120s)
  added = [AddedShift { ..long_day, letter: "K" }, long_night, training]
  var proposed = drawn("KKM-T--", offsets: [0, 3], added: added)
  proposed.first_monday = date("2027-02-01")
  tab = open_proposal(proposed)
  click_through(tab, [css("[data-side=present]"), "Start from", "The proposed pattern", "Compare"])

  expect kept(tab)?.present == proposed
  expect tab.texts(css(".comparison td:nth-child(4)")).join(" ") == ["same"; 22].join(" ")
  click_through(tab, ["Draw", "More shifts", "Remove Training", "Give its days to Off"])

  expect cycle(tab) == "KKM----"
  tab.click(css("[data-side=proposed]"))
  expect cycle(tab) == "KKM-T--" and kept(tab)?.proposed == proposed
}
