import test_tabs { BoundingBox, BrowserTab, css }
import ../helpers { begin_stroke, cycle, day, open, open_cycle }

with test_tabs

// What a member draws on, at widths closer together than any two of the page's texts are in length.
fn places(tab: BrowserTab) -> List<(Int, List<BoundingBox>)> {
  List.filled_by(107, step => {
    width = 340 + step * 10
    tab.resize(width, 650)
    (width, tab.bounding_boxes(css(".cycle .track, .wheel")))
  })
}

// What the page says before a stroke, and no longer says after it.
table Before | words: Str {
  kept_terms | "Keeps every term"
  example    | "This is an example."
  unreadable | "couldn’t be read"
}

test "a stroke moves no day at any width, whatever it makes the page say" {
  set_time_limit(5m)
  before = each(Before.kept_terms, :example, :unreadable)
  tab = if before == :kept_terms { open_cycle("EEEE---") } else { open() }
  if before == :unreadable {
    tab.store(:local, "shift-review", "damaged")
    tab.reload()
  }

  said = if before == :kept_terms { css("[data-side=proposed]") } else { css(".app") }
  expect tab.has_text(said, before.words)
  were = places(tab)
  tab.click(day(5))
  expect not tab.has_text(said, before.words)
  expect places(tab).filter(place => not were.has(place)).map(place => place.0) == []
}

test "a stroke that shortens the page moves no day, though the page is scrolled to its foot" {
  tab = open()
  tab.resize(800, 1900)
  tab.click("Off")
  tab.scroll_by(css("h1"), 0.0, 2000.0)
  expect tab.bounding_box(css(".app")).y < 0.0
  (place, terms) = (tab.bounding_box(day(21)), tab.bounding_box(css(".terms")))
  begin_stroke(tab, [21, 27])
  expect tab.bounding_box(css(".terms")).height < terms.height
  expect tab.bounding_box(day(21)) == place
  tab.pointer_up()
  expect tab.bounding_box(day(21)) == place and cycle(tab).ends_with(" -------")
}
