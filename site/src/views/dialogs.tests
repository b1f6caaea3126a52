import test_tabs { BrowserTab, css }
import ../helpers { choose_file, click_through, kept, open_proposal }
import ../rules/samples { drawn, three_shifts }

with test_tabs

type Kind = details | new_shift | edit_shift | remove_shift | weekend | open_file

fn bring_up(tab: BrowserTab, kind: Kind) {
  match kind {
    :details => tab.click("Name and times")
    :new_shift => click_through(tab, ["More shifts", "Add a shift"])
    :edit_shift => click_through(tab, ["More shifts", "Edit Long day"])
    :remove_shift => click_through(tab, ["More shifts", "Remove Long day"])
    :weekend => tab.click("Change the weekend")
    :open_file => choose_file(tab, tab.downloads()[0].text())
  }
}

test "the keys undo nothing behind any dialog, even after a click beside it" {
  set_time_limit(120s)
  tab = open_proposal(drawn("D------", added: three_shifts))
  click_through(tab, ["Save to a file", "Add a week"])
  bring_up(tab, Kind.all[each(0..Kind.all.size)])
  tab.point_at(css("dialog"), -100.0, 20.0)
  tab.pointer_down()
  tab.pointer_up()
  tab.press("ctrl+z")
  expect kept(tab)?.proposed.weeks() == 2
  tab.click("Cancel")
  tab.press("ctrl+z")
  expect kept(tab)?.proposed.weeks() == 1
}
