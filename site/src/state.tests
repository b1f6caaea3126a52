import test_tabs { css }
import ./helpers { open }

with test_tabs

test "an Undo that takes away the response from another step says so" {
  tab = open()
  tab.click("Compare")
  tab.type(css("textarea"), "We object.")
  tab.click("Draw")
  tab.click("Undo")
  expect helpers.toasts(tab) == ["Undid a change to the council’s response."]
}
