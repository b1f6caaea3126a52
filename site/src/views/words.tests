import test_tabs { BrowserTab, css }
import ../helpers { choose_file, click_through, kept, open }
import ../rules/review { Review, example }
import ../rules/samples { drawn, long_night }
import ../rules/shifts { AddedShift }

// What a browser orders as part of the sentence, by the Unicode bidirectional algorithm's rules for
// isolates. It's none if an isolate is left open, and so takes in the words after it.
fn outside_isolates(text: Str) -> Text? {
  var outside = "", depth = 0
  for char in text.chars {
    match char {
      '\u{2066}'..='\u{2068}' => depth += 1
      '\u{2069}' => depth = max(depth - 1, 0)
      '\u{1c}'..='\u{1e}' | '\u{85}' | '\u{2029}' => depth = 0
      else => if depth == 0 { outside.push_char(char) }
    }
  }

  if depth == 0 { outside } else { none }
}

// The name has to be there, and nothing but the page's own English outside it.
fn expect_name_apart(part: Str, text: Str) {
  outside = outside_isolates(text) else "an open isolate: \u{202e}"
  strays = ["ب", "ל", "\u{202e}"].filter(char => outside.contains(char))
  expect (part, text.contains("ل"), strays) == (part, true, [])
}

fn look(tab: BrowserTab, clicks: [Str], within: Str) {
  click_through(tab, clicks)
  expect_name_apart(within, tab.texts(css(within)).join(" "))
}

// The later names hold marks that turn the text after them round, or end an isolate early.
test "no typed name reorders what's shown round it, anywhere" with test_tabs {
  set_time_limit(120s)
  name = each("ليل ب 2", "ל\u{202e}ل", "ل\u{2069}ب", "\u{2067}لب", "ل\u{1c}ب")
  var proposed = drawn("MEM-MM-", added: [AddedShift { ..long_night, name }])
  proposed.name = name
  tab = open(review: Review { ..example(2027), proposed })
  look(tab, [], "main")
  look(tab, ["Compare"], "main")
  look(tab, ["Unroll the year"], "main")
  date = css("[data-month='1'] .date:nth-of-type(8)")
  expect_name_apart("tooltip", tab.attribute(date, "data-tip") else "")
  look(tab, ["Draw", "More shifts"], "[role=menu]")
  look(tab, [css("[role=menuitem]", showing: "Remove")], "dialog")
  look(tab, ["Cancel", "More shifts", css("[role=menuitem]", showing: "Edit")], "dialog")
  tab.type("Ends", "18:00")
  look(tab, ["Save"], "dialog .alert")
  tab.type("Ends", "")
  look(tab, ["Save"], "dialog .alert")
  click_through(tab, ["Cancel", "More shifts", "Add a shift"])
  tab.paste("Name", name)
  look(tab, ["Save"], "dialog .alert")

  // A file has a name that somebody typed too.
  click_through(tab, ["Cancel", "Save to a file", "Add a week"])
  for body in ["damaged", tab.downloads()[0].text()] {
    choose_file(tab, body, name: "{name} {body.size}.json")
  }

  look(tab, [], "dialog h2")
  look(tab, ["Open without saving"], ".toast")

  // What's kept or saved has the name just as it was typed.
  expect kept(tab)?.proposed == proposed
  click_through(tab, ["Unroll the year", "All crews’ shifts as CSV"])
  expect tab.downloads()[1].text().replace(`"`, "").contains(",{name},")
}
