import test_tabs { BrowserTab, css }
import ./helpers { cycle, example_cycle, open, open_cycle }
import ./rules/review { example }

with test_tabs

data ListedShift { crew: Text, day: Text, start: Text, minutes: Int }

ListedShift is csv.Csv {
  crew as "Crew"
  day as "Day"
  start as "Start"
  minutes as "Minutes"
}

fn choose(tab: BrowserTab, text: Str) {
  tab.add_file("review.json", "application/json", text.bytes)
  tab.type(css("input[type=file]"), "review.json")
}

test "a saved file opens as it was, and Undo brings back what it replaced" {
  tab = open_cycle("ELN----")
  tab.click("Save to a file")
  tab.click("Add a week")
  choose(tab, tab.downloads()[0].text())
  expect cycle(tab) == "ELN----"
  tab.click("Undo")
  expect cycle(tab) == "ELN---- -------"
}

test "a file that isn't a review changes nothing" {
  tab = open()
  choose(tab, "Dear colleagues")
  expect tab.has_text(css(".toast"), "isn’t a saved review")
  expect cycle(tab) == example_cycle and tab.is_disabled("Undo")
}

test "a file that breaks a pattern's own rules isn't a review" {
  (sound, damaged) = each(
    (`["early",`, "["),
    ("[0,7,14,21]", "[]"),
    ("[0,7,14,21]", "[-1]"),
    ("2027-01-04", "2027-01-05"),
    (`"end":360`, `"end":1380`),
    (`"end":840`, `"end":360`),
  )
  expect json.try_decode<Review>(json.encode(example(2027)).replace(sound, damaged)) is none
}

test "the listed shifts add up to each crew's yearly minutes" {
  tab = open()
  tab.click("Unroll the year")
  tab.click("All crews’ shifts as CSV")
  shifts = csv.decode<ListedShift>(tab.downloads()[0].text(), ',')
  for crew in crew_names[..4] {
    tab.click("Crew {crew}")
    total = shifts.filter(shift => shift.crew == crew).sum(shift => shift.minutes)
    expect tab.texts(css(".sum td")).last() == total.with_commas()
  }

  expect shifts.sum(shift => shift.minutes) == 365 * 24 * 60
  expect shifts.has(ListedShift { crew: "A", day: "2027-03-27", start: "22:00", minutes: 420 })
}
