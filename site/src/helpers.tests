import json
import test_tabs { BrowserTab, css, open_tab }
import ./rules/figures { Measure }
import ./rules/pattern { Offset, Pattern }
import ./rules/review { Review, example }
import ./rules/samples { between, drawn, three_shifts }
import ./rules/terms { Term }

pub const example_cycle = "NNN--LL LLLNN-- --ELLEE EE-EENN"

// Opens the page in 2027, whatever the test's clock says.
pub fn open(review: Review = example(2027)) -> BrowserTab {
  tab = open_tab("/")
  tab.store(:local, "shift-review", json.encode(review))
  tab
}

// Opens the page with this cycle as the proposal.
pub fn open_cycle(letters: Str, offsets: List<Offset> = [0]) -> BrowserTab {
  open(review: Review { ..example(2027), proposed: drawn(letters, offsets: offsets) })
}

// Opens the page with this proposal, in a place whose clocks don't change.
pub fn open_proposal(proposed: Pattern) -> BrowserTab {
  open(review: Review { ..example(2027), proposed, clocks: :unchanging })
}

// A proposal of twelve-hour weekends, with limits on just rest and nights.
pub fn long_weekends() -> Review {
  proposed = drawn("EELLNMM --EEL-- NN--EDD LLNN---", offsets: [0, 7, 14, 21], added: three_shifts)
  var review = Review { ..example(2027), proposed, clocks: :unchanging }
  for term in [Term.shift_run, :free_weekends, :weekend_run] { review.terms.set(term, none) }
  review
}

// The same with all of the example's limits, and a weekend from Friday 18:00 to Monday 06:00.
pub fn with_longer_weekend() -> Review {
  review = Review { ..long_weekends(), terms: example(2027).terms }
  review.with_weekend(between("Friday 18:00", "Monday 06:00"))
}

pub fn kept(tab: BrowserTab) -> Review? {
  json.try_decode<Review>(try tab.stored(:local, "shift-review"))
}

pub fn save_in_another_tab(tab: BrowserTab, newer: Review) {
  tab.store(:local, "shift-review", json.encode(newer))
}

// A tab misses a save if it's frozen, or if the member has left it and comes Back.
pub fn save_unheard(tab: BrowserTab, newer: Review) {
  tab.store(:local, "shift-review", json.encode(newer), is_heard: false)
}

pub fn click_through(tab: BrowserTab, targets: [Str]) {
  for target in targets { tab.click(target) }
}

// Gives "Open" a file that holds this text.
pub fn choose_file(tab: BrowserTab, text: Str, name: Str = "review.json") {
  tab.add_file(name, "application/json", text.bytes)
  tab.type(css("input[type=file]"), name)
}

// Presses on the first of these days, and moves on to each of the others, above its block. The
// button stays down.
pub fn begin_stroke(tab: BrowserTab, days: [Int]) {
  tab.hover(day(days[0]))
  tab.pointer_down()
  for number in days[1..] { tab.point_at(day(number), 20.0, 5.0) }
}

pub fn draw_stroke(tab: BrowserTab, days: [Int]) {
  begin_stroke(tab, days)
  tab.pointer_up()
}

// In a wheel of four rings, a crew's passes through (near, near) at the top left, and through
// (far, near) a quarter of a turn later.
pub fn ring_corners(crew: Int) -> (F64, F64) {
  near = 85.0 + 20.0 * F64(crew)
  (near, 400.0 - near)
}

pub fn hold_ring(tab: BrowserTab, crew: Int) {
  (near, _) = ring_corners(crew)
  tab.point_at(css(".wheel"), near, near)
  tab.pointer_down()
}

// Turns a crew's ring by a quarter, over the top of the wheel. The button stays down.
pub fn begin_turn(tab: BrowserTab, crew: Int) {
  hold_ring(tab, crew)
  (near, far) = ring_corners(crew)
  tab.point_at(css(".wheel"), far, near)
}

pub fn turn_ring(tab: BrowserTab, crew: Int) {
  begin_turn(tab, crew)
  tab.pointer_up()
}

pub fn findings(tab: BrowserTab, term: Term) -> List<Text> {
  tab.texts(css("[data-term={term.name}] .findings p"))
}

// A row of a crew's comparison: its label, the present figure, the proposed one and the change.
fn figure_cells(tab: BrowserTab, measure: Measure, crew: Int) -> List<Text> {
  tab.texts(css("[data-crew='{crew}'] tbody tr:nth-child({Int(measure) + 1}) td"))
}

pub fn figure_row(tab: BrowserTab, measure: Measure, crew: Int = 0) -> Text {
  figure_cells(tab, measure, crew).join(" | ")
}

// Crew A's figure under the proposal.
pub fn proposed_figure(tab: BrowserTab, measure: Measure) -> Text {
  [_, _, proposed, _] = figure_cells(tab, measure, 0) else panic("a row has four cells")
  proposed
}

// Enters times such as "Friday 18:00" in the dialog, and leaves alone one that's empty.
pub fn set_weekend(tab: BrowserTab, begins: Str = "", ends: Str = "") {
  tab.click("Change the weekend")
  for (label, text) in [("Weekend begins", begins), ("Weekend ends", ends)] {
    (day_name, some(clock)) = text.cut(' ') else continue
    tab.type("{label} on", day_name)
    tab.type("{label} at", clock)
  }

  tab.click("Save")
}

pub fn shown_weekend(tab: BrowserTab) -> Text { tab.texts(css(".weekend-hours dd")).join(" to ") }

// What each toast says, without its button.
pub fn toasts(tab: BrowserTab) -> List<Text> {
  tab.texts(css(".toast")).map(text => text.replace(" ×", ""))
}

pub fn day(number: Int) -> Text { css("#day-{number}") }

// Reads the cycle back from its buttons' labels, and an added shift's letter from its brush.
pub fn cycle(tab: BrowserTab) -> Text {
  brushes = tab.texts(css(".brush strong"))
  var letters = ""
  for number in 0..tab.count(css(".day")) {
    label = tab.attribute(day(number), "aria-label") else panic("a day has a label")
    duty = label.cut_text(": ").1 else panic("a label names the duty")
    if number > 0 and number % 7 == 0 { letters.add(" ") }
    brush = brushes.first_where(text => text.ends_with(" = {duty}")) else duty
    letters.add(if duty == "Off" { "-" } else { brush[..1] })
  }

  letters
}
