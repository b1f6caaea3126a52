// Drawing shifts on the cycle with a mouse, a finger or the keys.
import ./rules/shifts { Duty }
import ./state

// The chosen shift may since have been removed, or belong to the other pattern.
var chosen = Duty.early
pub live brush = if state.before_draft.times.has(@chosen) { @chosen } else { Duty.early }

// The day that the Tab key stops at.
var last_day = 0
pub live cursor = min(@last_day, state.shown.pattern.days.size - 1)

var was_finger = false

// What the pointer is on: a day, or the part of its block that lies over a later one. `place` is
// the day too, unless the block is carried over from the week before, and so opens its row.
pub data Spot { day: Int, place: Int, is_overhang: Bool }

// `end` is the place that it has got to, and `days` are those that it has passed.
data Stroke { start: Spot, end: Int, days: List<Int> }

var stroke: Stroke? = none

pub fn choose(duty: Duty) { @chosen = duty }

// A finger draws nothing until its tap, so that it can still scroll the page.
pub fn press(spot: Spot, event: PointerEvent) {
  @was_finger = event.touch
  @last_day = spot.day
  if event.button != 0 or event.touch { return }
  @stroke = Stroke { start: spot, end: spot.place, days: [spot.day] }
  state.set_draft(:paint([spot.day], @brush))
}

pub fn enter(day: Int) {
  so_far = @stroke else return
  added = days_passed(so_far.end, day).filter(passed => not so_far.days.has(passed))
  @stroke = Stroke { ..so_far, end: day, days: so_far.days + added }
  redraft([])
}

// A stroke along a week takes in the day of an overhang that it ends on, but not of one that it
// only crosses, or that an unsteady click slips onto.
pub fn enter_overhang(spot: Spot) {
  so_far = @stroke else return
  beneath = (spot.day + 1) % state.before_draft.days.size
  has_slipped = not so_far.start.is_overhang and so_far.days == [beneath]
  if spot.place / 7 == so_far.start.place / 7 and not has_slipped {
    redraft(days_passed(so_far.end, spot.place) + [spot.day])
  }
}

pub fn leave_overhang() { redraft([]) }

// A stroke only counts while its draft lasts, so that ending the draft ends the drag.
fn redraft(further: [Int]) {
  if @stroke is some(so_far) and state.draft is some(:paint(_, duty)) {
    state.set_draft(:paint(so_far.days + further, duty))
  }
}

// A quick pointer isn't reported on every day of the row or column that it moves along.
fn days_passed(from: Int, to: Int) -> List<Int> {
  step = if from / 7 == to / 7 { 1 } else if from % 7 == to % 7 { 7 } else { return [to] }
  List.filled_by((to - from).abs() / step + 1, count => min(from, to) + count * step)
}

// A mouse has already drawn by the time that it clicks. A key's click has no count.
pub fn click(day: Int, event: PointerEvent) {
  if @was_finger or event.click_count == 0 { state.make(:paint([day], @brush)) }
}

pub fn press_key(day: Int, event: KeyEvent) {
  if event.ctrl or event.meta or event.alt { return }
  if typed_duty(event.key.upper_ascii()) is some(duty) {
    if state.draft is not none { return }
    state.make(:paint([day], duty))
    move_to(day + 1)
  } else {
    move_to(day + (arrow_step(event.key) else return))
  }

  event.prevent_default()
}

fn move_to(day: Int) {
  @last_day = day.floor_mod(state.shown.pattern.days.size)
  Window.focus("day-{@last_day}")
}

fn typed_duty(key: Str) -> Duty? {
  if key is "O" | "DELETE" { :off } else { state.shown.pattern.times.with_letter(key) }
}

table arrow_step(key: Str) -> Int? {
  "ArrowLeft"  => -1
  "ArrowRight" => 1
  "ArrowUp"    => -7
  "ArrowDown"  => 7
  else         => none
}
