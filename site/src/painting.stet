// Drawing shifts on the cycle with a mouse, a finger or the keys.
import ./rules/shifts { Duty }
import ./rules/strokes { Spot, Stroke }
import ./state

// The chosen shift may since have been removed, or belong to the other pattern.
var chosen = Duty.early
pub live brush = if state.before_draft.kinds.has(@chosen) { @chosen } else { Duty.early }

// The day that the Tab key stops at.
var last_day = 0
pub live cursor = min(@last_day, state.shown.pattern.days.size - 1)

var was_finger = false

pub fn choose(duty: Duty) { @chosen = duty }

// A finger draws nothing until its tap, so that it can still scroll the page.
pub fn press(spot: Spot, event: PointerEvent) {
  @was_finger = event.touch
  @last_day = spot.day
  if event.button != 0 or event.touch { return }
  state.set_draft(:stroke(Stroke(spot, @brush)))
}

pub fn enter_day(day: Int) { continue_stroke(stroke => stroke.enter_day(day)) }

pub fn enter_overhang(spot: Spot) {
  days_in_cycle = state.before_draft.days.size
  continue_stroke(stroke => stroke.enter_overhang(spot, days_in_cycle))
}

pub fn leave_overhang() { continue_stroke(stroke => stroke.leave_overhang()) }

fn continue_stroke(step: fn(edit Stroke)) {
  some(:stroke(so_far)) = state.draft else return
  var stroke = copy so_far
  step(edit stroke)
  state.set_draft(:stroke(stroke))
}

// A mouse has already drawn by the time that it clicks. A key's click has no count.
pub fn click(day: Int, event: PointerEvent) {
  if @was_finger or event.click_count == 0 { state.make(:paint([day], @brush)) }
}

pub fn press_key(day: Int, event: KeyEvent) {
  if event.ctrl or event.meta or event.alt { return }
  if typed_duty(event.key.upper_ascii()) is some(duty) {
    if state.draft is not none { return }
    state.make(:paint([day], duty))
    move_to(day + 1)
  } else {
    move_to(day + (arrow_step(event.key) else return))
  }

  event.prevent_default()
}

fn move_to(day: Int) {
  @last_day = day.floor_mod(state.shown.pattern.days.size)
  Window.focus("day-{@last_day}")
}

fn typed_duty(key: Str) -> Duty? {
  if key is "O" | "DELETE" { :off } else { state.shown.pattern.kinds.with_letter(key) }
}

table arrow_step(key: Str) -> Int? {
  "ArrowLeft"  => -1
  "ArrowRight" => 1
  "ArrowUp"    => -7
  "ArrowDown"  => 7
  else         => none
}
