// The review, which is saved in the browser, and all that's worked out from it.
import storage
import time
import extra/undo { History }
import widgets/toasts
import ./foot
import ./rules/breaches { verdicts }
import ./rules/changes { Change, changed }
import ./rules/review { Review, Side, example }
import ./rules/schedule { Schedule }
import ./rules/strokes { Stroke }
import ./rules/typing { Edit }
import ./rules/year { Year, YearNumber }

var first_review = example(YearNumber.of(time.date(Clock.now()).year) else 2027)
live saved = storage.slot("shift-review", @first_review, on.outside_change: forget_steps())

var history = History<Review>.new(max_steps: 1000)

// The latest edit to the response, if nothing else has changed since.
var last_edit: Edit? = none

// The pattern that's being looked at and changed.
pub var side = Side.proposed

// A drag that's under way, over the days or round the wheel.
pub type Draft = stroke(Stroke) | turn(crew: Int, days: Int)

fn Draft.change(self) -> Change {
  match self {
    :stroke(stroke) => :paint(stroke.days(), stroke.duty)
    :turn(crew, days) => :turn(crew, days)
  }
}

// What it would do is shown and checked, but isn't saved until it's let go.
pub var draft: Draft? = none
live drafted_change = @draft?.change()

pub live review = @saved.value
pub live is_example = @review == example(@review.year)
pub live is_unreadable = @saved.is_unreadable
pub live can_undo = @history.can_undo()
pub live can_redo = @history.can_redo()

live present_pattern = if @side == :present and @drafted_change is some(change) {
  changed(@review.present, change)
} else {
  @review.present
}

live proposed_pattern = if @side == :proposed and @drafted_change is some(change) {
  changed(@review.proposed, change)
} else {
  @review.proposed
}

live year = Year(@review.year, @review.clocks)
pub live weekend = @review.weekend()
pub live present = Schedule(@present_pattern, @year, @weekend)
pub live proposed = Schedule(@proposed_pattern, @year, @weekend)
pub live present_verdicts = verdicts(@present, @review.terms)
pub live proposed_verdicts = verdicts(@proposed, @review.terms)

pub live shown = if @side == :present { @present } else { @proposed }
pub live before_draft = if @side == :present { @review.present } else { @review.proposed }
pub live other_pattern = if @side == :present { @review.proposed } else { @review.present }
pub live shown_verdicts = if @side == :present { @present_verdicts } else { @proposed_verdicts }

pub fn show(chosen: Side) {
  drop_draft()
  @side = chosen
}

// A tab that was frozen may have missed another's saves, and a change to its old copy would erase
// them. So it catches up instead, says so, and returns false.
pub fn check_up_to_date() -> Bool {
  seen = copy @review
  @saved.read_again()
  if @review != seen {
    toasts.show(
      "Another tab had changed the review, so that wasn’t done. This is the latest.",
      kind: :warning,
    )
    return false
  }

  true
}

// Every write goes through here.
fn store(next: Review) -> Bool {
  if not check_up_to_date() { return false }
  @saved.set(next)
  @last_edit = none
  true
}

// Saves the review as one step that can be undone. It returns false if this tab was behind.
pub fn save(next: Review) -> ignorable Bool {
  drop_draft()
  save_entry(next)
}

// A field saves its entry as it loses the focus, which may be to a drag that has just begun. So
// this leaves the draft to follow as a step of its own. An entry mustn't remove a day or a crew.
pub fn save_entry(next: Review) -> ignorable Bool {
  if next == @review { return true }
  before = copy @review
  if not store(next) { return false }
  @history.record(before)
  true
}

pub fn write_response(response: Str) {
  next = Review { ..@review, response }
  if next == @review { return }
  latest = Edit.between(@review.response, response)
  is_same_step = @last_edit is some(previous) and typing.joins(previous, latest)
  is_saved = if is_same_step { store(next) } else { save(next) }
  if is_saved { @last_edit = latest }
}

pub fn make(change: Change) -> ignorable Bool { save(review_after(change)) }

pub fn review_after(change: Change) -> Review {
  var next = copy @review
  next.change(@side, change)
  next
}

pub fn set_draft(latest: Draft) { @draft = latest }

pub fn drop_draft() { @draft = none }

// A drag may be let go anywhere, even outside the window.
task keep_finished_drags {
  loop {
    await Window.wait_for(["pointerup"])
    if @draft.take() is some(finished) { make(finished.change()) }
  }
}

task drop_interrupted_drags {
  loop {
    await Window.wait_for(["pointercancel", "blur", "contextmenu"])
    drop_draft()
  }
}

pub fn undo() {
  var earlier = copy @review
  if @draft is none and @history.undo(edit earlier) { restore(earlier, "Undid") }
  drop_draft()
  foot.give_up_room()
}

pub fn redo() {
  var later = copy @review
  drop_draft()
  if @history.redo(edit later) { restore(later, "Redid") }
  foot.give_up_room()
}

// This says what changes, since that may be out of sight. It also turns to the pattern that
// changes, so that the other one isn't mistaken for it.
fn restore(other: Review, verb: Str) {
  before = copy @review
  if not store(other) or other == before { return }
  toasts.show("{verb} a change to {before.parts_unlike(other).join(", ")}.")
  if other.proposed != before.proposed {
    @side = :proposed
  } else if other.present != before.present {
    @side = :present
  }
}

// Another tab has changed the review, and Undo here would erase its work.
fn forget_steps() {
  drop_draft()
  @history.clear()
  @last_edit = none
  foot.give_up_room()
}
