// Files, by which a review is passed to other members, and its sums are checked elsewhere.
import browser
import csv
import format { Flat }
import json { Json }
import time
import widgets/toasts
import ./rules/pattern { crew_names }
import ./rules/review { Review }
import ./rules/schedule { Schedule }
import ./rules/shifts { minutes_per_day }
import ./state
import ./views/words { clock }

// Inside another type, a Review has no versions. So a file has to keep today's rules as it stands,
// and isn't upgraded as the browser's own copy is.
data ReviewFile is Json { review: Flat<Review> }

pub data Chosen { name: Text, review: Review }

// A file that the member is being asked about, since it would replace their work.
pub var waiting: Chosen? = none

pub fn save_review() {
  text = json.encode(ReviewFile { review: Flat(state.review) })
  Files.download(File([text], "shift-review-{state.review.year}.json"))
}

fn read_review(text: Str) -> Review? { json.try_decode<ReviewFile>(text)?.review.value }

pub action open_review(file: File) {
  queue if running

  if await Files.read_text(file) is some(text) and read_review(text) is some(review) {
    if not state.check_up_to_date() { return }
    chosen = Chosen { name: Files.name(file), review }
    if state.is_example or review == state.review {
      replace_review(chosen)
    } else {
      @waiting = chosen
    }
  } else {
    toasts.show(
      "{words.typed(Files.name(file))} isn’t a saved review, so nothing has changed.",
      kind: :error,
    )
  }
}

// If this tab was behind, the question stays, and is now about the latest review.
pub fn replace_review(chosen: Chosen) {
  if not state.save(chosen.review) { return }
  toasts.show("Opened {words.typed(chosen.name)}.", kind: :success)
  @waiting = none
}

pub fn save_and_replace_review(chosen: Chosen) {
  if not state.check_up_to_date() { return }
  save_review()
  replace_review(chosen)
}

pub fn cancel_opening() { @waiting = none }

pub fn save_shifts() {
  name = "{state.side.name}-shifts-{state.review.year}.csv"
  Files.download(File([shifts_as_csv(state.shown)], name))
}

// "Day" is the one that a shift is drawn on and counts for, though a night may begin on the next.
fn shifts_as_csv(schedule: Schedule) -> Text {
  var writer = csv.Writer.for_people(',')
  writer.write_row(["Crew", "Day", "Shift", "Start", "End", "Minutes"])
  for crew, roster in schedule.rosters {
    for day in roster.days {
      shift = schedule.pattern.kinds.span(day.duty)?.days_later(day.number) else continue
      writer.write_row([
        crew_names[crew],
        "{day.date()}",
        schedule.pattern.kinds.label(day.duty),
        date_and_time(shift.start),
        date_and_time(shift.end),
        "{day.minutes}",
      ])
    }
  }

  // Excel needs this mark to read a shift's name that isn't ASCII.
  text = writer.take_text()
  if text.bytes.all(byte => byte < 128) { text } else { "\u{feff}{text}" }
}

fn date_and_time(minute: Int) -> Text {
  "{time.Date.from_day_number(minute / minutes_per_day)} {clock(minute % minutes_per_day)}"
}
