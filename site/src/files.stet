// Files, by which a review is passed to other members, and its sums are checked elsewhere.
import browser
import csv
import format { Flat }
import json { Json }
import time
import widgets/toasts
import ./rules/pattern { crew_names }
import ./rules/review { Review }
import ./rules/schedule { Schedule }
import ./rules/shifts { minutes_per_day }
import ./state
import ./views/words { clock }

// Inside another type, a Review has no versions. So a file has to keep today's rules as it stands,
// and isn't upgraded as the browser's own copy is.
data ReviewFile is Json { review: Flat<Review> }

pub fn save_review() {
  text = json.encode(ReviewFile { review: Flat(state.review) })
  Files.download(File([text], "shift-review-{state.review.year}.json"))
}

fn read_review(text: Str) -> Review? { json.try_decode<ReviewFile>(text)?.review.value }

pub action open_review(file: File) {
  queue if running

  if await Files.read_text(file) is some(text) and read_review(text) is some(review) {
    if state.save(review) { toasts.show("Opened {Files.name(file)}.", kind: :success) }
  } else {
    toasts.show("{Files.name(file)} isn’t a saved review, so nothing has changed.", kind: :error)
  }
}

pub fn save_shifts() {
  name = "{state.side.name}-shifts-{state.review.year}.csv"
  Files.download(File([shifts_as_csv(state.shown)], name))
}

// "Day" is the one that a shift is drawn on and counts for, though a night may begin on the next.
fn shifts_as_csv(schedule: Schedule) -> Text {
  var writer = csv.Writer.for_people(',')
  writer.write_row(["Crew", "Day", "Shift", "Start", "End", "Minutes"])
  for crew, roster in schedule.rosters {
    for day in roster.days {
      shift = schedule.pattern.times.span(day.duty)?.days_later(day.number) else continue
      writer.write_row([
        crew_names[crew],
        "{day.date()}",
        day.duty.label,
        date_and_time(shift.start),
        date_and_time(shift.end),
        "{day.minutes}",
      ])
    }
  }

  writer.take_text()
}

fn date_and_time(minute: Int) -> Text {
  "{time.Date.from_day_number(minute / minutes_per_day)} {clock(minute % minutes_per_day)}"
}
