// Lists every crew's shifts in a CSV file, so that the sums can be checked in a spreadsheet.
import browser
import csv
import time
import ./rules/pattern { crew_names }
import ./rules/schedule { Schedule }
import ./rules/shifts { minutes_per_day }
import ./state
import ./views/words { clock }

pub fn download() {
  name = "{state.side.name}-shifts-{state.review.year}.csv"
  Files.download(File([shifts_as_csv(state.shown)], name))
}

// "Day" is the one that a shift is drawn on and counts for, though a night may begin on the next.
fn shifts_as_csv(schedule: Schedule) -> Text {
  var writer = csv.Writer.for_people(',')
  writer.write_row(["Crew", "Day", "Shift", "Start", "End", "Minutes"])
  for crew, roster in schedule.rosters {
    for day in roster.days {
      shift = schedule.pattern.kinds.span(day.duty)?.days_later(day.number) else continue
      writer.write_row([
        crew_names[crew],
        "{day.date()}",
        schedule.pattern.kinds.label(day.duty),
        date_and_time(shift.start),
        date_and_time(shift.end),
        "{day.minutes}",
      ])
    }
  }

  // Excel needs this mark to read a shift's name that isn't ASCII.
  text = writer.take_text()
  if text.bytes.all(byte => byte < 128) { text } else { "\u{feff}{text}" }
}

fn date_and_time(minute: Int) -> Text {
  "{time.Date.from_day_number(minute / minutes_per_day)} {clock(minute % minutes_per_day)}"
}
