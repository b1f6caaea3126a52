// Patterns for the tests of the rules.
import time
import ./pattern { Offset, Pattern }
import ./shifts { Hours, eight_hour_times }
import ./templates { read_days }

pub fn date(text: Str) -> time.Date { time.Date.parse(text) else panic("that isn't a date") }

pub fn hours(start: Int, end: Int) -> Hours { Hours { start: start * 60, end: end * 60 } }

// A pattern of eight-hour shifts, which begins on Monday, 4 January 2027.
pub fn drawn(letters: Str, offsets: List<Offset> = [0]) -> Pattern {
  Pattern {
    name: "Sample",
    days: read_days(letters),
    times: eight_hour_times,
    offsets,
    first_monday: date("2027-01-04"),
  }
}
