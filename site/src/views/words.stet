// How times, dates and names are written on the page.
import time
import ../rules/entries { limit_text }
import ../rules/roster { saturday }
import ../rules/shifts { Duty, Hours, ShiftKinds, minutes_per_day }
import ../rules/terms { Limit, Term }

pub const weekdays = ["Monday", "Tuesday", "Wednesday", "Thursday", "Friday", "Saturday", "Sunday"]

pub const night_note = "counts as a night"

pub fn duration(minutes: Int) -> Text {
  if minutes < 0 { return "−{duration(-minutes)}" }
  if 0 < minutes < 60 { return "{minutes} min" }
  hours = "{(minutes / 60).with_commas()} h"
  if minutes % 60 == 0 { hours } else { "{hours} {(minutes % 60).zero_pad(2)}" }
}

pub fn clock(minute: Int) -> Text { "{(minute / 60).zero_pad(2)}:{(minute % 60).zero_pad(2)}" }

pub fn clock_range(hours: Hours) -> Text { "{clock(hours.start)}–{clock(hours.end)}" }

// A weekend's beginning or end, which is in minutes from Saturday 00:00.
pub fn weekend_time(minute: Int) -> Text {
  "{weekend_day(minute.floor_div(minutes_per_day))} {clock(minute.floor_mod(minutes_per_day))}"
}

pub fn weekend_day(from_saturday: Int) -> Text { weekdays[(saturday + from_saturday) % 7] }

// Every name that somebody typed is shown through this. One that runs from right to left would turn
// round the hours and numbers beside it, so it goes between the marks that isolate it.
pub fn typed(name: Str) -> Text {
  var inside = "", can_reorder = false
  for char in name.chars {
    can_reorder = can_reorder or is_directional(char)
    match char {
      // An isolate of the name's own, or a paragraph's end, could undo those marks.
      '\u{2066}'..='\u{2069}' => {}
      '\n' | '\r' | '\u{1c}'..='\u{1e}' | '\u{85}' | '\u{2029}' => inside.push(' ')
      else => inside.push_char(char)
    }
  }

  if can_reorder { "\u{2068}{inside}\u{2069}" } else { name }
}

// The blocks that Unicode keeps for right-to-left scripts, and the marks that set a direction.
fn is_directional(char: Char) -> Bool {
  char is '\u{590}'..='\u{8ff}' | '\u{fb1d}'..='\u{fdff}' | '\u{fe70}'..='\u{fefc}'
    or char is '\u{10800}'..='\u{10fff}' | '\u{1e800}'..='\u{1efff}'
    or char is '\u{200f}' | '\u{202a}'..='\u{202e}' | '\u{2066}'..='\u{2069}'
}

pub fn shift_name(kinds: ShiftKinds, duty: Duty) -> Text { typed(kinds.label(duty)) }

// An added shift's letter can't be guessed from its name.
pub fn lettered(kinds: ShiftKinds, duty: Duty) -> Text {
  shift = kinds.added_shift(duty) else return kinds.label(duty)
  "{shift.letter}\u{a0}=\u{a0}{typed(shift.name)}"
}

pub fn date(day: time.Date) -> Text { "{day.day} {time.month_names[day.month - 1]} {day.year}" }

// `day` may be in the cycle's next lap.
pub fn cycle_day(day: Int, weeks: Int) -> Text {
  "{weekdays[day % 7]} of week {day / 7 % weeks + 1}"
}

pub fn bound(term: Term) -> Str {
  if term.is_minimum { "at least" } else { "at most" }
}

pub fn limit(term: Term, amount: Limit) -> Text {
  if term.is_in_hours() and amount % 60 != 0 { return "{bound(term)} {duration(amount)}" }
  "{bound(term)} {limit_text(term, amount)} {unit(term, amount)}"
}

pub fn unit(term: Term, amount: Limit?) -> Text {
  one = if term.is_in_hours() { 60 } else { 1 }
  if amount == one { term.unit.strip_suffix("s") else term.unit } else { term.unit }
}

expect unit(:night_run, 1) == "night" and unit(:free_weekends, 1) == "a year"

expect [0, 1, 60, 61, 660].map(minutes => limit(:rest, minutes)) == [
  "at least 0 hours", "at least 1 min", "at least 1 hour", "at least 1 h 01", "at least 11 hours",
]

expect [0, 485, -30, 131_040].map(duration) == ["0 h", "8 h 05", "−30 min", "2,184 h"]
expect cycle_day(29, 4) == "Tuesday of week 1"

expect [-1, 0, 2879, 2880].map(weekend_time)
  == ["Friday 23:59", "Saturday 00:00", "Sunday 23:59", "Monday 00:00"]
