// A shift's start and end, as they're entered in a dialog.
import time { TimeOfDay }
import ../rules/shifts { Hours, MinuteOfDay }
import ./dialogs { Mistake }

pub data HoursForm { start: TimeOfDay?, end: TimeOfDay? }

pub fn HoursForm.new(hours: Hours) -> HoursForm {
  HoursForm { start: time_of_day(hours.start), end: time_of_day(hours.end) }
}

pub fn HoursForm.hours(self, name: Str) -> Hours {
  (some(start), some(end)) = (@start.map(minute_of_day), @end.map(minute_of_day))
    else fail Mistake { advice: "Give the {name} shift a start and an end." }
  if start == end {
    fail Mistake { advice: "The {name} shift can’t end at the time it starts." }
  }

  Hours { start, end }
}

pub fn time_of_day(minute: MinuteOfDay) -> TimeOfDay? { TimeOfDay.of(minute / 60, minute % 60, 0) }

pub fn minute_of_day(clock: TimeOfDay) -> Int { clock.hour * 60 + clock.minute }
