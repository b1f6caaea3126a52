// A shift's start and end, as they're entered in a dialog.
import time { TimeOfDay }
import ../rules/shifts { Hours }

pub data HoursForm { start: TimeOfDay?, end: TimeOfDay? }
pub data Mistake { advice: Text }

pub fn HoursForm.new(hours: Hours) -> HoursForm {
  HoursForm {
    start: TimeOfDay.of(hours.start / 60, hours.start % 60, 0),
    end: TimeOfDay.of(hours.end / 60, hours.end % 60, 0),
  }
}

pub fn HoursForm.hours(self, name: Str) -> Hours {
  (some(start), some(end)) = (@start.map(minute_of_day), @end.map(minute_of_day))
    else fail Mistake { advice: "Give the {name} shift a start and an end." }
  if start == end {
    fail Mistake { advice: "The {name} shift can’t end at the time it starts." }
  }

  Hours { start, end }
}

fn minute_of_day(time_of_day: TimeOfDay) -> Int { time_of_day.hour * 60 + time_of_day.minute }
