// Well-known patterns to start from.
import time
import ./pattern { Offset, Pattern }
import ./shifts { Duty, Hours, Times, eight_hour_times }

pub table Template | label: Str            | crews: Int | days_apart: Int {
  continental      | "Continental 2-2-3"   | 4          | 7
  long_break       | "Four-day break"      | 4          | 7
  five_crews       | "Five crews, 2-2-2-4" | 5          | 14
  panama           | "Panama, 12 hours"    | 4          | 7
  blank            | "Blank cycle"         | 4          | 7
}

table letters(template: Template) -> Str {
  :continental => "EELLNNN --EELLL NN--EEE LLNN---"
  :long_break  => "NNN--LL LLLNN-- --ELLEE EE-EENN"
  :five_crews  => "EELLNN- ---EELL NN----E ELLNN-- --EELLN N----EE LLNN--- -EELLNN ----EEL LNN----"
  :panama      => "EE--EEE --EE--- NN--NNN --NN---"
  :blank       => "------- ------- ------- -------"
}

fn twelve_hour_times() -> Times {
  Times {
    ..eight_hour_times(),
    early: Hours { start: 6 * 60, end: 18 * 60 },
    night: Hours { start: 18 * 60, end: 6 * 60 },
  }
}

// Reads a letter for each day, and skips the spaces between weeks.
pub fn read_days(text: Str, times: Times) -> List<Duty> {
  var days = List<Duty>()
  for letter in text.chars {
    if times.with_letter("{letter}") is some(duty) { days.push(duty) }
  }

  days
}

pub fn Template.pattern(self, first_monday: time.Date) -> Pattern {
  times = if self == :panama { twelve_hour_times() } else { eight_hour_times() }
  Pattern {
    name: @label,
    days: read_days(letters(self), times),
    times,
    offsets: List.filled_by(@crews, crew => Offset(crew * @days_apart)),
    first_monday,
  }
}
