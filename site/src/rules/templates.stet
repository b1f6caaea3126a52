// Well-known patterns to start from.
import time
import ./pattern { Offset, Pattern }
import ./shifts { Duty, Hours, ShiftKinds, eight_hour_shifts }

pub table Template | label: Str            | crews: Int | days_apart: Int {
  continental      | "Continental 2-2-3"   | 4          | 7
  long_break       | "Four-day break"      | 4          | 7
  five_crews       | "Five crews, 2-2-2-4" | 5          | 14
  panama           | "Panama, 12 hours"    | 4          | 7
  blank            | "Blank cycle"         | 4          | 7
}

table letters(template: Template) -> Str {
  :continental => "EELLNNN --EELLL NN--EEE LLNN---"
  :long_break  => "NNN--LL LLLNN-- --ELLEE EE-EENN"
  :five_crews  => "EELLNN- ---EELL NN----E ELLNN-- --EELLN N----EE LLNN--- -EELLNN ----EEL LNN----"
  :panama      => "EE--EEE --EE--- NN--NNN --NN---"
  :blank       => "------- ------- ------- -------"
}

fn twelve_hour_shifts() -> ShiftKinds {
  ShiftKinds {
    ..eight_hour_shifts(),
    early: Hours { start: 6 * 60, end: 18 * 60 },
    night: Hours { start: 18 * 60, end: 6 * 60 },
  }
}

// Reads a letter for each day, and skips the spaces between weeks.
pub fn read_days(text: Str, kinds: ShiftKinds) -> List<Duty> {
  var days = List<Duty>()
  for letter in text.chars {
    if kinds.with_letter("{letter}") is some(duty) { days.push(duty) }
  }

  days
}

pub fn Template.pattern(self, first_monday: time.Date) -> Pattern {
  kinds = if self == :panama { twelve_hour_shifts() } else { eight_hour_shifts() }
  Pattern {
    name: @label,
    days: read_days(letters(self), kinds),
    kinds,
    offsets: List.filled_by(@crews, crew => Offset(crew * @days_apart)),
    first_monday,
  }
}
