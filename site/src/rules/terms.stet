// The limits that the council has agreed on.
import format
import json { Json }

pub table Term  | title: Str                 | is_minimum: Bool | unit: Str {
  rest          | "Rest between shifts"      | true             | "hours"
  recovery      | "Rest after nights"        | true             | "hours"
  night_run     | "Nights in a row"          | false            | "nights"
  shift_run     | "Working days in a row"    | false            | "days"
  free_weekends | "Free weekends"            | true             | "a year"
  weekend_run   | "Weekends worked in a row" | false            | "weekends"
  seven_days    | "Hours in seven days"      | false            | "hours"
}

pub fn Term.is_in_hours(self) -> Bool { self is :rest | :recovery | :seven_days }

// A limit is in minutes if its term is in hours, and any other is a Count.
pub type Limit = Int where 0 <= it <= 999 * 60
pub type Count = Int where 0 <= it <= 999, "Give a whole number from 0 to 999."

// The limit of a term that's in hours: either rest, or the hours in seven days.
pub data HoursLimit { minutes: Limit }

// Files have no versions, so a bare number has to go on meaning whole hours. A release that knows
// only those refuses the other form, and so can't take it for a different limit.
type SavedHoursLimit = hours(Count) | exact(SavedMinutes)
data SavedMinutes { minutes: Limit }
pub SavedHoursLimit is Json { tag = :untagged }
pub SavedMinutes is Json

pub HoursLimit is Json {
  fn put_to(self, edit out: json.Out, levels: format.Levels) {
    saved: SavedHoursLimit = if @minutes % 60 == 0 {
      :hours(@minutes / 60)
    } else {
      :exact(SavedMinutes { minutes: @minutes })
    }

    saved.put_to(edit out, levels)
  }

  fn get_from<I: format.Reader of json.In>(edit input: I, levels: format.Levels) -> HoursLimit? {
    match try SavedHoursLimit.get_from(edit input, levels) {
      :hours(hours) => HoursLimit { minutes: hours * 60 }
      :exact(exact) => HoursLimit { minutes: exact.minutes }
    }
  }
}

// A limit is none if the council hasn't agreed on one.
pub data Terms {
  rest: HoursLimit?,
  recovery: HoursLimit?,
  night_run: Count?,
  shift_run: Count?,
  free_weekends: Count?,
  weekend_run: Count?,
  seven_days: HoursLimit?,
}

pub Terms is Json

pub fn Terms.limit(self, term: Term) -> Limit? {
  match term {
    :rest => @rest?.minutes
    :recovery => @recovery?.minutes
    :night_run => @night_run
    :shift_run => @shift_run
    :free_weekends => @free_weekends
    :weekend_run => @weekend_run
    :seven_days => @seven_days?.minutes
  }
}

pub fn Terms.set(edit self, term: Term, limit: Limit?) {
  require term.is_in_hours() or Count.of(limit else 0) is not none
  claim every other: Term {
    @limit(other) == if other == term { limit } else { (old self).limit(other) }
  }

  match term {
    :rest => @rest = limit.map(minutes => HoursLimit { minutes })
    :recovery => @recovery = limit.map(minutes => HoursLimit { minutes })
    :night_run => @night_run = limit
    :shift_run => @shift_run = limit
    :free_weekends => @free_weekends = limit
    :weekend_run => @weekend_run = limit
    :seven_days => @seven_days = limit.map(minutes => HoursLimit { minutes })
  }
}
