// The limits that the council has agreed on.
import json { Json }

pub table Term  | title: Str                 | is_minimum: Bool | unit: Str {
  rest          | "Rest between shifts"      | true             | "hours"
  recovery      | "Rest after nights"        | true             | "hours"
  night_run     | "Nights in a row"          | false            | "nights"
  shift_run     | "Working days in a row"    | false            | "days"
  free_weekends | "Free weekends"            | true             | "a year"
  weekend_run   | "Weekends worked in a row" | false            | "weekends"
}

pub type Limit = Int where 0 <= it <= 999, "Give a whole number from 0 to 999."

// A limit is none if the council hasn't agreed on one.
pub data Terms {
  rest: Limit?,
  recovery: Limit?,
  night_run: Limit?,
  shift_run: Limit?,
  free_weekends: Limit?,
  weekend_run: Limit?,
}

pub Terms is Json

pub fn Terms.limit(self, term: Term) -> Limit? {
  match term {
    :rest => @rest
    :recovery => @recovery
    :night_run => @night_run
    :shift_run => @shift_run
    :free_weekends => @free_weekends
    :weekend_run => @weekend_run
  }
}

pub fn Terms.set(edit self, term: Term, limit: Limit?) {
  claim every other: Term {
    @limit(other) == if other == term { limit } else { (old self).limit(other) }
  }

  match term {
    :rest => @rest = limit
    :recovery => @recovery = limit
    :night_run => @night_run = limit
    :shift_run => @shift_run = limit
    :free_weekends => @free_weekends = limit
    :weekend_run => @weekend_run = limit
  }
}
