// All that a member enters, as it's kept in the browser and in a saved file.
import json { Json }
import time
import ./changes { Change, changed }
import ./pattern { Pattern }
import ./templates { Template }
import ./terms { HoursLimit, Terms }
import ./weekends { Beginning, Ending, Weekend, saturday_and_sunday }
import ./year { Clocks, YearNumber }

pub table Side | label: Str {
  present      | "Present"
  proposed     | "Proposed"
}

pub data Review {
  present: Pattern,
  proposed: Pattern,
  terms: Terms,
  weekend_begins: Beginning = saturday_and_sunday.begins,
  weekend_ends: Ending = saturday_and_sunday.ends,
  year: YearNumber,
  clocks: Clocks,
  response: Text,
}

// A review whose weekend hasn't been moved is written as it was before that could be done.
pub Review is Json {
  is_saved = true
  omits_defaults = true
}

pub fn Review.weekend(self) -> Weekend { Weekend { begins: @weekend_begins, ends: @weekend_ends } }

pub fn Review.with_weekend(self, weekend: Weekend) -> Review {
  Review { ..self, weekend_begins: weekend.begins, weekend_ends: weekend.ends }
}

pub fn Review.change(edit self, side: Side, change: Change) {
  // Nothing that's done to one pattern alters the other.
  claim if side == :present { @proposed == old @proposed } else { @present == old @present }

  match side {
    :present => @present = changed(@present, change)
    :proposed => @proposed = changed(@proposed, change)
  }
}

pub fn Review.parts_unlike(self, other: Review) -> List<Text> {
  // A field that's added later has to be named here too.
  claim result.is_empty() == (self == other)

  var parts = List<Text>()
  if @present != other.present { parts.push("the present pattern") }
  if @proposed != other.proposed { parts.push("the proposed pattern") }
  if @terms != other.terms { parts.push("the council’s terms") }
  if @weekend() != other.weekend() { parts.push("the council’s weekend") }
  if @year != other.year { parts.push("the year") }
  if @clocks != other.clocks { parts.push("the clocks") }
  if @response != other.response { parts.push("the council’s response") }
  parts
}

// What a first visit shows. The proposal's faults are the kind that a wall chart hides.
pub fn example(year: YearNumber) -> Review {
  first_monday = time.Date { year, month: 1, day: 7 }.monday()
  Review {
    present: Template.continental.pattern(first_monday),
    proposed: Template.long_break.pattern(first_monday),
    terms: Terms {
      rest: HoursLimit { minutes: 11 * 60 },
      recovery: HoursLimit { minutes: 48 * 60 },
      night_run: 4,
      shift_run: 7,
      free_weekends: 12,
      weekend_run: 3,
      seven_days: none,
    },
    year,
    clocks: :central_europe,
    response: "",
  }
}
