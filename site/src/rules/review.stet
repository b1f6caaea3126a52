// All that a member enters, as it's kept in the browser and in a saved file.
import json { Json }
import time
import ./changes { Change, changed }
import ./pattern { Pattern }
import ./templates { Template }
import ./terms { Terms }
import ./year { Clocks, YearNumber }

pub table Side | label: Str {
  present      | "Present"
  proposed     | "Proposed"
}

pub data Review {
  present: Pattern,
  proposed: Pattern,
  terms: Terms,
  year: YearNumber,
  clocks: Clocks,
  response: Text,
}

pub Review is Json { is_saved = true }

pub fn Review.change(edit self, side: Side, change: Change) {
  match side {
    :present => @present = changed(@present, change)
    :proposed => @proposed = changed(@proposed, change)
  }
}

// What a first visit shows. The proposal's faults are the kind that a wall chart hides.
pub fn example(year: YearNumber) -> Review {
  first_monday = time.Date { year, month: 1, day: 7 }.monday()
  Review {
    present: Template.continental.pattern(first_monday),
    proposed: Template.long_break.pattern(first_monday),
    terms: Terms {
      rest: 11,
      recovery: 48,
      night_run: 4,
      shift_run: 7,
      free_weekends: 12,
      weekend_run: 3,
    },
    year,
    clocks: :central_europe,
    response: "",
  }
}
