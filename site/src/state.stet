// The review, which is saved in the browser, and all that's worked out from it.
import storage
import time
import ./rules/breaches { verdicts }
import ./rules/review { Side, example }
import ./rules/schedule { Schedule }
import ./rules/year { Year, YearNumber }

var first_review = example(YearNumber.of(time.date(Clock.now()).year) else 2027)
live saved = storage.slot("shift-review", @first_review)

// The pattern that's being looked at and changed.
pub var side = Side.proposed

pub live review = @saved.value

live year = Year(@review.year, @review.clocks)
pub live present = Schedule(@review.present, @year)
pub live proposed = Schedule(@review.proposed, @year)
pub live present_verdicts = verdicts(@present, @review.terms)
pub live proposed_verdicts = verdicts(@proposed, @review.terms)

pub live shown = if @side == :present { @present } else { @proposed }
pub live shown_verdicts = if @side == :present { @present_verdicts } else { @proposed_verdicts }

pub fn show(chosen: Side) { @side = chosen }
