// Puts breaches into words.
import ../rules/breaches { Breach, Overall, Verdict }
import ../rules/load { Load }
import ../rules/pattern { Pattern, crew_names }
import ../rules/rest { Rest }
import ../rules/runs { Run }
import ../rules/shifts { Span, minutes_per_day }
import ./words { clock, cycle_day, duration }

// One sentence for each breach. Crews that have the same breach share a sentence.
pub fn findings(pattern: Pattern, verdict: Verdict) -> List<Text> {
  var crews_by_text = Map<Text, List<Text>>()
  for breach in verdict.breaches {
    edit crews = crews_by_text.get_or_insert(describe(pattern, breach), [])
    if breach.crew() is some(crew) { crews.push(crew_names[crew]) }
  }

  crews_by_text.map((text, crews) => match crews.size {
    0 => text
    1 => "Crew {crews[0]}: {text}"
    else => "Crews {crews.join(", ")}: {text}"
  })
}

fn describe(pattern: Pattern, breach: Breach) -> Text {
  match breach {
    :short_rest(rest) => describe_rest(pattern, rest)
    :long_run(run) => describe_run(pattern, run)
    :heavy_load(most) => describe_load(pattern, most)
    :clock_change(_, minutes) => "only {duration(minutes)} when the clocks go forward."
    :few_weekends(_, 0) => "no free weekend all year."
    :few_weekends(_, free) => "only {free.with_noun("free weekend", "free weekends")}."
    :weekend_run(_, none) => "every weekend, without end."
    :weekend_run(_, some(length)) => "{length} in a row."
  }
}

fn describe_rest(pattern: Pattern, rest: Rest) -> Text {
  minutes = rest.span.minutes()
  amount = match minutes {
    0 => "No rest at all after"
    _ if minutes < 0 => "The next shift begins {duration(-minutes)} before the end of"
    else => "Only {duration(minutes)} after"
  }

  duty = pattern.duty(rest.day)
  name: Text = pattern.kinds.added_shift(duty)?.name else duty.name
  shift = "the {words.typed(name)} shift on {cycle_day(rest.day, pattern.weeks())}"
  "{amount} {shift}{join_note(pattern, rest.next_day)}."
}

fn describe_run(pattern: Pattern, run: Run) -> Text {
  length = run.length else return "Every day of the cycle, without end."
  last_day = run.first + length - 1
  "{length} in a row from {cycle_day(run.first, pattern.weeks())}{join_note(pattern, last_day)}."
}

fn describe_load(pattern: Pattern, most: Load) -> Text {
  first_day = cycle_day(most.first, pattern.weeks())
  "{duration(most.minutes)} from {first_day}{join_note(pattern, most.first + 6)}."
}

fn join_note(pattern: Pattern, last_day: Int) -> Str {
  if last_day >= pattern.days.size { ", across the join" } else { "" }
}

pub fn summary(overall: Overall) -> Text {
  claim (result == "Keeps every term") == (overall == :all_kept)

  match overall {
    :nothing_agreed => "No terms agreed"
    :all_kept => "Keeps every term"
    :some_broken(broken, agreed) => "Breaks {broken} of {agreed.with_noun("term", "terms")}"
  }
}

pub fn staffing(pattern: Pattern, gaps: [Span]) -> Text {
  first = gaps.first() else return "A crew is at work at every hour."
  total = duration(gaps.sum(gap => gap.minutes()))
  day = cycle_day(first.start / minutes_per_day, pattern.weeks())

  // A crew that's in training is at work, though it leaves a gap.
  has_other_work = pattern.days.any(duty => duty != :off and not pattern.kinds.staffs_works(duty))
  lack = if has_other_work { "No crew staffs the works" } else { "No crew is at work" }
  "{lack} for {total} of each cycle, first at {clock(first.start % minutes_per_day)} on {day}."
}
