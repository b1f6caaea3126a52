// One week of the cycle, with its shifts drawn to scale and its breaches marked where they happen.
import ../rules/breaches { Breach, Verdict }
import ../rules/pattern { Pattern }
import ../rules/roster { saturday }
import ../rules/shifts { Span, minutes_per_day }
import ../rules/weekends { Fate, Weekend }
import ./timeline { Piece, percent, pieces }
import ./words

pub view WeekdayNames() {
  <div class="week names" aria-hidden="true">
    <span></span>
    <div class="days">
      for name in words.weekdays { <span>{name[..3]}</span> }
    </div>
    <span class="weekend">"Weekend"</span>
  </div>
}

// `children` are laid under the drawing, one to a day.
pub view Week(
  pattern: Pattern,
  weekend: Weekend,
  verdicts: [Verdict],
  week: Int,
  children: view(),
  ...div,
) {
  shaded = weekend.span(saturday)

  <div class="week" ...>
    <span class="week-number"><span>"Week "</span>"{week + 1}"</span>
    <div
      class="days track"
      style.--begins="{percent(shaded.start).round_to(2)}%"
      style.--ends="{percent(shaded.end).round_to(2)}%"
    >
      children()
      <div class="drawing" aria-hidden="true">
        <Blocks pattern={pattern} week={week}/>
        for verdict in verdicts {
          <Flags pattern={pattern} verdict={verdict} week={week}/>
        }
      </div>
    </div>
    <WeekendNote fate={weekends.fate(pattern, weekend, week * 7 + saturday)}/>
  </div>
}

view Blocks(pattern: Pattern, week: Int) {
  for day, duty in pattern.days key day {
    shift = pattern.shift(day) else continue
    for i, piece in pieces(shift, week, pattern.weeks()) key i {
      <Bar piece={piece} class="block duty-{duty.name}">
        if not piece.is_offcut() { {pattern.kinds.letter(duty)} }
      </Bar>
    }
  }
}

view Flags(pattern: Pattern, verdict: Verdict, week: Int) {
  for n, breach in verdict.breaches key n {
    (span, label) = flag(pattern, breach) else continue
    for i, piece in pieces(span, week, pattern.weeks()) key i {
      <Bar piece={piece} class="flag flag-{verdict.term.name}">
        if not piece.is_offcut() { <span class.raised={piece.width < 4.0}>{label}</span> }
      </Bar>
    }
  }
}

pub view Bar(piece: Piece, children: view(), ...div) {
  <div
    role="presentation"
    style.left="{piece.left.round_to(2)}%"
    style.width="{piece.width.round_to(2)}%"
    class.carried-in={not piece.is_first}
    class.carried-on={not piece.is_last}
    ...
  >
    children()
  </div>
}

// Where to mark a breach, and what to write on it. One that's about a single crew has no mark.
fn flag(pattern: Pattern, breach: Breach) -> (Span, Text)? {
  match breach {
    :short_rest(rest) => {
      (start, end) = (rest.span.start, rest.span.end)
      (Span { start: min(start, end), end: max(start, end) }, words.duration(end - start))
    }
    :long_run(run) => {
      whole_cycle = Span { start: 0, end: pattern.days.size * minutes_per_day }
      length = run.length else return (whole_cycle, "no end")
      first = try pattern.shift(run.first)
      last = try pattern.shift(run.first + length - 1)
      (Span { start: first.start, end: last.end }, "{length} in a row")
    }
    :heavy_load(most) => {
      days = Span { start: 0, end: 7 * minutes_per_day }.days_later(most.first)
      (days, "{words.duration(most.minutes)} in 7 days")
    }
    else => none
  }
}

view WeekendNote(fate: Fate) {
  match fate {
    :free => <span class="weekend is-free">"Free"</span>
    :worked => <span class="weekend">"Worked"</span>
    :lost_to_friday_night => <span class="weekend is-spoiled">"Lost to Friday night"</span>
    :run_into => <span class="weekend is-spoiled">"A shift runs into it"</span>
  }
}

pub view OffsetNote(pattern: Pattern) {
  if pattern.offsets.any(offset => offset % 7 != 0) {
    <small class="muted offset-note">
      "A crew that isn’t offset by whole weeks works the cycle on other weekdays than those drawn. The terms go by each crew’s own weekends."
    </small>
  }
}
