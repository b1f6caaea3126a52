// The comparison that the council prints and takes to the meeting.
import fields
import extra/data_table { column }
import ../rules/breaches { Verdict }
import ../rules/cover
import ../rules/nights { is_counted_as_night }
import ../rules/pattern { Pattern, crew_names }
import ../rules/review { Side }
import ../state
import ./crew_comparison { CrewComparison }
import ./findings { findings, staffing }
import ./sides { Summary }
import ./week { OffsetNote, Week, WeekdayNames }
import ./words

pub view Report() {
  live crews = max(state.present.rosters.size, state.proposed.rosters.size)

  <article class="card report">
    <hgroup>
      <h2>"The present and proposed shift patterns in {state.review.year}"</h2>
      <p>"Tested against the works council’s terms"</p>
    </hgroup>
    <div class="pair">
      <Outline side={:present} pattern={state.present.pattern} verdicts={state.present_verdicts}/>
      <Outline
        side={:proposed}
        pattern={state.proposed.pattern}
        verdicts={state.proposed_verdicts}
      />
    </div>
    <section class="outcomes">
      <h3>"Term by term"</h3>
      <Outcomes/>
    </section>
    <Response/>
    <section class="by-crew">
      <hgroup>
        <h3>"Crew by crew"</h3>
        <p>
          "✕ marks a figure that breaks a term. The strips show the year’s weekends, with a bar for each free one."
        </p>
      </hgroup>
      <div class="pair">
        for crew in 0..@crews { <CrewComparison crew={crew}/> }
      </div>
    </section>
    <Method/>
  </article>
}

view Outline(side: Side, pattern: Pattern, verdicts: [Verdict]) {
  <section class="outline" data-outline={side.name}>
    <div class="row"><small>"{side.label} pattern"</small><Summary verdicts={verdicts}/></div>
    <h3>{words.typed(pattern.name)}</h3>
    <div class="chart">
      <WeekdayNames/>
      for week in 0..pattern.weeks() {
        <Week pattern={pattern} weekend={state.weekend} verdicts={verdicts} week={week}/>
      }
    </div>
    <p>"{shift_times(pattern)}. {offsets(pattern)}. {staffing(pattern, cover.gaps(pattern))}"</p>
    <OffsetNote pattern={pattern}/>
  </section>
}

fn shift_times(pattern: Pattern) -> Text {
  used = pattern.kinds.duties().filter(duty => pattern.days.has(duty))
  kinds = used.filter_map(duty => {
    shift =
      "{words.lettered(pattern.kinds, duty)} {words.clock_range(try pattern.kinds.hours(duty))}"
    var notes = List<Text>()
    if duty != :night and is_counted_as_night(pattern.kinds, duty) { notes.push(words.night_note) }
    if not pattern.kinds.staffs_works(duty) { notes.push("doesn’t staff the works") }
    if notes.is_empty() { shift } else { "{shift} ({notes.join(", ")})" }
  })

  if kinds.is_empty() { "No shifts" } else { kinds.join(", ") }
}

fn offsets(pattern: Pattern) -> Text {
  crews =
    List.filled_by(pattern.offsets.size, crew => "{crew_names[crew]}\u{a0}{pattern.offsets[crew]}")
  "Offsets in days from {words.date(pattern.first_monday)}: {crews.join(", ")}"
}

data OutcomeRow { index: Int, term: Text, limit: Text }
OutcomeRow is fields.Fields

fn outcome_row(verdict: Verdict) -> OutcomeRow {
  term = verdict.term
  limit = verdict.limit.map(amount => words.limit(term, amount))
  OutcomeRow { index: Int(term), term: term.title, limit: limit else "none agreed" }
}

view Outcomes() {
  live columns = [
    column("term", "Term", sortable: false, cell_class: "wrap"),
    column("limit", "Limit", sortable: false),
    column("present", "Present", cell_class: "wrap", has_data: false),
    column("proposed", "Proposed", cell_class: "wrap", has_data: false),
  ]
  live table = data_table.table(state.present_verdicts.map(outcome_row), row => row.term, @columns)

  <data_table.Table table={@table} label="Term by term">
    view cell(row, field) {
      match field {
        "present" => <Outcome
          pattern={state.present.pattern}
          verdict={state.present_verdicts[row.index]}
        />
        "proposed" => <Outcome
          pattern={state.proposed.pattern}
          verdict={state.proposed_verdicts[row.index]}
        />
        else => "{@table.cell_text(row, field)}"
      }
    }
  </data_table.Table>
}

view Outcome(pattern: Pattern, verdict: Verdict) {
  match verdict.standing() {
    :not_checked => <span class="muted">"Not checked"</span>
    :kept => <span class="success kept">"✓ Kept"</span>
    :broken => <div class="danger">
      for sentence in findings(pattern, verdict) { <div>"✕ {sentence}"</div> }
    </div>
  }
}

// A text area is cut off on paper, so a printout has a paragraph in its place.
view Response() {
  <section class="response" class.is-blank={state.review.response.is_blank()}>
    <h3>"The council’s response"</h3>
    <textarea
      aria-label="The council’s response"
      placeholder="What you write here is printed with the comparison."
      value={state.review.response}
      on.input={state.write_response(value)}
    ></textarea>
    <p class="print-only">{state.review.response}</p>
  </section>
}

view Method() {
  <p class="method">
    <strong>"How this was counted. "</strong>
    "Rest and runs are followed across the join where the cycle repeats. "
    "A shift counts as a night if it’s drawn as Night or marked as a night shift, or if three hours or more of it in all, by the clock, fall between 23:00 and 06:00. "
    "Nights of any kind that are drawn on consecutive days are one run, and the rest after nights follows the last of them. "
    "A weekend runs from {words.weekend_time(state.weekend.begins)} to {words.weekend_time(state.weekend.ends)}, and is free only if no shift touches it, including Friday’s night shift. "
    if state.weekend.begins > 0 {
      "That shift costs the weekend even if it ends before the weekend begins. "
    }
    "It belongs to the year of its Saturday. "
    "Hours in seven days are the largest sum of the shifts drawn on any seven consecutive days of the repeated cycle, each whole and by the clock, so a clock change doesn’t alter it. "
    "A crew’s minutes are the sum of the shifts drawn on the year’s days, each from its start to its end. "
    "A shift that doesn’t staff the works is left out of the staffed hours, and is work in every term and figure. "
    "Breaks, leave and public holidays aren’t taken off. "
    "Clocks: {state.review.clocks.label}."
  </p>
}
