// The council's limits, and how the pattern that's shown fares against each.
import icons { Icon }
import widgets/toasts
import ../rules/breaches { Verdict }
import ../rules/entries { limit_text, read_limit }
import ../rules/terms { Limit, Term }
import ../state
import ./findings { findings }
import ./weekend_dialog { WeekendDialog }
import ./words

const findings_at_a_glance = 3
const count_advice = "Give a whole number from 0 to 999."
const hours_advice = "Give 0 to 999 hours as “11”, “11.5”, “11,5” or “11:30”. A decimal has one or two places, and must come to whole minutes."

pub view TermsCard() {
  var is_changing_weekend = false

  <aside class="card stack terms" aria-label="The council’s terms">
    <hgroup>
      <h2>"The council’s terms"</h2>
      <p>"Enter your own limits. A blank one isn’t checked."</p>
    </hgroup>
    <div>
      for verdict in state.shown_verdicts { <TermRow verdict={verdict}/> }
      <WeekendRow on.change={@is_changing_weekend = true}/>
    </div>
    if @is_changing_weekend { <WeekendDialog on.close={@is_changing_weekend = false}/> }
  </aside>
}

view WeekendRow(on.change) {
  <div class="weekend-hours">
    <dl>
      <dt>"Weekend begins"</dt><dd>{words.weekend_time(state.weekend.begins)}</dd>
      <dt>"Weekend ends"</dt><dd>{words.weekend_time(state.weekend.ends)}</dd>
    </dl>
    <button class="small" aria-label="Change the weekend" on.click={on.change()}>"Change"</button>
  </div>
}

// The field holds text, since one that holds a Limit only says "This isn't valid."
fn enter_limit(term: Term, text: Str) {
  if text.is_blank() {
    set_limit(term, none)
  } else if read_limit(term, text) is some(limit) {
    set_limit(term, limit)
  } else {
    advice = if term.is_in_hours() { hours_advice } else { count_advice }
    toasts.show("{term.title}: {advice}", kind: :error)
  }
}

fn set_limit(term: Term, limit: Limit?) {
  var next = copy state.review
  next.terms.set(term, limit)
  state.save_entry(next)
}

view TermRow(verdict: Verdict) {
  term = verdict.term

  <div class="term" data-term={term.name}>
    <Outcome verdict={verdict}/>
    <h3>{term.title}</h3>
    <label class="limit">
      {words.bound(term)}
      // A phone's keypad has no colon, so hours need its whole keyboard.
      <input
        aria-label={term.title}
        inputmode={if term.is_in_hours() { "text" } else { "numeric" }}
        value={verdict.limit.map(limit => limit_text(term, limit)) else ""}
        on.change={enter_limit(term, value)}
      />
      {words.unit(term, verdict.limit)}
    </label>
    if verdict.is_broken() {
      <Findings sentences={findings(state.shown.pattern, verdict)}/>
    }
  </div>
}

view Outcome(verdict: Verdict) {
  match verdict.standing() {
    :not_checked => <span class="outcome" role="img" aria-label="Not checked">
      <Icon name={icons.minus}/>
    </span>
    :kept => <span class="outcome is-kept" role="img" aria-label="Kept">
      <Icon name={icons.check}/>
    </span>
    :broken => <span class="outcome is-broken" role="img" aria-label="Broken">
      <Icon name={icons.x}/>
    </span>
  }
}

view Findings(sentences: [Text]) {
  shown = min(sentences.size, findings_at_a_glance)

  <div class="findings">
    for sentence in sentences[..shown] { <p>{sentence}</p> }
    if sentences.size > shown {
      <details>
        <summary>"{sentences.size - shown} more"</summary>
        for sentence in sentences[shown..] { <p>{sentence}</p> }
      </details>
    }
  </div>
}
