// Chooses between the present pattern and the proposed one.
import ../rules/breaches { Verdict }
import ../rules/review { Side }
import ../state
import ./findings { summary }
import ./words

pub view Sides() {
  <div class="sides" role="group" aria-label="Pattern to work on">
    <SideButton side={:present} name={state.review.present.name} verdicts={state.present_verdicts}/>
    <SideButton
      side={:proposed}
      name={state.review.proposed.name}
      verdicts={state.proposed_verdicts}
    />
  </div>
}

view SideButton(side: Side, name: Str, verdicts: [Verdict]) {
  <button
    class="plain choice"
    data-side={side.name}
    aria-pressed={side == state.side}
    on.click={state.show(side)}
  >
    <span class="names">
      <small>"{side.label} pattern"</small><strong>{words.typed(name)}</strong>
    </span>
    <Summary verdicts={verdicts}/>
  </button>
}

pub view Summary(verdicts: [Verdict]) {
  overall = breaches.overall(verdicts)

  <span
    class="badge"
    class.danger={overall is :some_broken(_, _)}
    class.success={overall == :all_kept}
  >
    {summary(overall)}
  </span>
}
