// Asks what takes the days of a shift that's being removed.
import widgets/dialog { AlertDialog }
import ../rules/pattern { Pattern }
import ../rules/shifts { AddedShift, Duty }
import ../state
import ./shift_dialog { gone_advice }
import ./words

// `seen` is the shift as it was when the question came up.
pub view RemoveQuestion(pattern: Pattern, seen: AddedShift, on.close) {
  fn remove(heir: Duty) {
    if state.make(:remove_shift(seen.duty, heir)) { on.close() }
  }

  title = "Remove {words.typed(seen.name)}?"

  <AlertDialog aria-label={title} on.close={on.close()}>
    <h2>{title}</h2>
    if pattern.kinds.find_again(seen) is none {
      <p class="alert danger" role="alert">{gone_advice}</p>
    } else {
      days = pattern.days.count(duty => duty == seen.duty)
      <p>"It’s drawn on {days.with_noun("day", "days")} of the cycle. What takes its place?"</p>
      <div class="row">
        for heir in pattern.kinds.duties() {
          if heir == seen.duty { continue }
          <button
            class="heir duty-{heir.name}"
            aria-label="Give its days to {pattern.kinds.label(heir)}"
            on.click={remove(heir)}
          >
            {words.shift_name(pattern.kinds, heir)}
          </button>
        }
      </div>
    }
    <footer><button autofocus on.click={on.close()}>"Cancel"</button></footer>
  </AlertDialog>
}
