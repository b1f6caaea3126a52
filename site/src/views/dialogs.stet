// What the page's dialogs have in common.
import browser
import widgets/dialog { AlertDialog }

// This asks the browser, so a new dialog counts without being listed anywhere.
pub fn is_any_open() -> Bool { document.query_selector("dialog[open]") is not none }

// Why a form's entries are refused, in words that tell the member what to do.
pub data Mistake { advice: Text }

// A dialog whose fields are saved together. `save` fails with a Mistake, or returns whether it has
// saved them, which it hasn't if this tab was behind. Until it has, the dialog stays open.
pub view FormDialog(
  title: Str,
  save: later nonblocking fn() -> Bool fails Mistake,
  on.close,
  children: view(),
) {
  var advice: Text? = none

  fn submit() {
    is_saved = save() catch mistake {
      @advice = mistake.advice
      return
    }

    if is_saved { on.close() }
  }

  <AlertDialog aria-label={title} on.close={on.close()}>
    <form on.submit={submit()}>
      <h2>{title}</h2>
      children()
      if @advice is some(advice) { <p class="alert danger" role="alert">{advice}</p> }
      <footer>
        <button type="button" on.click={on.close()}>"Cancel"</button>
        <button class="primary">"Save"</button>
      </footer>
    </form>
  </AlertDialog>
}

// What to save for one part of a form. Another tab may have changed that part since the dialog
// opened, and that change stands unless the member has entered something else.
pub fn merged<T: Equal + Copy>(entered: T, opened: T, latest: T) -> T {
  if entered == opened { latest } else { entered }
}
