// Asks before a file replaces a member's work.
import widgets/dialog { AlertDialog }
import ../review_files
import ./words

pub view OpenQuestion() {
  chosen = review_files.waiting else return
  title = "Open {words.typed(chosen.name)}?"

  <AlertDialog aria-label={title} on.close={review_files.cancel_opening()}>
    <h2>{title}</h2>
    <p>
      "It will replace the current review. Undo can bring that back, but not after the page is reloaded or closed."
    </p>
    <footer>
      <button on.click={review_files.cancel_opening()}>"Cancel"</button>
      <button on.click={review_files.replace_review(chosen)}>"Open without saving"</button>
      <button class="primary" autofocus on.click={review_files.save_and_replace_review(chosen)}>
        "Save to a file, then open"
      </button>
    </footer>
  </AlertDialog>
}
