// The buttons that are about the whole review.
import icons { Icon }
import uploads { FileButton }
import ../review_files
import ../state

pub view Toolbar() {
  <div class="row">
    <button
      class="ghost icon"
      aria-label="Undo"
      data-tip="Undo"
      disabled={not state.can_undo}
      on.click={state.undo()}
    >
      <Icon name={icons.undo_2}/>
    </button>
    <button
      class="ghost icon"
      aria-label="Redo"
      data-tip="Redo"
      disabled={not state.can_redo}
      on.click={state.redo()}
    >
      <Icon name={icons.redo_2}/>
    </button>
    <FileButton
      class="ghost"
      aria-label="Open a file"
      accept=".json"
      multiple={false}
      on.files={for file in value { review_files.open_review(file) }}
    >
      <Icon name={icons.folder_open}/><span class="wide-only">"Open"</span>
    </FileButton>
    <button class="ghost" aria-label="Save to a file" on.click={review_files.save_review()}>
      <Icon name={icons.download}/><span class="wide-only">"Save to a file"</span>
    </button>
    <button class="primary" on.click={Window.print()}>
      <Icon name={icons.printer}/>"Print comparison"
    </button>
  </div>
}
