import ../rules/entries { whole_number }

// A field for a whole number, which the arrow keys step. It sends none for any other entry.
// It holds text, since the browser's own number field drops the digits of other scripts.
pub view NumberField(label: Str, number: Int, on.enter: Int?) {
  // What's typed and not yet sent. Dropping it redraws the field, even if the number is the same.
  var typed: Text? = none

  fn send(entered: Int?) {
    @typed = none
    on.enter(entered)
  }

  fn step(text: Str, change: Int, event: KeyEvent) {
    event.prevent_default()
    send((whole_number(text) else number).checked_add(change))
  }

  <input
    aria-label={label}
    inputmode="numeric"
    value={@typed else "{number}"}
    on.input={@typed = value}
    on.blur={@typed = none}
    on.change={send(whole_number(value))}
    on.keydown.up={step(value, 1, event)}
    on.keydown.down={step(value, -1, event)}
  />
}
