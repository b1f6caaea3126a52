import ../rules/entries { whole_number }

// A field for a whole number, which the arrow keys step. It sends none for any other entry.
// It holds text, since the browser's own number field drops the digits of other scripts.
pub view NumberField(label: Str, number: Int, on.enter: Int?) {
  fn step(text: Str, change: Int, event: KeyEvent) {
    event.prevent_default()
    on.enter((whole_number(text) else number).checked_add(change))
  }

  <input
    aria-label={label}
    inputmode="numeric"
    value="{number}"
    on.change={on.enter(whole_number(value))}
    on.keydown.up={step(value, 1, event)}
    on.keydown.down={step(value, -1, event)}
  />
}
