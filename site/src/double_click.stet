// The first half of a double click may take away what it was on, such as a dialog, a menu or a
// block. The second half is then dropped, since the member never saw what it would land on. Stet
// does that only for its click, but a stroke begins and the focus moves as the button goes down.
import browser
import ./state

// A press this soon after another is its second half, even if the browser doesn't count it as one.
const repeat_ms = 500.0

// How many pixels a hand may wander between the two halves.
const slack = 16.0

var first: MouseEvent? = none
var is_dropping = false

// A finger's tap sends these two events as well.
pub fn watch(page: HTMLElement) {
  page.on_mousedown(event => press(event), capture: true)

  // A key's click has no count.
  page.on_click(event => if @is_dropping and event.detail > 0 { drop(event) }, capture: true)

  // What a key changes between two presses, as Undo's does, is the member's own doing.
  document.on_keydown(_ => @first = none, capture: true)
}

fn press(event: MouseEvent) {
  @is_dropping = @first is some(earlier) and is_repeat(earlier, event) and is_replaced(earlier)
  if @is_dropping {
    drop(event)
    state.drop_draft()
  } else {
    @first = event
  }
}

// A test's separate clicks can come at one instant, and then only the count tells.
fn is_repeat(earlier: MouseEvent, event: MouseEvent) -> Bool {
  (event.detail > 1 or 0.0 < event.time_stamp - earlier.time_stamp < repeat_ms)
    and (event.client_x - earlier.client_x).abs() <= slack
    and (event.client_y - earlier.client_y).abs() <= slack
}

// Whether something else now lies where this press was.
fn is_replaced(event: MouseEvent) -> Bool {
  pressed = event.target_element else return false
  top = document.element_from_point(event.client_x, event.client_y) else return false
  not control_of(pressed).is_same_node(control_of(top))
}

fn control_of(element: Element) -> Element { element.closest("button, .wheel") else element }

fn drop(event: Event) {
  event.prevent_default()
  event.stop_propagation()
}
