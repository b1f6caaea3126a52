// The room under the page's foot. A stroke that mends a breach can shorten the page, and the
// browser would then scroll the days away from the pointer. So an unseen prop holds the page open
// as far as the window reaches, until that room is given up.
import browser
import page

var prop_height = 0.0

pub view Prop() {
  task follow_window {
    loop {
      await Window.wait_for(["scroll", "resize"])
      app = page.rect(".app") else continue
      @prop_height = min(F64(Window.size().1) - app.y, max(app.height, @prop_height))
    }
  }

  <div class="prop" style.height="{@prop_height}px" on.mount={listen()}></div>
}

fn listen() {
  window.on_resize(_ => give_up_room())

  // In a field, Undo and Redo are the browser's own, and they may shorten the response.
  document.on_input(event => {
    if event.as<InputEvent>()?.input_type is some("historyUndo" | "historyRedo") { give_up_room() }
  })
}

// A resize, an Undo, a Redo or another tab's change can shorten the page by more than a window,
// which the prop would leave blank. So each of them calls this.
pub action give_up_room() {
  restart if running

  // The page has never been scrolled, so it needn't be measured.
  if @prop_height == 0.0 { return }
  await next_draw()
  scroll_back_to_foot()
}

// If the window reaches the page's foot, this puts the foot at its bottom, or a page that fits at
// its top. The prop then follows, as it does any scroll.
fn scroll_back_to_foot() {
  app = page.rect(".app") else return
  below = app.y + app.height - F64(Window.size().1)
  if below >= 1.0 { return }

  // A browser that has had to pull the page back returns it as soon as there's room, which would
  // move the days in the next stroke. Only a real scroll makes it forget, so this goes by the top.
  window.scroll_by(0.0, app.y)
  window.scroll_by(0.0, below - app.y)
}
