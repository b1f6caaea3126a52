import browser
import page
import widgets/shortcuts { Command }
import widgets/tabs { Panel, Tabs }
import widgets/toasts { ToastList }
import widgets/tooltips { Tooltips }
import ./double_click
import ./state
import ./views/crews { CrewsCard }
import ./views/cycle { CycleCard }
import ./views/dialogs
import ./views/open_question { OpenQuestion }
import ./views/report { Report }
import ./views/sides { Sides }
import ./views/terms_card { TermsCard }
import ./views/toolbar { Toolbar }
import ./views/year_card { YearCard }

table Step | label: Str {
  draw     | "Draw"
  unroll   | "Unroll the year"
  compare  | "Compare"
}

type Shortcut = undo | redo

view Page() {
  var step = Step.draw
  var listener = shortcuts.Listener()
  live commands = [
    Command { id: Shortcut.undo, label: "Undo", keys: "mod+z" },
    Command { id: Shortcut.redo, label: "Redo", keys: "mod+shift+z" },
    Command { id: Shortcut.redo, label: "Redo", keys: "mod+y" },
  ]

  fn press_key(event: KeyEvent) {
    // An Undo behind a dialog would go unseen. It could also take work out of a review that's about
    // to be saved, or turn to the other pattern, which would then get the dialog's entries.
    if dialogs.is_any_open() { return }
    if event.key == "Escape" { state.drop_draft() }
    match @listener.press(event, @commands) else return {
      :undo => state.undo()
      :redo => state.redo()
    }
  }

  <div class="app" on.mount={double_click.watch(element)} on.keydown={press_key(event)}>
    <header class="masthead">
      <hgroup>
        <h1>"Shift Pattern Review"</h1>
        <p class="either">
          <span class.unsaid={not state.is_example}>
            "This is an example. Draw your patterns over it, and enter your terms."
          </span>
          <span class.unsaid={state.is_example}>
            "Test a rotating shift pattern against the works council’s terms."
          </span>
        </p>
      </hgroup>
      <Toolbar/>
    </header>
    <main>
      <UnreadableWarning/>
      <Tabs
        id="steps"
        aria-label="Steps"
        items={Step.all}
        selected={@step}
        on.select={@step = value}
      >
        view label(item) { {item.label} }
      </Tabs>
      <Panel id="steps">
        match @step {
          :draw => <Workspace><CycleCard/><CrewsCard/></Workspace>
          :unroll => <Workspace><YearCard/></Workspace>
          :compare => {}
        }
        // The comparison is what's printed, whichever step is on the screen.
        <div class.print-only={@step != :compare}><Report/></div>
      </Panel>
    </main>
    <Prop/>
    <OpenQuestion/>
    <Tooltips/>
    <ToastList/>
  </div>
}

view UnreadableWarning() {
  var has_shown = false

  task remember {
    await until state.is_unreadable
    @has_shown = true
  }

  if @has_shown {
    <p class="alert warning" class.unsaid={not state.is_unreadable} role="alert">
      "The review kept in this browser couldn’t be read."
    </p>
  }
}

// Holds the page open to the foot of the window. Otherwise a stroke that mends a breach could
// shorten it, and the browser would scroll the days away from the pointer. The room that this
// leaves goes at the next resize, Undo, Redo or change from another tab.
view Prop() {
  var height = 0.0

  task follow_window {
    loop {
      await Window.wait_for(["scroll", "resize"])
      app = page.rect(".app") else continue
      @height = min(F64(Window.size().1) - app.y, max(app.height, @height))
    }
  }

  action give_up_room() {
    restart if running

    // The page has never been scrolled, so it needn't be measured.
    if @height == 0.0 { return }
    await next_draw()
    scroll_back_to_foot()
  }

  task follow_review {
    restart on state.jumps

    give_up_room()
  }

  fn listen() {
    window.on_resize(_ => give_up_room())

    // In a field, Undo and Redo are the browser's own, and they may shorten the response.
    document.on_input(event => {
      if event.as<InputEvent>()?.input_type is some("historyUndo" | "historyRedo") {
        give_up_room()
      }
    })
  }

  <div class="prop" style.height="{@height}px" on.mount={listen()}></div>
}

// If the window reaches the page's foot, this puts the foot at its bottom, or a page that fits at
// its top. The prop then follows, as it does any scroll.
fn scroll_back_to_foot() {
  app = page.rect(".app") else return
  below = app.y + app.height - F64(Window.size().1)
  if below >= 1.0 { return }

  // A browser that has had to pull the page back returns it as soon as there's room, which would
  // move the days in the next stroke. Only a real scroll makes it forget, so this goes by the top.
  window.scroll_by(0.0, app.y)
  window.scroll_by(0.0, below - app.y)
}

view Workspace(children: view()) {
  <div class="workspace">
    <div class="stack">
      <Sides/>
      children()
    </div>
    <TermsCard/>
  </div>
}

// A drag may be let go anywhere, even outside the window.
task keep_finished_drags {
  loop {
    await Window.wait_for(["pointerup"])
    state.keep_draft()
  }
}

task drop_interrupted_drags {
  loop {
    await Window.wait_for(["pointercancel", "blur", "contextmenu"])
    state.drop_draft()
  }
}
