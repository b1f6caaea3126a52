import browser
import widgets/shortcuts { Command }
import widgets/tabs { Panel, Tabs }
import widgets/toasts { ToastList }
import widgets/tooltips { Tooltips }
import ./double_click
import ./foot { Prop }
import ./state
import ./views/crews { CrewsCard }
import ./views/cycle { CycleCard }
import ./views/dialogs
import ./views/open_question { OpenQuestion }
import ./views/report { Report }
import ./views/sides { Sides }
import ./views/terms_card { TermsCard }
import ./views/toolbar { Toolbar }
import ./views/year_card { YearCard }

table Step | label: Str {
  draw     | "Draw"
  unroll   | "Unroll the year"
  compare  | "Compare"
}

type Shortcut = undo | redo

view Page() {
  var step = Step.draw
  var listener = shortcuts.Listener()
  live commands = [
    Command { id: Shortcut.undo, label: "Undo", keys: "mod+z" },
    Command { id: Shortcut.redo, label: "Redo", keys: "mod+shift+z" },
    Command { id: Shortcut.redo, label: "Redo", keys: "mod+y" },
  ]

  fn press_key(event: KeyEvent) {
    // An Undo behind a dialog would go unseen. It could also take work out of a review that's about
    // to be saved, or turn to the other pattern, which would then get the dialog's entries.
    if dialogs.is_any_open() { return }
    if event.key == "Escape" { state.drop_draft() }
    match @listener.press(event, @commands) else return {
      :undo => state.undo()
      :redo => state.redo()
    }
  }

  <div class="app" on.mount={double_click.watch(element)} on.keydown={press_key(event)}>
    <header class="masthead">
      <hgroup>
        <h1>"Shift Pattern Review"</h1>
        <p class="either">
          <span class.unsaid={not state.is_example}>
            "This is an example. Draw your patterns over it, and enter your terms."
          </span>
          <span class.unsaid={state.is_example}>
            "Test a rotating shift pattern against the works council’s terms."
          </span>
        </p>
      </hgroup>
      <Toolbar/>
    </header>
    <main>
      <UnreadableWarning/>
      <Tabs
        id="steps"
        aria-label="Steps"
        items={Step.all}
        selected={@step}
        on.select={@step = value}
      >
        view label(item) { {item.label} }
      </Tabs>
      <Panel id="steps">
        match @step {
          :draw => <Workspace><CycleCard/><CrewsCard/></Workspace>
          :unroll => <Workspace><YearCard/></Workspace>
          :compare => {}
        }
        // The comparison is what's printed, whichever step is on the screen.
        <div class.print-only={@step != :compare}><Report/></div>
      </Panel>
    </main>
    <Prop/>
    <OpenQuestion/>
    <Tooltips/>
    <ToastList/>
  </div>
}

view UnreadableWarning() {
  var has_shown = false

  task remember {
    await until state.is_unreadable
    @has_shown = true
  }

  if @has_shown {
    <p class="alert warning" class.unsaid={not state.is_unreadable} role="alert">
      "The review kept in this browser couldn’t be read."
    </p>
  }
}

view Workspace(children: view()) {
  <div class="workspace">
    <div class="stack">
      <Sides/>
      children()
    </div>
    <TermsCard/>
  </div>
}
