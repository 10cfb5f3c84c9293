import icons { Icon }
import widgets/dialog
import widgets/shortcuts
import widgets/tabs
import widgets/toasts
import widgets/tooltips
import ./presses
import ./state
import ./steps { Step }
import ./views/gaps { Gaps }
import ./views/heading { Heading }
import ./views/line_dialog { LineDialog }
import ./views/needs { Needs }
import ./views/over_time { OverTime }
import ./views/questions { Questions }
import ./views/quotes { Quotes }
import ./views/side_by_side { SideBySide }
import ./views/summary { Summary }
import ./views/toolbar { Toolbar }

type Shortcut = undo | redo

const commands: List<shortcuts.Command<Shortcut>> = [
  shortcuts.Command { id: :undo, label: "Undo", keys: "mod+z" },
  shortcuts.Command { id: :redo, label: "Redo", keys: "mod+shift+z" },
]

view Page() {
  var listener = shortcuts.Listener()

  fn press(key: KeyEvent) {
    match @listener.press(key, commands) else return {
      :undo => state.undo()
      :redo => state.redo()
    }
  }

  <div class="app" on.mount={presses.watch()} on.keydown={press(event)}>
    <Toolbar/>
    <main>
      if state.is_unreadable {
        <p class="alert warning">
          "What was saved in this browser couldn't be read, so this is the example."
        </p>
      }
      <Heading/>
      <Summary/>
      <Steps/>
    </main>
    <LineDialog/>
    <dialog.ConfirmDialog/>
    <toasts.ToastList data-toasts=""/>
    <tooltips.Tooltips/>
  </div>
}

view Steps() {
  live unpriced = state.totals.a.unpriced + state.totals.b.unpriced

  <tabs.Tabs
    id="steps"
    aria-label="Steps"
    items={Step.all}
    selected={steps.current}
    on.select={steps.go_to(value)}
  >
    view label(step) {
      {step.label}
      if step == :gaps and @unpriced > 0 {
        <span class="badge warning">"{@unpriced} to price"</span>
      }
    }
  </tabs.Tabs>
  <tabs.Panel id="steps" class="step">
    match steps.current {
      :needs => <Needs/>
      :quotes => <Quotes/>
      :gaps => <Gaps/>
      :side_by_side => <SideBySide/>
      :over_time => <OverTime/>
      :questions => <Questions/>
    }
    if Step.all.get(Int(steps.current) + 1) is some(next) {
      <button class="next" on.click={steps.go_to(next)}>
        "Next: {next.label}" <Icon name={icons.arrow_right}/>
      </button>
    }
  </tabs.Panel>
}
