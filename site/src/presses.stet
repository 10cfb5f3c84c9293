// Lets a press do its job while a field is being typed in.
//
// A browser moves the focus as a press goes down. That saves the field, which can move the control
// or take it away before the press comes up. So here the focus stays put until the click, when the
// field is saved just before the control's own handler runs.
import browser
import ./state

const controls = "button, label, summary, input, .multi-select"

// A press on one of these does its job as it goes down, by placing the caret or opening a menu.
const fields = "select, textarea, input:not([type=checkbox], [type=file], [role=combobox])"

const put_it_back = ".toast button:not(.toast-dismiss)"

// The field that has kept the focus, and the control that's being pressed.
var held: (browser.Element, browser.Element)? = none

pub fn watch() {
  document.on_mousedown(event => hold(event))
  document.on_click(event => land(event), capture: true)
  document.on_mouseup(_ => if @held is not none { release_after_drag() })
}

fn hold(event: browser.MouseEvent) {
  @held = none
  if event.button != 0 or event.default_prevented { return }
  (some(field), some(target)) = (document.active_element, event.target_element) else return
  if not field.matches("input, textarea") or target.matches(fields) { return }
  control = target.closest(controls) else return
  if control.contains(field) { return }
  event.prevent_default()
  @held = (field, control)
}

fn land(event: browser.PointerEvent) {
  if @held is none { return }
  if event.target_element?.closest(put_it_back) is not none { state.take_offer() }
  release()
}

// A drag ends with no click.
action release_after_drag() {
  restart if running

  _ = await Window.next_frame()
  release()
}

fn release() {
  (field, control) = @held.take() else return
  control.focus(focus_visible: false, prevent_scroll: true)

  // Not every control can take the focus.
  field.blur()
}
