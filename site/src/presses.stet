// Lets a press do its job while a field is being typed in.
//
// A browser moves the focus as a press goes down. That saves the field, which can move the control
// or take it away before the press comes up. So here the focus stays put until the click, when the
// field is saved just before the control's own handler runs.
//
// "Put it back" is the one control that acts before the field is saved, since any change ends its
// offer. That's all arranged here, so a field needn't know: its handler finds the sheet restored.
import browser
import ./state

const controls = "button, label, summary, input, .multi-select"

// A press on one of these does its job as it goes down, by placing the caret or opening a menu.
const fields = "select, textarea, input:not([type=checkbox], [type=file], [role=combobox])"

// The field that has kept the focus, and the control that's being pressed.
var held: (browser.Element, browser.Element)? = none

// Whether the field is losing the focus to a click on "Put it back".
var is_offer_pressed = false

pub fn watch() {
  document.on_mousedown(event => hold(event))
  document.on_click(event => land(event), capture: true)
  document.on_mouseup(_ => if @held is not none { finish_press() })

  // A picker saves on its focusout, and any other field on its change. These run just before that.
  document.on_change(event => if not is_from_picker(event) { take_pressed_offer() }, capture: true)
  document.on_focusout(_ => take_pressed_offer(), capture: true)
}

fn hold(event: browser.MouseEvent) {
  @held = none
  if event.button != 0 or event.default_prevented { return }
  (some(field), some(target)) = (document.active_element, event.target_element) else return
  if not field.matches("input, textarea") or target.matches(fields) { return }
  control = target.closest(controls) else return
  if control.contains(field) { return }
  event.prevent_default()
  @held = (field, control)
}

fn land(event: browser.PointerEvent) {
  if @held is none { return }
  @is_offer_pressed = event.target_element is some(target) and is_offer(target)
  release()
}

// A line could have the same name, so the button has to be in the page's list of toasts.
fn is_offer(target: browser.Element) -> Bool {
  button = target.closest("[data-toasts] button") else return false
  button.text_content == state.offer_label
}

fn is_from_picker(event: browser.Event) -> Bool {
  event.target?.as<browser.Element>()?.matches("[role=combobox]") else false
}

// `land` can't do this itself. The page is redrawn before the field hears that it's been left, so
// putting a line back there could close a gap, and take away an estimate that isn't saved yet.
fn take_pressed_offer() {
  if @is_offer_pressed { state.take_offer() }
  @is_offer_pressed = false
}

// A drag ends with no click.
action finish_press() {
  restart if running

  _ = await Window.next_frame()
  @is_offer_pressed = false
  release()
}

fn release() {
  (field, control) = @held.take() else return
  control.focus(focus_visible: false, prevent_scroll: true)

  // Not every control can take the focus.
  field.blur()
}
