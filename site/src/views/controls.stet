// Fields that several forms use.
import browser
import locale
import text_search
import unicode
import widgets/combobox { Option }
import widgets/toasts
import ../rules/amounts { Typed, read_field }
import ../rules/billing { Billing, Term }
import ../rules/later_prices { Hole }
import ../rules/quote { Cover, Line, Need }
import ../rules/sheet { Sheet }
import ../state
import ./unsaved { AskBeforeLeaving }
import ./words { hole_refusal }

pub fn typed_amount(text: Str) -> Typed {
  read_field(text, locale.decimal_mark(), state.sheet.currency)
}

pub fn typed_month(text: Str) -> Term? { Term.of(try text.trim().to_int()) }

// For a change that has no form to show its refusal in.
pub fn show_refusal(hole: Hole) {
  toasts.show(hole_refusal(hole), kind: :warning, duration: 10s)
}

pub view BillingField(edit billing: Billing) {
  <label class="paid">
    "Paid"
    <select value={edit @billing}>
      for choice in Billing.all { <option value={choice.name}>{choice.label}</option> }
    </select>
  </label>
}

// An option's value is a need's id, or this and then the name of a need that's yet to be added.
const new_prefix = "new "

fn option_for(need: Need) -> Option { Option { value: "{need.id}", label: need.name } }

pub fn picked_needs(line: Line) -> List<Option> { state.sheet.needs_of(line).map(option_for) }

// Whether the line and the picked needs are still what their ids stand for. Another tab can change
// them while a form is open, or open a comparison that gives those ids to other things.
pub fn is_up_to_date(line: Line, picked: [Option]) -> Bool {
  if line.id != 0 and not state.sheet.lines.has(line) { return false }
  picked.all(option => {
    id = option.value.to_int() else return true
    state.sheet.needs.any(need => need.id == id and need.name == option.label)
  })
}

// What's been said about how long a line covers a picked need.
pub fn stated_for(line: Line, option: Option) -> Cover? {
  line.stated_cover(try option.value.to_int())
}

// `covers` has a place for each picked need.
pub fn save_with_needs(line: Line, picked: [Option], covers: [Cover?]) {
  state.change(sheet => {
    var connected = Line { ..line, need_ids: [], stated: [] }
    for at, id in add_picked(edit sheet, picked) { connected.connect(id, covers[at]) }
    sheet.save_line(connected)
  })
}

// Adds any of the picked needs that are new, and returns the ids of them all.
fn add_picked(edit sheet: Sheet, picked: [Option]) -> List<Int> {
  var ids = List<Int>()
  for option in picked {
    ids.push(
      option.value.to_int() else sheet.need_named(option.label) else sheet.add_need(option.label)
    )
  }

  ids
}

fn needs_matching(search: Str) -> List<Option> {
  named = state.sheet.need_named(search)
  var found = state.sheet.needs.filter(need => text_search.contains(need.name, search))

  // Enter picks the first.
  found.sort_by(need => need.id != named)
  var options = found.map(option_for)
  if not search.is_empty() and named is none {
    options.push(Option { value: "{new_prefix}{search}", label: search })
  }

  options
}

// The picked needs, with any whose whole name has been typed. It's none if other text has been.
pub fn with_typed(picked: [Option], typed: Str) -> List<Option>? {
  wanted = unicode.name_key(typed)
  if typed.is_empty() or picked.any(option => unicode.name_key(option.label) == wanted) {
    return copy picked
  }

  need = try state.sheet.needs.first_where(need => unicode.name_key(need.name) == wanted)
  picked + [option_for(need)]
}

// Text that's left in the field is for a form to settle when it's saved, so `on.type` reports it.
// With no form, leaving hands it to `on.leave`, and clears it.
pub view NeedPicker(
  label: Str,
  picked: [Option],
  has_form: Bool = false,
  on.change: List<Option>,
  on.type: Text,
  on.leave: Text,
) {
  var typed = ""

  // MultiSelect keeps its own text, so it's cleared by drawing a new one.
  var times_cleared = 0
  var takes_focus = false

  fn set_typed(text: Str) {
    @typed = unicode.trim(text)
    on.type(@typed)
  }

  fn clear(keeps_focus: Bool) {
    set_typed("")
    @times_cleared += 1
    @takes_focus = keeps_focus
  }

  fn leave() {
    on.leave(@typed)
    clear(false)
  }

  <div
    on.focusout={if not has_form and not @typed.is_empty() and is_leaving(event.handle) { leave() }}
  >
    <combobox.MultiSelect
      key={@times_cleared}
      aria-label={label}
      placeholder={if picked.is_empty() { "Pick needs…" } else { "" }}
      autofocus={@takes_focus}
      chosen={picked}
      options={needs_matching(@typed)}
      on.search={set_typed(value)}
      on.change={on.change(value)}
      on.keydown.escape={if not @typed.is_empty() { clear(true) }}
    >
      view row(option) {
        if option.value.starts_with(new_prefix) {
          "Add “{option.label}” as a new need"
        } else {
          {option.label}
        }
      }
    </combobox.MultiSelect>
    if not @typed.is_empty() { <AskBeforeLeaving/> }
  </div>
}

// Whether the focus is going out of a handler's element, and not just to another window.
fn is_leaving(handle: EventHandle) -> Bool {
  moved = browser.event_of(handle)?.as<FocusEvent>() else return false
  box = moved.current_target?.as<Node>() else return false
  not box.contains(moved.related_target?.as<Node>()) and not box.contains(document.active_element)
}
