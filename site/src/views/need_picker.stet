// The field in which a line's needs are picked.
import unicode
import widgets/combobox { Option }
import ../rules/picks { Pick, picks_matching }
import ../state
import ./unsaved { AskBeforeLeaving }

// `typed` is the text that's in the field and hasn't been picked, which is the caller's to settle.
pub view NeedPicker(label: Str, picked: [Pick], edit typed: Text, on.change: List<Pick>) {
  // MultiSelect keeps its own text, so it's cleared by drawing a new one.
  var times_cleared = 0

  fn clear() {
    @typed = ""
    @times_cleared += 1
  }

  <combobox.MultiSelect
    key={@times_cleared}
    aria-label={label}
    placeholder={if picked.is_empty() { "Pick needs…" } else { "" }}
    autofocus={@times_cleared > 0}
    chosen={picked.map(option_for)}
    options={picks_matching(state.sheet, @typed).map(option_for)}
    on.search={@typed = unicode.trim(value)}
    on.change={on.change(value.map(pick_for))}
    on.keydown.escape={if not @typed.is_empty() { clear() }}
  >
    view row(option) {
      match pick_for(option).target {
        :listed(_) => "{option.label}"
        :new(name) => "Add “{name}” as a new need"
      }
    }
  </combobox.MultiSelect>
  if not @typed.is_empty() { <AskBeforeLeaving/> }
}

// MultiSelect tells its options apart by text. A new need's is never a number, even if its name is.
fn option_for(pick: Pick) -> Option {
  value = match pick.target {
    :listed(id) => "{id}"
    :new(name) => "new {name}"
  }

  Option { value, label: pick.name }
}

fn pick_for(option: Option) -> Pick {
  name = option.label
  Pick { target: if option.value.to_int() is some(id) { :listed(id) } else { :new(name) }, name }
}

expect pick_for(option_for(Pick { target: :new("2"), name: "2" })).target == :new("2")
