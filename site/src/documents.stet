// Starting a comparison, and keeping one in a file.
import browser
import json
import widgets/dialog
import widgets/toasts
import ./rules/example
import ./rules/sheet { Sheet }
import ./state
import ./steps { Step }

// The example's file is 4 KB. Checking one that's far larger than any real quote would freeze the
// page.
const max_file_bytes = 500_000

pub live is_example = state.sheet == example.office()

pub action start_afresh() {
  skip if running

  if await replace_with(Sheet(), :needs) { Window.focus("new-need") }
}

pub action open_example() {
  skip if running

  _ = await replace_with(example.office(), :side_by_side)
}

// A file that has just been chosen.
var chosen: File? = none

pub fn open_file(file: File) { @chosen = file }

// The Open button's field is replaced once a file is chosen, and a question that its handler had
// asked would be declined. So a task takes the file over.
task take_chosen {
  run while @chosen is not none

  if @chosen.take() is some(file) { open_chosen(file) }
}

action open_chosen(file: File) {
  skip if running

  if await read_sheet(file) is some(opened) {
    _ = await replace_with(opened, :side_by_side)
  } else {
    toasts.show("That file isn't a comparison that this page can open.", kind: :error)
  }
}

pub fn save_file() {
  name = if state.sheet.title.is_blank() { "Two quotes" } else { state.sheet.title }
  text = json.encode(state.sheet)
  Files.download(File([text], "{name}.json"))
  if text.size > max_file_bytes {
    toasts.show("This comparison is too large for its file to be opened here again.", kind: :error)
  }
}

fn read_sheet(file: File) -> Sheet? {
  if Files.size(file) > max_file_bytes { return none }
  opened = try json.try_decode<Sheet>(try await Files.read_text(file))
  if opened.has_ids_to_spare() { opened } else { none }
}

// Returns false if the buyer would rather keep the comparison that's open.
fn replace_with(next: Sheet, step: Step) -> Bool {
  if not @is_example and state.sheet != Sheet() {
    is_agreed = await dialog.confirm(
      "Replace the comparison that's open?",
      detail: "This browser keeps one at a time. To come back to this one, save it to a file first.",
      accept: "Replace",
      is_destructive: true,
    )
    if not is_agreed { return false }
  }

  state.change(sheet => sheet = copy next)
  steps.go_to(step)
  true
}
