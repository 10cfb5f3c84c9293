// The sheet that's open, which is saved in the browser, and what follows from it.
import storage
import extra/undo { History }
import widgets/toasts
import ./rules/cost
import ./rules/example
import ./rules/questions { rank_questions }
import ./rules/sheet { Sheet }
import ./rules/verdict { judge }

pub const offer_label = "Put it back"

var history = History<Sheet>.new(max_steps: 200)

// Undoing past another tab's change would erase it, so that ends the history.
live saved = storage.slot("sheet", example.office(), on.outside_change: forget_history())

pub live sheet = @saved.value
pub live term = @sheet.term
pub live totals = cost.totals(@sheet)
pub live outcome = judge(@sheet, @term)
pub live to_ask = rank_questions(@sheet)

pub live is_unreadable = @saved.is_unreadable
pub live can_undo = @history.can_undo()
pub live can_redo = @history.can_redo()

// Changes the newest saved sheet, as one step for Undo. A change that fails leaves it as it was.
pub fn change<E>(make_change: fn(edit Sheet) fails E) fails E {
  var next = newest()
  before = copy next
  make_change(edit next)
  if next == before { return }
  @history.record(before)
  keep(next)
}

pub fn undo() {
  var next = newest()
  if @history.undo(edit next) { keep(next) }
}

pub fn redo() {
  var next = newest()
  if @history.redo(edit next) { keep(next) }
}

// Says what the last change did. The offer goes at the next change, which it would undo instead.
pub action offer_undo(message: Text) {
  restart if running

  if await toasts.show_with_button(message, offer_label) { undo() }
}

// Does what the offer's button would, at once. That ends the offer, so its button then does
// nothing.
pub fn take_offer() {
  if offer_undo.running { undo() }
}

fn newest() -> Sheet {
  @saved.read_again()
  @saved.value
}

fn keep(next: Sheet) {
  @saved.set(next)
  offer_undo.stop()
}

fn forget_history() {
  @history.clear()
  offer_undo.stop()
}
