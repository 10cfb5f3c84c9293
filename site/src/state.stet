// The sheet that's open, which is saved in the browser, and what follows from it.
import storage
import extra/undo { History }
import widgets/toasts
import ./rules/cost
import ./rules/example
import ./rules/questions { rank_questions }
import ./rules/sheet { Sheet }
import ./rules/verdict { judge }

var history = History<Sheet>.new(max_steps: 200)

// Whether "Put it back" has been pressed, and has yet to put anything back.
var is_offer_taken = false

// Undoing past another tab's change would erase it, so that ends the history.
live saved = storage.slot("sheet", example.office(), on.outside_change: forget_history())

pub live sheet = @saved.value
pub live term = @sheet.term
pub live totals = cost.totals(@sheet)
pub live outcome = judge(@sheet, @term)
pub live to_ask = rank_questions(@sheet)

pub live is_unreadable = @saved.is_unreadable
pub live can_undo = @history.can_undo()
pub live can_redo = @history.can_redo()

// Changes the sheet, as one step for Undo. A change that fails leaves it as it was.
pub fn change<E>(make_change: fn(edit Sheet) fails E) fails E {
  if @is_offer_taken { undo() }
  var next = newest()
  before = copy next
  make_change(edit next)
  if next == before { return }
  @history.record(before)
  keep(next)
}

pub fn undo() {
  var next = newest()
  if @history.undo(edit next) { keep(next) }
}

pub fn redo() {
  var next = newest()
  if @history.redo(edit next) { keep(next) }
}

// Says what the last change did. The offer goes at the next change, which it would undo instead.
pub action offer_undo(message: Text) {
  restart if running

  if await toasts.show_with_button(message, "Put it back") { undo() }
}

// A press on the offer first saves any field that's being typed in, and that change would end the
// offer. So the change is told to put things back before it's made.
pub fn take_offer() { @is_offer_taken = offer_undo.running }

fn end_offer() {
  @is_offer_taken = false
  offer_undo.stop()
}

fn newest() -> Sheet {
  @saved.read_again()
  @saved.value
}

fn keep(next: Sheet) {
  @saved.set(next)
  end_offer()
}

fn forget_history() {
  @history.clear()
  end_offer()
}
