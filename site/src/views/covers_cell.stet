// The cell of a quote's table in which a line's needs are picked. It saves each change at once.
import browser
import ../rules/picks { Connection, Pick, connect_typed, picks_of, save_connected }
import ../rules/quote { Line }
import ../state
import ./need_picker { NeedPicker }
import ./refusals { show_refusal }

pub view CoversCell(line: Line) {
  var typed = ""

  // The picker is emptied by drawing a new one.
  var times_left = 0

  fn save(picks: [Pick]) {
    connections = picks.map(pick => Connection { pick, cover: pick.cover_in(line) })
    state.change(sheet => save_connected(edit sheet, line, connections)) catch hole {
      show_refusal(hole)
    }
  }

  fn leave() {
    state.change(sheet => connect_typed(edit sheet, line.id, @typed)) catch hole {
      show_refusal(hole)
    }

    @typed = ""
    @times_left += 1
  }

  <div on.focusout={if not @typed.is_empty() and is_leaving(event.handle) { leave() }}>
    <NeedPicker
      key={@times_left}
      label="Needs covered by {line.name}"
      picked={picks_of(state.sheet, line)}
      typed={edit @typed}
      on.change={save(value)}
    />
  </div>
}

// Whether the focus is going out of a handler's element, and not just to another window.
fn is_leaving(handle: EventHandle) -> Bool {
  moved = browser.event_of(handle)?.as<FocusEvent>() else return false
  box = moved.current_target?.as<Node>() else return false
  not box.contains(moved.related_target?.as<Node>()) and not box.contains(document.active_element)
}
