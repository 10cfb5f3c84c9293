// The form that adds a line to a quote, or changes one.
import locale
import widgets/dialog
import ../rules/picks { save_connected }
import ../rules/quote { Line, Need, Side }
import ../rules/typed_line { Purpose, TypedLine, read_line, write_line }
import ../state
import ./controls { BillingField, typed_amount }
import ./cover_field { CoverField }
import ./need_picker { NeedPicker }
import ./refusals { hole_refusal, line_refusal }
import ./unsaved { AskBeforeLeaving }
import ./words { vendor }

var opened: Purpose? = none

pub fn edit_line(line: Line) { @opened = :change(line) }

pub fn add_line(side: Side) { @opened = :add(side) }

// For when a vendor gives a price for something that they'd left out.
pub fn add_line_for(side: Side, need: Need) {
  months = state.sheet.gap_months(side, need, state.term) else return
  @opened = :price_gap(side, need, months)
}

pub view LineDialog() {
  purpose = @opened else return
  title = match purpose {
    :add(side) | :price_gap(side, _, _) => "Add a line to {vendor(side)}'s quote"
    :change(line) => "Change {vendor(line.side)}'s line"
  }

  // A stray click outside doesn't close this kind of dialog, so nothing typed is lost by one.
  <dialog.AlertDialog aria-label={title} on.close={@opened = none}>
    <h2>{title}</h2>
    <LineForm key={purpose} purpose={purpose}/>
    <AskBeforeLeaving/>
  </dialog.AlertDialog>
}

view LineForm(purpose: Purpose) {
  var typed = write_line(state.sheet, purpose)
  var problem: Text? = none
  live start = purpose.line_if_paid(@typed.billing)

  fn save() {
    decimal_mark = locale.decimal_mark()
    (line, connections) = read_line(state.sheet, purpose, @typed, decimal_mark) catch mistake {
      return refuse(line_refusal(mistake))
    }

    state.change(sheet => save_connected(edit sheet, line, connections)) catch hole {
      return refuse(hole_refusal(hole))
    }

    @opened = none
  }

  // On a phone, the form can be taller than the screen.
  fn refuse(reason: Text) {
    @problem = reason
    Window.scroll_into_view("line-problem")
  }

  <form on.submit={save()}>
    <label>
      "Description" <input autofocus={@start.name.is_empty()} value={edit @typed.name}/>
    </label>
    <div class="field-row">
      <label>
        "Price" <input autofocus={not @start.name.is_empty()} value={edit @typed.price}/>
      </label>
      <BillingField billing={edit @typed.billing}/>
      if @typed.billing != :once {
        <label>"Free months" <input inputmode="numeric" value={edit @typed.free_months}/></label>
      }
    </div>
    <small class="muted">"Enter the whole line's price. Put a minus before a discount."</small>
    <fieldset>
      <legend>"Needs that it covers"</legend>
      <NeedPicker
        label="Pick a need"
        picked={@typed.picks}
        typed={edit @typed.need}
        on.change={@typed.picks = value}
      />
    </fieldset>
    <Terms start={@start} typed={edit @typed}/>
    if @problem is some(reason) {
      <p id="line-problem" class="danger" role="alert">{reason}</p>
    }
    <footer>
      <button type="button" on.click={@opened = none}>"Cancel"</button>
      <button class="primary">"Save line"</button>
    </footer>
  </form>
}

// Most lines have none of these, so they're folded away.
view Terms(start: Line, edit typed: TypedLine) {
  <details open={start.rise != 0 or start.stop is not none or not start.stated.is_empty()}>
    <summary>"Rise, stop and length of cover"</summary>
    <div class="stack">
      if @typed.billing == :once {
        <small class="muted">"Only a monthly, quarterly or yearly fee can rise or stop."</small>
      } else {
        <div class="field-row">
          <label>
            "Rise, % a year"
            <input inputmode="decimal" placeholder="None" value={edit @typed.rise}/>
          </label>
          <label>
            "Stops after month"
            <input inputmode="numeric" placeholder="Never" value={edit @typed.stop}/>
          </label>
        </div>
      }
      for pick in @typed.picks {
        <CoverField
          need={pick.name}
          is_fee={@typed.billing != :once}
          typed={@typed.cover_for(pick, start)}
          on.change={@typed.covers[pick.target] = value}
        />
      }
      <small class="muted">{cover_hint(@typed, start)}</small>
    </div>
  </details>
}

fn cover_hint(typed: TypedLine, start: Line) -> Text {
  if typed.picks.is_empty() { return "Pick a need, and you can say how long it's covered." }
  if typed_amount(typed.price) is :amount(cents) and cents < 0 {
    return "A discount neither gives cover nor ends it."
  }

  if start.is_later_price {
    if typed.billing != :once { return "Other lines have to cover this price's free months." }
    first = start.months_before_start() + 1
    return "This price starts at month {first}, and covers nothing before that."
  }

  if typed.billing != :once {
    return "Cover starts at month 1, and never changes the line's cost."
  }

  "If it's not stated, the vendor's other lines decide, or else the need is covered for good."
}
