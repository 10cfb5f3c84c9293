// The form that adds a line to a quote, or changes one.
import locale
import widgets/dialog
import ../rules/amounts { read_rise, write_amount, write_rise }
import ../rules/answers { line_for }
import ../rules/billing { FreeMonths, Months, Rise, Term, max_months }
import ../rules/picks { Connection, Pick, Target, picks_of, save_connected, with_typed }
import ../rules/quote { Line, Need, Side }
import ../state
import ./controls { BillingField, typed_amount, typed_month }
import ./cover_field { CoverField, TypedCover, read_cover, write_cover }
import ./need_picker { NeedPicker }
import ./refusals { currency_refusal, hole_refusal }
import ./unsaved { AskBeforeLeaving }
import ./words { vendor }

// What the form starts with, and any gap that it's for. A line that hasn't been saved has the id 0.
data Start { line: Line, gap: (Need, Months)? = none }

var opened: Start? = none

pub fn edit_line(line: Line) { @opened = Start { line } }

pub fn add_line(side: Side) { edit_line(Line { side, name: "", price: 0 }) }

// For when a vendor gives a price for something that they'd left out. It starts out billed as the
// estimate was, or a monthly fee could be taken for the whole price.
pub fn add_line_for(side: Side, need: Need) {
  billing = need.estimates.on(side)?.billing else :once
  months = state.sheet.gap_months(side, need, state.term) else return
  @opened = Start { line: line_for(side, need, months, billing), gap: (need, months) }
}

pub view LineDialog() {
  Start { line, gap } = @opened else return
  title = if line.id == 0 {
    "Add a line to {vendor(line.side)}'s quote"
  } else {
    "Change {vendor(line.side)}'s line"
  }

  // A stray click outside doesn't close this kind of dialog, so nothing typed is lost by one.
  <dialog.AlertDialog aria-label={title} on.close={@opened = none}>
    <h2>{title}</h2>
    <LineForm key={line.id} line={line} gap={gap}/>
    <AskBeforeLeaving/>
  </dialog.AlertDialog>
}

view LineForm(line: Line, gap: (Need, Months)?) {
  var name = line.name
  var price = if line.id == 0 { "" } else { write_amount(line.price) }
  var billing = line.billing
  var free_months = "{line.free_months}"
  var rise = write_rise(line.rise)
  var stop = line.stop.map(month => "{month}") else ""
  var picked = picks_of(state.sheet, line)
  var typed_need = ""
  var problem: Text? = none

  // Only the covers that the buyer has touched.
  var changed_covers = Map<Target, TypedCover>()

  // A price for a gap has to close it, whichever way it turns out to be paid.
  live suggested = if gap is some((need, months)) {
    line_for(line.side, need, months, @billing)
  } else {
    line
  }

  fn typed_cover(pick: Pick) -> TypedCover {
    @changed_covers.get(pick.target) else write_cover(pick.cover_in(@suggested))
  }

  fn typed_free_months() -> FreeMonths? {
    if @billing == :once { return line.months_before_start() }
    if @free_months.is_blank() { return 0 }
    FreeMonths.of(try @free_months.trim().to_int())
  }

  fn typed_rise() -> Rise? {
    if @billing == :once { 0 } else { read_rise(@rise, locale.decimal_mark()) }
  }

  fn cover_hint() -> Text {
    if @picked.is_empty() { return "Pick a need, and you can say how long it's covered." }
    if typed_amount(@price) is :amount(cents) and cents < 0 {
      return "A discount neither gives cover nor ends it."
    }

    if line.is_later_price {
      if @billing != :once { return "Other lines have to cover this price's free months." }
      first = line.months_before_start() + 1
      return "This price starts at month {first}, and covers nothing before that."
    }

    if @billing != :once {
      return "Cover starts at month 1, and never changes the line's cost."
    }

    "If it's not stated, the vendor's other lines decide, or else the need is covered for good."
  }

  // On a phone, the form can be taller than the screen.
  fn refuse(reason: Text) {
    @problem = reason
    Window.scroll_into_view("line-problem")
  }

  fn save() {
    has_changed = line.id != 0 and not state.sheet.lines.has(line)
    if has_changed or not @picked.all(pick => pick.is_up_to_date(state.sheet)) {
      return refuse("Another tab has changed this line or its needs. Cancel, and open it again.")
    }

    if @name.is_blank() { return refuse("Say what the line is for.") }
    cents = match typed_amount(@price) {
      :amount(amount) => amount
      :another_currency => return refuse(currency_refusal())
      :unclear => return refuse("Enter the price as a number, such as 1250 or 99.50.")
    }

    free = typed_free_months() else return refuse("From 0 to {max_months - 1} months can be free.")
    percent =
      typed_rise() else return refuse("A rise is from 0 to 25% a year, with up to two decimals.")

    var last_month: Term? = none
    if @billing != :once and not @stop.is_blank() {
      month =
        typed_month(@stop) else return refuse("A fee can stop at a month from 1 to {max_months}.")
      if month <= free {
        return refuse("A fee has to stop later than its free months.")
      }

      last_month = month
    }

    picks = with_typed(state.sheet, @picked, @typed_need) else return refuse(
      "“{@typed_need}” isn't one of your needs. Pick from the list, or clear it."
    )

    var connections = List<Connection>()
    for pick in picks {
      cover = read_cover(typed_cover(pick)) catch _ {
        return refuse("The last month for “{pick.name}” has to be from 1 to {max_months}.")
      }

      connections.push(Connection { pick, cover })
    }

    entered = Line {
      ..line,
      name: @name.trim(),
      price: cents,
      billing: @billing,
      free_months: free,
      rise: percent,
      stop: last_month,
    }

    state.change(sheet => save_connected(edit sheet, entered, connections)) catch hole {
      return refuse(hole_refusal(hole))
    }

    @opened = none
  }

  <form on.submit={save()}>
    <label>"Description" <input autofocus={line.name.is_empty()} value={edit @name}/></label>
    <div class="field-row">
      <label>"Price" <input autofocus={not line.name.is_empty()} value={edit @price}/></label>
      <BillingField billing={edit @billing}/>
      if @billing != :once {
        <label>"Free months" <input inputmode="numeric" value={edit @free_months}/></label>
      }
    </div>
    <small class="muted">"Enter the whole line's price. Put a minus before a discount."</small>
    <fieldset>
      <legend>"Needs that it covers"</legend>
      <NeedPicker
        label="Pick a need"
        picked={@picked}
        typed={edit @typed_need}
        on.change={@picked = value}
      />
    </fieldset>
    // Most lines have none of these, so they're folded away.
    <details open={line.rise != 0 or line.stop is not none or not @suggested.stated.is_empty()}>
      <summary>"Rise, stop and length of cover"</summary>
      <div class="stack">
        if @billing == :once {
          <small class="muted">"Only a monthly, quarterly or yearly fee can rise or stop."</small>
        } else {
          <div class="field-row">
            <label>
              "Rise, % a year" <input inputmode="decimal" placeholder="None" value={edit @rise}/>
            </label>
            <label>
              "Stops after month"
              <input inputmode="numeric" placeholder="Never" value={edit @stop}/>
            </label>
          </div>
        }
        for pick in @picked {
          <CoverField
            need={pick.name}
            is_fee={@billing != :once}
            typed={typed_cover(pick)}
            on.change={@changed_covers[pick.target] = value}
          />
        }
        <small class="muted">{cover_hint()}</small>
      </div>
    </details>
    if @problem is some(reason) {
      <p id="line-problem" class="danger" role="alert">{reason}</p>
    }
    <footer>
      <button type="button" on.click={@opened = none}>"Cancel"</button>
      <button class="primary">"Save line"</button>
    </footer>
  </form>
}
