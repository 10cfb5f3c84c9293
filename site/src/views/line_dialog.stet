// The form that adds a line to a quote, or changes one.
import locale
import widgets/dialog
import ../rules/amounts { read_rise, write_amount, write_rise }
import ../rules/billing { FreeMonths, Rise, Term, max_months }
import ../rules/quote { Line, Need, Side }
import ../state
import ./controls {
  BillingField, NeedPicker, is_up_to_date, picked_needs, save_with_needs, typed_amount,
}
import ./unsaved { AskBeforeLeaving }
import ./words { currency_refusal, vendor }

// What the form starts with. A line that hasn't been saved has the id 0.
var opened: Line? = none

pub fn edit_line(line: Line) { @opened = line }

pub fn add_line(side: Side) { @opened = Line { side, name: "", price: 0 } }

// For when a vendor gives a price for something that they'd left out. It starts out billed as the
// estimate was, or a monthly fee could be taken for the whole price.
pub fn add_line_for(side: Side, need: Need) {
  billing = need.estimates.on(side)?.billing else :once
  @opened = Line { side, name: need.name, price: 0, billing, need_ids: [need.id] }
}

pub view LineDialog() {
  line = @opened else return
  title = if line.id == 0 {
    "Add a line to {vendor(line.side)}'s quote"
  } else {
    "Change {vendor(line.side)}'s line"
  }

  // A stray click outside doesn't close this kind of dialog, so nothing typed is lost by one.
  <dialog.AlertDialog aria-label={title} on.close={@opened = none}>
    <h2>{title}</h2>
    <LineForm key={line.id} line={line}/>
    <AskBeforeLeaving/>
  </dialog.AlertDialog>
}

fn read_month(typed: Str) -> Term? { Term.of(try typed.trim().to_int()) }

view LineForm(line: Line) {
  var name = line.name
  var price = if line.id == 0 { "" } else { write_amount(line.price) }
  var billing = line.billing
  var free_months = "{line.free_months}"
  var rise = write_rise(line.rise)
  var stop = line.stop.map(month => "{month}") else ""
  var picked = picked_needs(line)
  var problem: Text? = none

  fn typed_free_months() -> FreeMonths? {
    if @billing == :once or @free_months.is_blank() { return 0 }
    FreeMonths.of(try @free_months.trim().to_int())
  }

  fn typed_rise() -> Rise? {
    if @billing == :once { 0 } else { read_rise(@rise, locale.decimal_mark()) }
  }

  fn refuse(reason: Text) { @problem = reason }

  fn save() {
    if not is_up_to_date(line, @picked) {
      return refuse("Another tab has changed this line or its needs. Cancel, and open it again.")
    }

    if @name.is_blank() { return refuse("Say what the line is for.") }
    cents = match typed_amount(@price) {
      :amount(amount) => amount
      :another_currency => return refuse(currency_refusal())
      :unclear => return refuse("Enter the price as a number, such as 1250 or 99.50.")
    }

    free = typed_free_months() else return refuse("From 0 to {max_months - 1} months can be free.")
    percent =
      typed_rise() else return refuse("A rise is from 0 to 25% a year, with up to two decimals.")

    var last_month: Term? = none
    if @billing != :once and not @stop.is_blank() {
      month =
        read_month(@stop) else return refuse("A fee can stop at a month from 1 to {max_months}.")
      if month <= free {
        return refuse("A fee has to stop later than its free months.")
      }

      last_month = month
    }

    entered = Line {
      ..line,
      name: @name.trim(),
      price: cents,
      billing: @billing,
      free_months: free,
      rise: percent,
      stop: last_month,
    }

    save_with_needs(entered, @picked)
    @opened = none
  }

  <form on.submit={save()}>
    <label>"Description" <input autofocus={line.name.is_empty()} value={edit @name}/></label>
    <div class="field-row">
      <label>"Price" <input autofocus={not line.name.is_empty()} value={edit @price}/></label>
      <BillingField billing={edit @billing}/>
      if @billing != :once {
        <label>"Free months" <input inputmode="numeric" value={edit @free_months}/></label>
      }
    </div>
    <small class="muted">"Enter the whole line's price. Put a minus before a discount."</small>
    <fieldset>
      <legend>"Needs that it covers"</legend>
      <NeedPicker label="Pick a need" picked={@picked} on.change={@picked = value}/>
    </fieldset>
    // Most lines have none of these, so they're folded away.
    <details open={line.rise != 0 or line.stop is not none}>
      <summary>"Rise, stop and length of cover"</summary>
      <div class="stack">
        if @billing == :once {
          <small class="muted">"Only a monthly, quarterly or yearly fee can rise or stop."</small>
        } else {
          <div class="field-row">
            <label>
              "Rise, % a year" <input inputmode="decimal" placeholder="None" value={edit @rise}/>
            </label>
            <label>
              "Stops after month"
              <input inputmode="numeric" placeholder="Never" value={edit @stop}/>
            </label>
          </div>
        }
      </div>
    </details>
    if @problem is some(reason) { <p class="danger" role="alert">{reason}</p> }
    <footer>
      <button type="button" on.click={@opened = none}>"Cancel"</button>
      <button class="primary">"Save line"</button>
    </footer>
  </form>
}
