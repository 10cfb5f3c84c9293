// Asks for a low and a high estimate for each need that a quote leaves out.
import widgets/menus
import ../rules/amounts { write_amount }
import ../rules/answers { including }
import ../rules/billing { Billing }
import ../rules/cost { gap_cost }
import ../rules/quote { Estimate, Line, Need, Side }
import ../rules/their_price { their_price }
import ../state
import ../steps
import ./controls { BillingField, typed_amount }
import ./line_dialog { add_line_for }
import ./refusals { currency_refusal, show_refusal }
import ./unsaved { AskBeforeLeaving }
import ./words { cost_range, estimated_price, gap_name, money, months, vendor }

pub fn show_gap(side: Side, need: Need) {
  steps.go_to(:gaps)
  Window.focus("low-{side.name}-{need.id}")
}

pub view Gaps() {
  <p class="lead">
    "You'll still have to pay for whatever a quote leaves out. Give the least and the most that each "
    "could cost. Until you do, that quote can't win."
  </p>
  <div class="sides">
    for side in Side.all {
      gaps = state.sheet.gaps(side)
      <section class="stack side-{side.name}" tabindex="-1">
        count = if gaps.is_empty() { "nothing" } else { gaps.size.with_noun("need", "needs") }
        <h2>"{vendor(side)} leaves out {count}"</h2>
        if state.sheet.needs.is_empty() {
          <p class="panel muted">"List your needs first, and any gaps will show here."</p>
        } else if gaps.is_empty() {
          <p class="panel muted">"This quote covers everything on your list."</p>
        }
        for need in gaps { <GapCard key={need.id} side={side} need={need}/> }
      </section>
    }
  </div>
}

view GapCard(side: Side, need: Need) {
  live estimate = need.estimates.on(side)
  live own_lines = state.sheet.lines_of(side)
  live charges = @own_lines.filter(line => not line.is_discount())

  fn include_in(line: Line) {
    state.change(sheet => {
      gap = sheet.gap_months(side, need, sheet.term) else return
      sheet.save_line(including(line, need, gap))
    }) catch hole {
      show_refusal(hole)
    }
  }

  <article
    id="gap-{side.name}-{need.id}"
    class="panel gap-card"
    class.unpriced={@estimate is none}
    aria-label="{gap_name(side, need)}, left out by {vendor(side)}"
  >
    <header>
      <h3>{gap_name(side, need)}</h3>
      <strong>
        if @estimate is none {
          "Needs an estimate"
        } else {
          "Adds {cost_range(gap_cost(state.sheet, side, need, state.term))}"
        }
      </strong>
    </header>
    <EstimateFields side={side} need={need} saved={@estimate} hint={yardstick(side.other(), need)}/>
    if @own_lines.first_where(line => line.is_connected_to(need) and line.is_discount())
        is some(discount) {
      <p class="muted">
        "“{discount.name}” only takes money off. If this is included, give it a price of 0."
      </p>
    }
    <div class="row">
      <button class="small" on.click={add_line_for(side, need)}>"They've given a price"</button>
      <menus.Menu class="small" disabled={@charges.is_empty()}>
        view label() { "It's already in a line…" }
        for line in @charges {
          <menus.MenuItem on.click={include_in(line)}>{line.name}</menus.MenuItem>
        }
      </menus.Menu>
    </div>
  </article>
}

// The other quote is a guide only if it prices the need by itself. A share of a bundle is a guess.
fn yardstick(other: Side, need: Need) -> Text {
  covered = state.sheet.covered_until(other, need)
  if covered == 0 { return "{vendor(other)} leaves this out too." }
  ending = if covered < state.term { " Their cover ends after month {covered}." } else { "" }
  lines = state.sheet.lines_for(other, need)
  if lines.first_where(line => state.sheet.is_bundle(line)) is some(bundle) {
    return "{vendor(other)} bundles this in “{bundle.name}”, so it has no price of its own there."
      + ending
  }

  price = money(lines.sum(line => line.cost_over(state.term)))
  "{vendor(other)} charges {price} for this alone, over {months(state.term)}.{ending}"
}

type Problem = another_currency | half_filled | not_a_number | free | upside_down

fn Problem.text(self) -> Text {
  match self {
    :another_currency => currency_refusal()
    :half_filled => "Enter both a low and a high."
    :not_a_number => "Enter numbers, such as 1250 or 99.50."
    :free => "A gap is never free, so the low has to be above zero."
    :upside_down => "The low can't be more than the high."
  }
}

// Two blank fields mean that there's no estimate.
fn read_estimate(typed_low: Str, typed_high: Str, billing: Billing) -> Estimate? {
  if typed_low.is_blank() and typed_high.is_blank() { return none }
  amounts = [typed_amount(typed_low), typed_amount(typed_high)]
  if amounts.has(:another_currency) { fail Problem.another_currency }
  if typed_low.is_blank() or typed_high.is_blank() { fail Problem.half_filled }
  [:amount(low), :amount(high)] = amounts else fail Problem.not_a_number
  if low <= 0 { fail Problem.free }
  if low > high { fail Problem.upside_down }
  Estimate { low, high, billing }
}

// The estimate is saved whenever a field is left, if all three make sense together.
view EstimateFields(side: Side, need: Need, saved: Estimate?, hint: Str) {
  var low = ""
  var high = ""
  var billing = Billing.once
  var problem: Problem? = none
  live is_saved = (read_estimate(@low, @high, @billing) == saved) catch _ { false }

  task follow_saved {
    restart on saved

    show_saved()
  }

  // A refusal no longer holds once the currency has changed, but what it refused wasn't saved.
  task follow_currency {
    restart on state.sheet.currency

    if @problem == :another_currency { show_saved() }
  }

  fn show_saved() {
    @low = saved.map(estimate => write_amount(estimate.low)) else ""
    @high = saved.map(estimate => write_amount(estimate.high)) else ""
    if saved is some(estimate) { @billing = estimate.billing }
    @problem = none
  }

  fn save() {
    estimate = read_estimate(@low, @high, @billing) catch reason {
      @problem = reason
      return
    }

    @problem = none
    state.change(sheet => sheet.set_estimate(side, need.id, estimate))
  }

  fn use_their_price() {
    state.change(sheet => {
      estimate = their_price(sheet, side, need) else return
      sheet.set_estimate(side, need.id, estimate)
    })

    // What was typed has to go even if that price was already saved.
    show_saved()
  }

  <div class="field-row" on.change={save()}>
    <label>
      "Low" <input id="low-{side.name}-{need.id}" name="low" inputmode="decimal" value={edit @low}/>
    </label>
    <label>"High" <input name="high" inputmode="decimal" value={edit @high}/></label>
    <BillingField billing={edit @billing}/>
  </div>
  if their_price(state.sheet, side, need) is not none {
    <button class="small their-price" on.click={use_their_price()}>
      "Use {vendor(side.other())}'s price"
    </button>
  }
  if not @is_saved { <AskBeforeLeaving/> }
  if @problem is some(reason) {
    // Everyone is halfway through a first estimate at some point, so that isn't shown as a mistake.
    <p class.danger={reason != :half_filled or saved is not none} role="alert">
      {reason.text()}
      if saved is some(estimate) { " The totals still use {estimated_price(estimate)}." }
    </p>
  } else {
    <p class="hint muted">{hint}</p>
  }
}
