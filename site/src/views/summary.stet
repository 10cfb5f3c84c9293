// The verdict and the two ranges of total cost, which stay in view at every step.
import ../rules/quote { Side }
import ../state
import ../steps
import ./questions { whom_to_ask, wording }
import ./words { cost_range, money, months, saving, vendor }

pub view Summary() {
  <section class="summary panel" aria-label="Verdict">
    <div class="verdict" role="status">
      <p class="eyebrow">"Over {months(state.term)}, with gaps priced in"</p>
      match state.outcome {
        :incomplete => {
          <h2>"Nothing to compare yet"</h2>
          <p>"List at least one need, and enter a line from each quote."</p>
        }
        :overlap => {
          <h2>"No winner yet"</h2>
          <p>"{on_paper()} {why_undecided()}"</p>
        }
        :winner(side) => {
          <h2 class="side-{side.name}">"{vendor(side)} is cheaper"</h2>
          <p>"{on_paper()} {all_told(side)}"</p>
        }
      }
      if state.to_ask.first() is some(question) and question.weight != :long_shot {
        <button class="plain next-question" on.click={steps.go_to(:questions)}>
          <b>"Next, ask {whom_to_ask(question.subject)}: "</b>{wording(question.subject)}
        </button>
      }
    </div>
    <div class="ranges">
      for side in Side.all { <Range side={side}/> }
      <ul class="legend" aria-hidden="true">
        <li><i class="quoted"></i>"Quoted"</li>
        <li><i class="gaps-low"></i>"Gaps, at the low estimate"</li>
        <li><i class="spread"></i>"Where the total could land"</li>
      </ul>
    </div>
  </section>
}

fn on_paper() -> Text {
  lead = state.totals.b.quoted - state.totals.a.quoted
  if lead == 0 { return "On paper the quotes are level." }
  "On paper {vendor(if lead > 0 { :a } else { :b })} is {money(lead.abs())} lower."
}

fn why_undecided() -> Text {
  (a, b) = (state.totals.a, state.totals.b)
  (some(high_a), some(high_b)) = (a.high(), b.high()) else {
    gaps = (a.unpriced + b.unpriced).with_noun("gap has", "gaps have")
    return "But {gaps} no estimate, and could cost anything."
  }

  if a.low() == high_b and b.low() == high_a { return "All told, they cost exactly the same." }
  if high_a == b.low() or high_b == a.low() {
    return "With the gaps, the ranges just meet, so it could be a tie."
  }

  "With the gaps, the ranges overlap, so either could cost less."
}

fn all_told(winner: Side) -> Text {
  (won, lost) = (state.totals.on(winner), state.totals.on(winner.other()))
  caveat = if won.gaps_high + lost.gaps_high > 0 { ", if your estimates hold" } else { "" }
  "All told, {vendor(winner)} saves you {saving(won, lost)}{caveat}."
}

// Both bars start at zero and share a scale, which leaves room for one that has no upper end.
live full_scale = {
  (a, b) = (state.totals.a, state.totals.b)
  highest = max(1, max(a.quoted + a.gaps_high, b.quoted + b.gaps_high))
  F64(highest) * if a.unpriced + b.unpriced > 0 { 1.25 } else { 1.0 }
}

fn percent(cents: Int) -> F64 { (F64(max(cents, 0)) / @full_scale * 1000.0).round() / 10.0 }

view Range(side: Side) {
  live total = state.totals.on(side)
  live top = @total.high().map(high => percent(high)) else 100.0

  <div class="range side-{side.name}">
    <div class="range-head">
      <h3>{vendor(side)}</h3>
      <span class="muted">"quotes {money(@total.quoted)}"</span>
      <strong>{cost_range(@total)}</strong>
    </div>
    <div class="track" aria-hidden="true">
      <i class="spread" class.endless={@total.unpriced > 0} style.width="{@top}%"></i>
      <i class="gaps-low" style.width="{percent(@total.low())}%"></i>
      <i class="quoted" style.width="{percent(@total.quoted)}%"></i>
    </div>
  </div>
}
