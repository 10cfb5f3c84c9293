// The totals over the contract, and who would win if it were shorter or longer.
import ../rules/billing { Term, max_months }
import ../rules/quote { Side }
import ../rules/timeline { Stretch, stretches }
import ../state
import ./chart { Chart }
import ./words { terms, vendor }

pub view OverTime() {
  live longest: Term = if state.term <= 48 { 60 } else { max_months }
  live runs = stretches(state.sheet, max_months)

  if state.outcome == :incomplete {
    <p class="empty">
      "Once both quotes are in, this shows who wins a shorter or a longer contract."
    </p>
    return
  }
  <p class="lead">
    "Each band is the range of a quote's total, if the contract ended in that month. A quarter or a "
    "year that has begun is paid in full."
  </p>
  <section class="panel stack">
    <ul class="legend">
      for side in Side.all {
        <li class="side-{side.name}">
          <i></i>
          "{vendor(side)}{open_end(side, @longest)}"
        </li>
      }
    </ul>
    <div class="plot">
      <Chart longest={@longest}/>
      <div class="strip" aria-hidden="true">
        for run in @runs {
          if run.first > @longest { continue }
          <i class={tone(run)} style.flex-grow={min(run.last, @longest) - run.first + 1}></i>
        }
      </div>
      <div class="years" aria-hidden="true">
        for year in 1..=@longest / 12 {
          <span>
            <span class="wide-only">"Year "</span><span class="narrow-only">"Y"</span>"{year}"
          </span>
        }
      </div>
    </div>
    <h3>"Who wins, by the length of the contract"</h3>
    <div class="runs">
      for run in @runs { <Run run={run}/> }
    </div>
  </section>
}

// A band runs off the top from the first month of a gap that has no estimate, which may be after
// the buyer's own term.
fn open_end(side: Side, longest: Term) -> Text {
  unpriced = state.sheet.needs.filter(need => need.estimates.on(side) is none)
  starts = unpriced.filter_map(need => state.sheet.gap_months(side, need, longest)?.first)
  first = starts.min() else return ""
  when = if first == 1 { "" } else { " from month {first}" }
  ", with no upper end{when} until its gaps are priced"
}

fn tone(run: Stretch) -> Literal {
  match run.verdict {
    :winner(:a) => "side-a"
    :winner(:b) => "side-b"
    :overlap | :incomplete => "undecided"
  }
}

// Picking a run moves the term to the nearest month that's in it.
view Run(run: Stretch) {
  <button
    class="plain run {tone(run)}"
    aria-pressed={run.first <= state.term <= run.last}
    data-tip="Change the term to see this"
    on.click={state.change(sheet => sheet.term = sheet.term.clamp(run.first, run.last))}
  >
    <span>{terms(run)}</span>
    <strong>
      if run.verdict is :winner(side) { "{vendor(side)}" } else { "No winner" }
    </strong>
  </button>
}
