// What to ask next, and what each answer would do to the verdict.
import icons { Icon }
import widgets/toasts
import ../rules/questions { Gap, Question, Subject }
import ../rules/quote { Side }
import ../rules/verdict { Verdict }
import ../state
import ../steps
import ./gaps { show_gap }
import ./line_dialog { add_line_for, edit_line }
import ./words { estimated_price, money, months, months_left, terms, vendor }

pub view Questions() {
  if state.outcome == :incomplete {
    <p class="empty">"Once both quotes are in, this shows what's worth asking."</p>
  } else if state.to_ask.is_empty() {
    <p class="empty">"No single answer would give you a different winner."</p>
  } else {
    <div class="row">
      <p class="lead">"The likeliest to change the winner come first."</p>
      for side in Side.all {
        if not state.to_ask.any(question => asked_of(question.subject) == side) { continue }
        <button class="small" on.click={copy_for(side)}>
          <Icon name={icons.clipboard_copy}/>"Copy questions for {vendor(side)}"
        </button>
      }
    </div>
    <ol>
      for question in state.to_ask key topic(question.subject) {
        <QuestionCard question={question}/>
      }
    </ol>
  }
}

// The vendor gets just the questions, since the buyer's estimates would tell them what to charge.
action copy_for(side: Side) {
  skip if running

  own = state.to_ask.filter(question => asked_of(question.subject) == side)
  if await Clipboard.write(own.map(question => "- {wording(question.subject)}").join("\n")) {
    toasts.show("Copied, without your estimates or the other quote's prices.", kind: :success)
  } else {
    toasts.show("This browser wouldn't copy them.", kind: :error)
  }
}

// A card keeps its topic, since a press on it can save a term that puts them in another order.
fn topic(subject: Subject) -> Text {
  match subject {
    :gap(gap) => "{gap.side.name} {gap.need.id}"
    :extra(line, _) => "{line.id}"
    :term(_) => "term"
  }
}

fn asked_of(subject: Subject) -> Side? {
  match subject {
    :gap(gap) => gap.side
    :extra(line, _) => line.side
    :term(_) => none
  }
}

pub fn whom_to_ask(subject: Subject) -> Text {
  asked_of(subject).map(side => vendor(side)) else "yourself"
}

pub fn wording(subject: Subject) -> Text {
  match subject {
    :gap(gap) => {
      when = months_left(gap.months).map(left => " for {left}") else ""
      "What's your firm price to include “{gap.need.name}”{when}?"
    }
    :extra(line, _) => "Can you take “{line.name}” off the quote?"
    :term(_) => "Is {months(state.term)} really how long you'll stay?"
  }
}

fn consequence(subject: Subject) -> Text {
  match subject {
    :gap(gap) => tipping_prices(gap)
    :extra(line, without) => {
      price = money(line.cost_over(state.term))
      "It costs {price}, and covers none of your needs. Without it, {ending(without)}."
    }
    :term(run) => "On a contract of {terms(run)}, {ending(run.verdict)}."
  }
}

fn ending(verdict: Verdict) -> Text {
  if verdict is :winner(side) { "{vendor(side)} wins" } else { "there's no winner" }
}

fn tipping_prices(gap: Gap) -> Text {
  unit = if gap.billing == :once { " in all" } else { gap.billing.suffix }
  var sentences = List<Text>()
  if gap.tipping.wins_below is some(limit) and limit > 0 {
    sentences.push("Under {money(limit)}{unit}, {vendor(gap.side)} wins.")
  }

  if gap.tipping.loses_above is some(limit) {
    sentences.push("Over {money(limit)}{unit}, {vendor(gap.side.other())} wins.")
  }

  if sentences.is_empty() { "This answer can't settle it alone." } else { sentences.join(" ") }
}

view QuestionCard(question: Question) {
  <li class="question panel">
    <div class="ask">
      <p class="row">
        <span class="eyebrow">"Ask {whom_to_ask(question.subject)}"</span>
        <span class="badge" class.warning={question.weight is :blocking | :decisive}>
          {question.weight.label}
        </span>
      </p>
      <h3>{wording(question.subject)}</h3>
      <p class="consequence">{consequence(question.subject)}</p>
    </div>
    if question.subject is :gap(gap) { <Gauge gap={gap}/> }
    <div class="answer">
      match question.subject {
        :gap(gap) => {
          <button class="small" on.click={add_line_for(gap.side, gap.need)}>
            "Enter their price"
          </button>
          <button class="small ghost" on.click={show_gap(gap.side, gap.need)}>
            "Set your estimate"
          </button>
        }
        :extra(line, _) => <button class="small" on.click={edit_line(line)}>
          "Change the line"
        </button>
        :term(_) => <button class="small" on.click={steps.go_to(:over_time)}>
          "See other terms"
        </button>
      }
    </div>
  </li>
}

// A scale of prices from zero, colored by who would win, with the buyer's estimate marked on it.
view Gauge(gap: Gap) {
  live full_scale = {
    limits = [
      gap.tipping.wins_below else 0,
      gap.tipping.loses_above else 0,
      gap.estimate()?.high else 1,
    ]
    F64(limits.max() else 1) * 1.25
  }

  fn percent(cents: Int) -> F64 { (F64(max(cents, 0)) / @full_scale * 1000.0).round() / 10.0 }

  <div class="gauge">
    <div class="scale" aria-hidden="true">
      if gap.tipping.wins_below is some(limit) {
        <i class="wins side-{gap.side.name}" style.width="{percent(limit)}%"></i>
      }
      if gap.tipping.loses_above is some(limit) {
        <i class="loses side-{gap.side.other().name}" style.left="{percent(limit)}%"></i>
      }
      if gap.estimate() is some(estimate) {
        <b
          style.left="{percent(estimate.low)}%"
          style.width="{percent(estimate.high - estimate.low)}%"
        ></b>
      }
    </div>
    <small class="muted">
      if gap.estimate() is some(estimate) {
        <b></b>"Your estimate: {estimated_price(estimate)}"
      } else {
        "No estimate yet"
      }
    </small>
  </div>
}
