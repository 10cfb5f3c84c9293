// The map of both quotes: in each group, the needs run down the middle, wired to each vendor's
// lines.
import ../rules/arrange { arrange }
import ../rules/cost
import ../rules/groups { Group }
import ../rules/quote { Line, Need, Pair, Side }
import ../rules/verdict { compare }
import ../state
import ./gaps { show_gap }
import ./line_dialog { edit_line }
import ./reckoning { Reckoning }
import ./words {
  cost_range, estimated_price, gap_name, money, months, quoted_price, saving, stated_covers, vendor,
}

// A row in a vendor's column is one of their lines, or a need that they leave out.
type Row = line(Line) | gap(Need)

// Sheet claims that no line has a need's id.
fn Row.id(self) -> Int {
  match self {
    :line(line) => line.id
    :gap(need) => need.id
  }
}

fn Row.reaches(self, need: Need) -> Bool {
  match self {
    :line(line) => line.is_connected_to(need)
    :gap(missing) => missing.id == need.id
  }
}

// Each gap goes just before the first line that's wholly below its need.
fn rows_of(group: Group, side: Side) -> List<Row> {
  var rows = group.lines.filter(line => line.side == side).map(line => Row.line(line))
  for at, need in group.needs {
    if not state.sheet.is_gap(side, need, state.term) { continue }
    below = rows.find_where(row => not group.needs[..at].any(above => row.reaches(above)))
    rows.insert(below else rows.size, :gap(need))
  }

  rows
}

// The id of the row or the need that the pointer is on, whose connections are lit.
var pointed: Int? = none

fn is_lit(row: Row, need: Need) -> Bool {
  row.reaches(need) and (@pointed == row.id() or @pointed == need.id)
}

pub view SideBySide() {
  live groups = arrange(state.sheet)

  <p class="lead">
    "Each group is the smallest set of needs that can be compared without splitting anyone's "
    "bundle. Prices are for {months(state.term)}. Pick a line or a gap to change it."
  </p>
  if @groups.is_empty() {
    <p class="empty">"Add some needs and lines, and they'll be matched up here."</p>
    return
  }
  for at, group in @groups key at { <GroupCard group={group}/> }
  <Reckoning shown={@groups}/>
}

view GroupCard(group: Group) {
  live rows = Pair { a: rows_of(group, :a), b: rows_of(group, :b) }
  live costs = Pair {
    a: group.cost(state.sheet, :a, state.term),
    b: group.cost(state.sheet, :b, state.term),
  }

  <article class="group panel">
    <header>
      for side in Side.all {
        <p class="subtotal side-{side.name}">
          <span class="eyebrow">{vendor(side)}</span>
          <strong>{cost_range(@costs.on(side))}</strong>
        </p>
      }
      if group.needs.is_empty() {
        <h3 class="finding">"Not tied to any need"</h3>
      } else if compare(@costs.a, @costs.b) is :winner(side) {
        <h3 class="finding side-{side.name}">
          "{vendor(side)} saves {saving(@costs.on(side), @costs.on(side.other()))}"
        </h3>
      } else {
        <h3 class="finding">{without_winner(@costs)}</h3>
      }
    </header>
    <div class="map">
      <ul class="needs">
        for need in group.needs {
          <li>
            <span
              class="need"
              class.lit={Side.all.any(side => @rows.on(side).any(row => is_lit(row, need)))}
              on.pointerenter={@pointed = need.id}
              on.pointerleave={@pointed = none}
            >
              {need.name}
            </span>
          </li>
        }
        if group.needs.is_empty() { <li class="muted">"These still count in full."</li> }
      </ul>
      for side in Side.all {
        <ul class="rows side-{side.name}" aria-label={vendor(side)}>
          for row in @rows.on(side) key row.id() {
            <li>
              <RowBox row={row} side={side} is_marked={group.needs.any(need => is_lit(row, need))}/>
            </li>
          }
        </ul>
        <Wires side={side} rows={@rows.on(side)} needs={group.needs}/>
      }
    </div>
  </article>
}

fn without_winner(costs: Pair<cost.Cost>) -> Str {
  if costs.a.unpriced + costs.b.unpriced > 0 { return "Needs an estimate" }
  is_level = costs.a.high() == costs.b.low() and costs.b.high() == costs.a.low()
  if is_level { "The same price" } else { "Too close to call" }
}

// A fee that rises isn't its price times its bills.
fn bills(line: Line) -> Text {
  count = line.payments(state.term)
  if line.rise == 0 { "{count} ×" } else { "{count.with_noun("bill", "bills")}:" }
}

view RowBox(row: Row, side: Side, is_marked: Bool) {
  fn open() {
    @pointed = none
    match row {
      :line(line) => edit_line(line)
      :gap(need) => show_gap(side, need)
    }
  }

  <button
    class="plain box"
    on.click={open()}
    class.gap={row is :gap(_)}
    class.lit={is_marked}
    on.pointerenter={@pointed = row.id()}
    on.pointerleave={@pointed = none}
  >
    match row {
      :line(line) => {
        <span class="name">{line.name}</span>
        <span class="amount">{money(line.cost_over(state.term))}</span>
        if line.billing != :once {
          <small>"{bills(line)} {quoted_price(line)}"</small>
        }
        for at, words in stated_covers(line) key at { <small>{words}</small> }
      }
      :gap(need) => {
        <span class="name">"Left out: {gap_name(side, need)}"</span>
        <span class="amount">{cost_range(cost.gap_cost(state.sheet, side, need, state.term))}</span>
        match need.estimates.on(side) {
          some(estimate) if estimate.billing == :once => <small>"Your estimate"</small>
          some(estimate) => <small>"Your estimate: {estimated_price(estimate)}"</small>
          none => <small>"It isn't free. Give it an estimate."</small>
        }
      }
    }
  </button>
}

// A column's rows are all one height, so each one's middle is known without measuring the page.
fn middle(at: Int, count: Int) -> Int { (2 * at + 1) * 5000 / count }

view Wires(side: Side, rows: [Row], needs: [Need]) {
  <div class="wires side-{side.name}" aria-hidden="true">
    <svg viewBox="0 0 100 10000" preserveAspectRatio="none">
      for from, row in rows key row.id() {
        for to, need in needs {
          if not row.reaches(need) { continue }
          (start, end) = (middle(from, rows.size), middle(to, needs.size))
          <path
            d="M 0 {start} C 55 {start} 45 {end} 100 {end}"
            class.gap={row is :gap(_)}
            class.lit={is_lit(row, need)}
          />
        }
      }
    </svg>
  </div>
}
