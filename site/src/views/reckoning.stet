// The sum at the foot of the map, which is added up from the groups that are shown above it.
import ../rules/groups { Group }
import ../rules/quote { Side }
import ../state
import ./words { cost_range, money, vendor }
import ../rules/cost { Cost }

pub view Reckoning(shown: [Group]) {
  live everything = Group {
    needs: shown.flat_map(group => group.needs),
    lines: shown.flat_map(group => group.lines),
  }

  <section class="reckoning panel">
    <h3>"All groups together"</h3>
    for side in Side.all {
      total = @everything.cost(state.sheet, side, state.term)
      lines = @everything.lines.count(line => line.side == side)
      <dl class="side-{side.name}">
        <dt>"{lines.with_noun("line", "lines")} quoted"</dt>
        <dd>{money(total.quoted)}</dd>
        <dt>{state.sheet.gaps(side).size.with_noun("gap", "gaps")}</dt>
        <dd>{cost_range(Cost { ..total, quoted: 0 })}</dd>
        <dt class="sum">{vendor(side)}</dt>
        <dd class="sum">{cost_range(total)}</dd>
      </dl>
    }
  </section>
}
