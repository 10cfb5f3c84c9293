// Adds many lines at once from pasted text, and shows how each row was read before it's added.
import locale
import widgets/dialog
import ../rules/pasted { Row, read_rows }
import ../rules/preview { Choices, preview_of }
import ../rules/quote { Side }
import ../state
import ./unsaved { AskBeforeLeaving }
import ./words { as_quoted, quoted_price, vendor, with_period }

pub view PasteDialog(side: Side, on.close) {
  var text = ""
  var choices = Choices()
  live rows = read_rows(@text, side, locale.decimal_mark(), state.sheet.currency)
  live shown = preview_of(@rows, @choices)
  live chosen = @shown.to_add

  fn add() {
    lines = copy @chosen
    state.change(sheet => sheet.add_lines(lines))
    on.close()
  }

  <dialog.AlertDialog class="paste" aria-label="Paste lines" on.close={on.close()}>
    <h2>"Paste lines from {vendor(side)}'s quote"</h2>
    <form on.submit={add()}>
      <label>
        "One on each row, with its price last"
        <textarea
          autofocus
          placeholder="Installation  $2,400\nSupport  $85 a month"
          value={edit @text}
        ></textarea>
      </label>
      <ul hidden={@rows.is_empty()}>
        for at, row in @rows key at {
          <li>
            <PastedRow
              row={row}
              is_ticked={@shown.ticks[at]}
              on.tick={@choices.set(@rows, at, value)}
            />
          </li>
        }
      </ul>
      <p class="tally" role="status" hidden={@rows.is_empty()}>
        if not @chosen.is_empty() { <strong>"{as_quoted(@chosen)}. "</strong> }
        if @shown.left_out > 0 { "{@shown.left_out.with_noun("row", "rows")} won't be added." }
      </p>
      <footer>
        if not @shown.mismatches.is_empty() {
          <div class="mismatch alert warning" role="alert">
            for found in @shown.mismatches {
              <p>
                "The ticked rows come to {with_period(found.sum, found.billing)}, "
                "but the vendor's total is {with_period(found.last_total, found.billing)}."
              </p>
            }
          </div>
        }
        <button type="button" on.click={on.close()}>"Cancel"</button>
        <button class="primary" disabled={@chosen.is_empty()}>
          "Add {@chosen.size.with_noun("line", "lines")}"
        </button>
      </footer>
      if not @text.is_blank() { <AskBeforeLeaving/> }
    </form>
  </dialog.AlertDialog>
}

view PastedRow(row: Row, is_ticked: Bool, on.tick: Bool) {
  match row {
    :priced(line) | :doubtful(line, _) | :total(line, _) => {
      <label>
        <input type="checkbox" checked={is_ticked} on.change={on.tick(checked)}/>{line.name}
      </label>
      if row is :total(_, _) { <span class="badge warning">"Looks like a total"</span> }
      if row is :doubtful(_, doubt) | :total(_, some(doubt)) {
        <span class="badge warning">{doubt.reason}</span>
      }
      <span class="price">{quoted_price(line)}</span>
    }
    :another_currency(text) | :unread(text) => {
      <span class="muted">{text}</span>
      <span class="badge danger">
        if row is :unread(_) { "No clear price" } else { "Another currency" }
      </span>
    }
  }
}
