// Both quotes as their vendors wrote them, where each line is connected to the needs it covers.
import fields { Fields }
import icons { Icon }
import extra/data_table { column }
import ../rules/quote { Line, Side }
import ../state
import ./covers_cell { CoversCell }
import ./line_dialog { add_line, edit_line }
import ./paste_dialog { PasteDialog }
import ./refusals { show_refusal }
import ./unsaved { InPlaceField }
import ./words { as_quoted, money, months, quoted_price, stated_covers, vendor }

pub view Quotes() {
  <p class="lead">
    "Enter each line as it's quoted, and pick every need that it covers. Leave a lump sum whole."
  </p>
  for side in Side.all { <Quote side={side}/> }
}

// What the table can sort a line by.
data LineRow { id: Int, name: Text, total: Int }
pub LineRow is Fields

view Quote(side: Side) {
  var is_pasting = false
  live lines = state.sheet.lines_of(side)
  live rows =
    @lines.map(line => LineRow { id: line.id, name: line.name, total: line.cost_over(state.term) })
  live columns = [
    column("name", "Line", cell_class: "wrap"),
    column("needs", "Covers", width: 440, cell_class: "wrap", has_data: false),
    column("price", "As quoted", width: 170, numeric: true, cell_class: "wrap", has_data: false),
    column("total", "Over {months(state.term)}", width: 160),
    data_table.actions_column("Actions", width: 96),
  ]
  live table = data_table.table(@rows, row => "{row.id}", @columns, is_paged: false)

  <section class="quote panel stack side-{side.name}">
    <header>
      <h2>
        <InPlaceField
          class="seamless"
          aria-label="Name of vendor {side.name.upper_ascii()}"
          placeholder="Name this vendor"
          saved={state.sheet.vendors.on(side)}
          on.save={state.change(sheet => sheet.vendors.on(side) = value.trim())}
        />
      </h2>
      <button aria-label="Paste lines for {vendor(side)}" on.click={@is_pasting = true}>
        <Icon name={icons.clipboard_paste}/>"Paste lines"
      </button>
      <button aria-label="Add a line for {vendor(side)}" on.click={add_line(side)}>
        <Icon name={icons.plus}/>"Add a line"
      </button>
    </header>
    if @lines.is_empty() {
      <p class="empty">"{vendor(side)}'s quote has no lines yet."</p>
    } else {
      <data_table.Table table={@table} label="{vendor(side)}'s lines">
        view cell(row, field) {
          if @lines.first_where(line => line.id == row.id) is some(line) {
            <LineCell line={line} field={field}/>
          }
        }
      </data_table.Table>
      <p class="check">
        <span class="muted">"Check this against the quote itself: "</span>
        <strong>{as_quoted(@lines)}</strong>
      </p>
    }
  </section>
  if @is_pasting {
    <PasteDialog side={side} on.close={@is_pasting = false}/>
  }
}

view LineCell(line: Line, field: Str) {
  fn remove() {
    state.change(sheet => sheet.remove_line(line.id)) catch hole { return show_refusal(hole) }
    state.offer_undo("Removed “{line.name}”.")
  }

  match field {
    "name" => "{line.name}"
    "needs" => {
      <CoversCell line={line}/>
      for at, words in stated_covers(line) key at { <small class="cover muted">{words}</small> }
    }
    "price" => "{quoted_price(line)}"
    "total" => <strong>{money(line.cost_over(state.term))}</strong>
    else => <div class="actions">
      <button class="ghost icon" aria-label="Change {line.name}" on.click={edit_line(line)}>
        <Icon name={icons.pencil}/>
      </button>
      <button class="ghost icon" aria-label="Remove {line.name}" on.click={remove()}>
        <Icon name={icons.trash_2}/>
      </button>
    </div>
  }
}
