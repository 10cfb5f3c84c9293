// The needs that the buyer picks for a line, and how they're saved with it.
import text_search
import ./quote { Cover, Line, Need }
import ./sheet { Sheet, first_named }

// A new need isn't added to the list until its line is saved.
pub type Target = listed(id: Int) | new(name: Text)

// `name` is what the need was called when it was picked.
pub data Pick { key target: Target, name: Text }

// A pick, and what's said about how long the line covers it.
pub data Connection { pick: Pick, cover: Cover? }

fn pick_of(need: Need) -> Pick { Pick { target: :listed(need.id), name: need.name } }

pub fn picks_of(sheet: Sheet, line: Line) -> List<Pick> { sheet.needs_of(line).map(pick_of) }

// What a line already says about how long it covers this need.
pub fn Pick.cover_in(self, line: Line) -> Cover? {
  if @target is :listed(id) { line.stated_cover(id) } else { none }
}

// Another tab can rename or remove a need after it's picked, or open a comparison that gives its id
// to something else.
pub fn Pick.is_up_to_date(self, sheet: Sheet) -> Bool {
  :listed(id) = @target else return true
  sheet.needs.any(need => need.id == id and need.name == @name)
}

// What's offered for some typed text. Enter picks the first, so a whole name comes before the rest.
pub fn picks_matching(sheet: Sheet, typed: Str) -> List<Pick> {
  named = sheet.need_named(typed)
  var found = sheet.needs.filter(need => text_search.contains(need.name, typed))
  found.sort_by(need => need.id != named?.id)
  var picks = found.map(pick_of)
  if not typed.is_empty() and named is none {
    picks.push(Pick { target: :new(typed), name: typed })
  }

  picks
}

// A form's picks, with any need whose whole name has been typed. It's none if other text has been.
pub fn with_typed(sheet: Sheet, picks: [Pick], typed: Str) -> List<Pick>? {
  is_picked = first_named(picks, typed, pick => pick.name) is not none
  if typed.is_empty() or is_picked { return copy picks }
  picks + [pick_of(try sheet.need_named(typed))]
}

// Connects a saved line to the need whose whole name has been typed. Other text changes nothing.
pub fn connect_typed(edit sheet: Sheet, line_id: Int, typed: Str) {
  var line = copy (sheet.lines.first_where(saved => saved.id == line_id) else return)
  need = sheet.need_named(typed) else return
  if line.is_connected_to(need) { return }
  line.connect(need.id, none)
  sheet.save_line(line)
}

// Saves a line with just these needs, and adds any that are new. If the line is refused, they've
// been added all the same, so make this change to a copy, as `state.change` does.
pub fn save_connected(edit sheet: Sheet, line: Line, connections: [Connection]) {
  var connected = Line { ..line, need_ids: [], stated: [] }
  for connection in connections {
    id = match connection.pick.target {
      :listed(listed) => listed
      // Another tab, or an earlier pick, may have added it by now.
      :new(name) => sheet.need_named(name)?.id else sheet.add_need(name)
    }

    connected.connect(id, connection.cover)
  }

  sheet.save_line(connected)
}
