import ./samples { install, installed, support, warranty }

fn new_pick(name: Str) -> Pick { Pick { target: :new(name), name } }

fn names(picks: [Pick]) -> List<Text> { picks.map(pick => pick.name) }

test "a whole name is offered first, and any other text as a new need" {
  var sheet = installed([])
  sheet.add_need("Port")
  expect names(picks_matching(sheet, "")) == ["Install", "Support", "Port"]
  expect names(picks_matching(sheet, "PORT")) == ["Port", "Support"]
  expect picks_matching(sheet, "supp") == [pick_of(sheet.needs[1]), new_pick("supp")]
}

test "a typed name joins the picks once, and other text is refused" {
  sheet = installed([])
  picks: List<Pick> = [pick_of(sheet.needs[0]), new_pick("Roof")]
  expect with_typed(sheet, picks, each("", "install", "ROOF")) == picks
  expect with_typed(sheet, picks, "support") == picks + [pick_of(sheet.needs[1])]
  expect with_typed(sheet, picks, "Supp") is none
}

test "a typed name connects a saved line, and leaves a stated cover alone" {
  var sheet = warranty(12)
  (lump_sum, fitting) = (sheet.lines[0].id, sheet.lines[1].id)
  connect_typed(edit sheet, lump_sum, each("support", "Training"))
  expect sheet == warranty(12)
  connect_typed(edit sheet, fitting, "support")
  expect sheet.lines[1].need_ids == [install, support]
}

test "a line is saved with just its picks, and a new need is added once" {
  var sheet = warranty(12)
  save_connected(edit sheet, copy sheet.lines[0], [
    Connection { pick: new_pick("2"), cover: :until(6) },
    Connection { pick: new_pick("Roof"), cover: none },
    Connection { pick: new_pick("ROOF"), cover: :for_good },
  ])
  line = sheet.lines[0]
  picks = picks_of(sheet, line)
  expect sheet.needs.size == 4 and names(picks) == ["2", "Roof"]
  expect picks.map(pick => pick.cover_in(line)) == [some(:until(6)), some(:for_good)]
}

test "a pick is out of date once its need is renamed or removed" {
  var sheet = installed([])
  pick = pick_of(sheet.needs[1])
  expect pick.is_up_to_date(sheet)
  if each(false, true) { sheet.rename_need(support, "Help") } else { sheet.remove_need(support) }
  expect not pick.is_up_to_date(sheet) and new_pick("Support").is_up_to_date(sheet)
}
