import json
import ./answers { line_for }
import ./billing { Billing }
import ./samples { covering, warranty }
import ./sheet { Sheet }

// Enters a price for whatever months of Support Ash still leaves out over this term.
fn answer(edit sheet: Sheet, name: Str, term: Term, billing: Billing) {
  need = copy sheet.needs[1]
  months = sheet.gap_months(:a, need, term) else return
  sheet.save_line(Line { ..line_for(:a, need, months, billing), name, price: 100_00 })
}

fn named(sheet: Sheet, name: Str) -> Line {
  sheet.lines.first_where(line => line.name == name) else panic("the line should be there")
}

// The months and the line that a refusal names.
fn refusal(change: fn() fails Hole) -> (Int, Int, Text)? {
  change() catch hole { return (hole.months.first, hole.months.last, hole.line.name) }
  none
}

test "two later prices don't cover each other's earlier months" {
  var sheet = warranty(12)
  answer(edit sheet, "Year 2", 24, :once)
  answer(edit sheet, "Year 3", 36, each(Billing.once, Billing.monthly))
  before = copy sheet
  expect refusal(() => sheet.remove_line(named(before, "Lump sum").id)) == (1, 12, "Year 2")
  expect refusal(() => sheet.remove_line(named(before, "Year 2").id)) == (13, 24, "Year 3")
  expect sheet == before
  for name in ["Year 3", "Year 2", "Lump sum"] { sheet.remove_line(named(before, name).id) }
  expect sheet.lines_of(:a).is_empty()
}

test "a setup charge, a discount or the other vendor's line is no cover before a later price" {
  var sheet = warranty(12)
  answer(edit sheet, "Renewal", 36, :monthly)
  lump_sum = named(sheet, "Lump sum")
  changed =
    each(covering(lump_sum, none), Line { ..lump_sum, price: -1 }, Line { ..lump_sum, side: :b })
  expect refusal(() => sheet.save_line(changed)) == (1, 12, "Renewal")
}

test "a saved sheet keeps its later prices, and can't be read if one has a hole before it" {
  var sheet = warranty(12)
  answer(edit sheet, "Renewal", 36, each(Billing.once, Billing.yearly))
  saved = json.encode(sheet)
  expect json.try_decode<Sheet>(saved) == sheet
  expect json.try_decode<Sheet>(saved.replace(`"until":12`, `"until":11`)) is none
}

type Month = Int where 1 <= it <= 8

type Edit =
  | answer(term: Month, billing: Billing)
  | cover_until(at: u8, last: Month)
  | free_months(at: u8, count: Month)
  | disconnect(at: u8)
  | remove(at: u8)

test "however a quote is edited, each covered month has a line that was entered for it" (
  edits: List<Edit>,
) {
  var sheet = warranty(3)

  // The first month that each later price is for, kept apart from the sheet.
  var starts = Map<Int, Int>()
  for step in edits {
    own = sheet.lines_of(:a)
    if own.is_empty() { return }
    {
      match step {
        :answer(term, billing) => {
          first = sheet.covered_until(:a, sheet.needs[1]) + 1
          answer(edit sheet, "Renewal", term, billing)
          if 1 < first <= term { starts[sheet.lines[sheet.lines.size - 1].id] = first }
        }
        :cover_until(at, last) => sheet.save_line(covering(own[Int(at) % own.size], :until(last)))
        :free_months(at, count) => {
          line = own[Int(at) % own.size]
          if line.billing == :once { continue }
          sheet.save_line(Line { ..line, free_months: count - 1 })
          if starts.has(line.id) { starts[line.id] = count }
        }
        :disconnect(at) => {
          sheet.save_line(Line { ..own[Int(at) % own.size], need_ids: [], stated: [] })
        }
        :remove(at) => sheet.remove_line(own[Int(at) % own.size].id)
      }
    } catch _ {
      expect sheet.lines_of(:a) == own
    }

    need = sheet.needs[1]
    for month in 1..=min(9, sheet.covered_until(:a, need)) {
      expect sheet.lines_for(:a, need).any(line => {
        (starts.get(line.id) else 1) <= month <= (line.cover_end(need) else month)
      })
    }
  }
}
