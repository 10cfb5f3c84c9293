import ./picks { save_connected }
import ./quote { Estimate }
import ./samples { Entry, generated, installed, support, warranty }

fn save(edit sheet: Sheet, purpose: Purpose, typed: TypedLine) {
  (line, connections) = read_line(sheet, purpose, typed, ".")
  save_connected(edit sheet, line, connections)
}

fn mistake_in(sheet: Sheet, purpose: Purpose, typed: TypedLine) -> Mistake? {
  _ = read_line(sheet, purpose, typed, ".") catch mistake { return mistake }
  none
}

// A monthly fee for Support, as it's typed into a form for a new line.
fn help() -> TypedLine {
  TypedLine {
    name: " Help ",
    price: "$100",
    billing: :monthly,
    free_months: "3",
    rise: "2.5%",
    stop: " 24",
    picks: [],
    need: "support",
  }
}

test "a fee's fields are read, and a one-time line's terms aren't" {
  var sheet = installed([])
  save(edit sheet, :add(:a), help())
  save(edit sheet, :add(:a), TypedLine { ..help(), billing: :once, rise: "lots" })
  plain = Line { id: 6, side: :a, name: "Help", price: 100_00, need_ids: [support] }
  fee = Line { ..plain, id: 5, billing: :monthly, free_months: 3, rise: 2.5, stop: 24 }
  expect sheet.lines[2..] == [fee, plain]
}

test "each mistake is found before any in a later field" {
  sheet = installed([])
  var typed = help()
  typed.covers[:listed(support)] = TypedCover { length: :until, month: "121" }
  expect mistake_in(sheet, :add(:a), typed) == :bad_last_month("Support")
  typed.need = "Supp"
  expect mistake_in(sheet, :add(:a), typed) == :unknown_need("Supp")
  typed.stop = "3"
  expect mistake_in(sheet, :add(:a), typed) == :stop_too_soon
  typed.stop = "0"
  expect mistake_in(sheet, :add(:a), typed) == :bad_stop
  typed.rise = "26"
  expect mistake_in(sheet, :add(:a), typed) == :bad_rise
  typed.free_months = "120"
  expect mistake_in(sheet, :add(:a), typed) == :bad_free_months
  typed.price = ""
  expect mistake_in(sheet, :add(:a), typed) == :unclear_price
  typed.price = "€100"
  expect mistake_in(sheet, :add(:a), typed) == :another_currency
  typed.name = " "
  expect mistake_in(sheet, :add(:a), typed) == :no_name
  expect mistake_in(sheet, :change(Line { ..sheet.lines[0], price: 1 }), typed) == :outdated
}

test "a price for a gap starts blank, and closes the gap however it's paid" {
  var sheet = warranty(12, estimate: Estimate { low: 1_00, high: 2_00, billing: :yearly })
  purpose = Purpose.price_gap(:a, sheet.needs[1], Months { first: 13, last: 36 })
  typed = write_line(sheet, purpose)
  expect typed.name == "Support" and typed.price == "" and typed.billing == :yearly
  save(edit sheet, purpose, TypedLine { ..typed, price: "5", billing: Billing.all[each(0..4)] })
  expect sheet.gaps(:a).is_empty() and sheet.lines[3].months_before_start() == 12
}

test "any line that's written into the form reads back" (term: Term, entries: List<Entry>) {
  sheet = generated(term, entries)
  for line in sheet.lines {
    (read, connections) = read_line(sheet, :change(line), write_line(sheet, :change(line)), ".")

    // A one-time line's free months have never counted, and aren't kept.
    expect read == if line.billing == :once { Line { ..line, free_months: 0 } } else { line }
    expect connections.map(connection => (connection.pick.name, connection.cover))
      == sheet.needs_of(line).map(need => (need.name, line.stated_cover(need.id)))
  }
}
