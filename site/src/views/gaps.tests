import json
import test_tabs { BrowserTab, css, in_row, open_tab, role }
import ../driver { enter, headline, open_at, open_with, runs, totals }
import ../rules/samples { install, roof, roof_with_upkeep, warranty }

with test_tabs

fn estimate(tab: BrowserTab, low: Str, high: Str) {
  tab.type("Low", low)
  enter(tab, "High", high)
}

test "a gap on the map leads to its estimate, which settles the winner" {
  tab = open_with(roof())
  tab.click(css(".box.gap"))
  expect tab.is_focused("Low") and tab.is_visible("1 to price")
  expect tab.is_visible("Birch charges $3,600 for this alone, over 36 months.")
  estimate(tab, "80", "90")
  expect headline(tab) == "Ash is cheaper" and not tab.is_visible("1 to price")
  tab.type("Paid", "Monthly")
  expect tab.is_visible("Adds $2,880 – $3,240") and headline(tab) == "Birch is cheaper"
}

test "an estimate that's free, upside down or unfinished isn't counted" {
  (low, high, reason) = each(
    ("0", "0", "never free"),
    ("0", "50", "never free"),
    ("-5", "50", "never free"),
    ("60", "50", "can't be more"),
    ("", "50", "Enter both"),
    ("5k", "9k", "Enter numbers"),
  )
  tab = open_at(:gaps, roof())
  estimate(tab, low, high)
  expect tab.has_text(css(".gap-card [role=alert]"), reason)
  expect totals(tab)[0] == "More than $10,000"
}

test "the fields say when they aren't what's counted, and follow Undo" {
  tab = open_at(:gaps, roof())
  estimate(tab, "80", "90")
  enter(tab, "Low", "95")
  expect tab.has_text(css(".gap-card"), "The totals still use $80 – $90.")
  estimate(tab, "", "")
  expect totals(tab)[0] == "More than $10,000"
  tab.click("Undo")
  expect tab.value("Low") == "80" and totals(tab)[0] == "$10,080 – $10,090"
}

test "a firm price takes the place of the estimate" {
  tab = open_at(:gaps, roof())
  estimate(tab, "80", "90")
  tab.click("They've given a price")
  enter(tab, "Price", "500")
  expect totals(tab)[0] == "$10,500" and tab.is_visible("Ash leaves out nothing")
}

test "a gap can turn out to be in a line already" {
  tab = open_at(:gaps, roof())
  tab.click("It's already in a line…")
  tab.click("New roof")
  expect totals(tab)[0] == "$10,000"
}

test "a bundle is never offered as a guide to a price" {
  tab = open_tab("/")
  tab.click("Gaps")
  expect tab.texts(css(".hint"))[1..3] == [
    "Kestrel bundles this in “Managed service”, so it has no price of its own there.",
    "Kestrel charges $5,350 for this alone, over 36 months.",
  ]
}

test "a discount is no guide to a price, and no place to put a gap" {
  var sheet = roof()
  skip_hire = sheet.add_need("Skip hire")
  sheet.save_line(Line { side: :b, name: "Own skip", price: -200_00, need_ids: [skip_hire] })
  tab = open_with(sheet)
  tab.click("Gaps 3 to price")
  expect tab.texts(css(".hint"))[1..] == ["Birch leaves this out too.", "Ash leaves this out too."]
  expect tab.has_text(css(".side-b .gap-card"), "“Own skip” only takes money off.")
  tab.click(css(".side-b button", text: "It's already in a line…"))
  expect tab.texts(role(:menuitem)) == ["Tiling", "Guttering", "Care plan"]
}

test "a monthly estimate that's cleared and typed again is still monthly" {
  tab = open_at(:gaps, roof_with_upkeep(Estimate { low: 80_00, high: 90_00, billing: :monthly }))
  estimate(tab, "", "")
  estimate(tab, "100", "120")
  expect totals(tab)[0] == "$13,600 – $14,320" and headline(tab) == "Birch is cheaper"
}

type Keying = low(u8?) | high(u8?) | paid(Billing)
type Keyings = List<Keying> where it.size <= 6

test "an estimate is what the buyer last put in each of its fields" (keyings: Keyings) {
  set_time_limit(2m)
  var low: u8? = 1, high: u8? = 200, billing = Billing.yearly
  var expected: Estimate? = Estimate { low: 1_00, high: 200_00, billing }
  tab = open_at(:gaps, roof_with_upkeep(expected))
  for keying in keyings {
    match keying {
      :low(dollars) => low = dollars
      :high(dollars) => high = dollars
      :paid(choice) => billing = choice
    }

    match keying {
      :low(dollars) => enter(tab, "Low", dollars.map(sum => "{sum}") else "")
      :high(dollars) => enter(tab, "High", dollars.map(sum => "{sum}") else "")
      :paid(choice) => tab.type("Paid", choice.label)
    }

    if low is none and high is none { expected = none }
    if low is some(least) and high is some(most) and 0 < least <= most {
      expected = Estimate { low: Int(least) * 100, high: Int(most) * 100, billing }
    }

    expect tab.stored(:local, "sheet") == json.encode(roof_with_upkeep(expected))
    expect tab.value("Paid") == billing.name
  }
}

test "the browser asks before a reload loses an estimate that's being typed" {
  tab = open_at(:gaps, roof())
  tab.type("Low", "80")
  tab.type("High", "90")
  tab.reload()
  expect tab.browser_messages() == ["Leave site?"]
}

test "an estimate in another currency is refused, and the last one still counts" {
  tab = open_at(:gaps, roof())
  estimate(tab, "100", "200")
  enter(tab, "High", "€300")
  expect tab.texts(css(".gap-card strong")) == ["Adds $100 – $200"]
  expect tab.texts(css(".gap-card [role=alert]")) == [
    "This comparison is in USD. Convert the sum, or change the currency if both quotes are in the "
      + "other one. The totals still use $100 – $200.",
  ]
}

test "an estimate has to fit whichever currency is chosen" {
  (code, refused, taken) = each(("CAD", "US$300", "$300"), ("CHF", "$300", "300 CHF"))
  tab = open_at(:gaps, roof())
  estimate(tab, "100", "200")
  tab.type("Currency", code)
  enter(tab, "High", refused)
  expect totals(tab)[0].ends_with("10,200")
  expect tab.has_text(css(".gap-card [role=alert]"), "This comparison is in {code}.")
  enter(tab, "High", taken)
  expect totals(tab)[0].ends_with("10,300") and tab.count(css(".gap-card [role=alert]")) == 0
}

test "half an estimate in another currency is refused, until that's the comparison's" {
  tab = open_at(:gaps, roof())
  enter(tab, "Low", "€100")
  expect tab.has_text(css(".gap-card [role=alert]"), "This comparison is in USD.")
  tab.type("Currency", "EUR")
  expect tab.count(css(".gap-card [role=alert]")) == 0 and tab.value("Low") == ""
  estimate(tab, "€100", "€300")
  expect totals(tab)[0] == "€10,100 – €10,300"
}

test "a gap names its months, and its estimate is paid only for those" {
  tab = open_with(warranty(12))
  tab.click(css(".box.gap"))
  expect tab.texts(css(".gap-card h3")) == ["Support, months 13 to 36"]

  // The lump sum is connected to this gap, but isn't a discount.
  expect tab.texts(css(".gap-card p")) == ["Birch charges $9,000 for this alone, over 36 months."]
  tab.type("Paid", "Monthly")
  estimate(tab, "100", "200")
  expect tab.is_visible("Adds $2,400 – $4,800")
}

test "the hint says when the other vendor's cover ends early" {
  var sheet = warranty(12)
  sheet.save_line(Line { ..sheet.lines[2], stop: 24 })
  tab = open_with(sheet)
  tab.click("Gaps 2 to price")
  expect tab.texts(css(".hint")) == [
    "Birch charges $6,000 for this alone, over 36 months. Their cover ends after month 24.",
    "Ash bundles this in “Lump sum”, so it has no price of its own there. "
      + "Their cover ends after month 12.",
  ]
  enter(tab, "Contract term in months", "24")
  expect tab.texts(css(".hint")) == ["Birch charges $6,000 for this alone, over 24 months."]
}

test "a price for the months that are left wins or loses to the cent" {
  (price, total, verdict) =
    each(("166.66", "$23,999.84", "Ash is cheaper"), ("166.67", "$24,000.08", "Birch is cheaper"))
  tab = open_with(warranty(12, estimate: Estimate { low: 100_00, high: 200_00, billing: :monthly }))
  expect runs(tab)
    == ["1 to 25 months: Birch", "26 to 52 months: No winner", "53 to 120 months: Ash"]
  tab.click("Gaps")
  tab.click("They've given a price")
  expect tab.value("Free months") == "12"
  enter(tab, "Price", price)
  expect totals(tab)[0] == total and headline(tab) == verdict
}

test "a price closes the months that are left, however it turns out to be paid" {
  estimated = each(Billing.once, Billing.monthly)
  (paid, total, on_37) =
    each(("One time", "$20,100", "$20,101 – $20,102"), ("Yearly", "$20,300", "$20,300"))
  sheet = warranty(6, estimate: Estimate { low: 1_00, high: 2_00, billing: estimated })
  tab = open_at(:gaps, sheet)
  tab.click("They've given a price")
  tab.type("Paid", paid)
  enter(tab, "Price", "100")
  expect totals(tab)[0] == total and tab.is_visible("Ash leaves out nothing")
  enter(tab, "Contract term in months", "37")
  expect tab.texts(css(".gap-card h3")) == if paid == "Yearly" { [] } else { ["Support, month 37"] }
  expect totals(tab)[0] == on_37
}

test "a line that already has the months that are left covers them until the term ends" {
  tab = open_with(warranty(6))
  tab.click(css(".box.gap"))
  tab.click("It's already in a line…")
  tab.click("Lump sum")
  expect tab.has_text(css(".verdict"), "Ash saves you $4,000.")
  enter(tab, "Contract term in months", "48")
  expect tab.texts(css(".gap-card h3")) == ["Support, months 37 to 48"]
}

test "a line that takes on one need's months keeps its other needs and their cover" {
  var sheet = warranty(12)
  training = sheet.add_need("Training")
  var lump_sum = copy sheet.lines[0]
  lump_sum.connect(training, :until(6))
  sheet.save_line(lump_sum)
  sheet.save_line(Line { ..sheet.lines[1], need_ids: [install, training] })
  sheet.set_estimate(:a, training, Estimate { low: 50_00, high: 50_00, billing: :monthly })
  tab = open_with(sheet)
  tab.click("Gaps 1 to price")
  tab.click(in_row("Support, months 13 to 36", "It's already in a line…"))
  tab.click(role(:menuitem, "Lump sum"))
  expect tab.texts(css(".gap-card h3")) == ["Training, months 7 to 36"]
  expect totals(tab)[0] == "$21,500" and tab.has_text(css(".verdict"), "Ash saves you $2,500")
  tab.click("Quotes")
  expect tab.count(css(".side-a .chip")) == 3
  expect tab.texts(css(".cover"))
    == ["Covers Support until month 36", "Covers Training until month 6"]
}

test "a need that had no cover is only connected, so its line decides for how long" {
  var sheet = roof()
  sheet.save_line(Line { side: :a, name: "Visits", price: 10_00, billing: :monthly, stop: 24 })
  (name, left) = each(("New roof", List<Text>()), ("Visits", ["Upkeep, months 25 to 120"]))
  tab = open_with(sheet)
  tab.click(css(".box.gap"))
  tab.click("It's already in a line…")
  tab.click(name)
  enter(tab, "Contract term in months", "120")
  expect tab.texts(css(".gap-card h3")) == left
}
