// The button on a gap that fills in the other vendor's price.
import json
import test_tabs { BrowserTab, css, in_row, open_tab }
import ../driver { enter, estimate_fields, headline, open_at, runs, totals }
import ../rules/billing { Billing, max_cents }
import ../rules/quote { Estimate, Line }
import ../rules/samples { care, install, installed, support }

with test_tabs

const use_birch = "Use Birch's price"

test "the example's gaps take the other vendor's prices, but never a bundle's" {
  tab = open_tab("/")
  tab.click("Gaps")
  expect tab.texts(css(".their-price")) == ["Use Kestrel's price", "Use Harbor's price"]
  tab.click(in_row("Data migration", "Use Kestrel's price"))
  expect ["Low", "High", "Paid"].map(name => tab.value(in_row("Data migration", name)))
    == ["5350", "5350", "once"]
  expect totals(tab) == ["$90,550 – $104,570", "$95,853.50 – $97,353.50"]
  tab.click(in_row("Staff training", "Use Harbor's price"))
  expect totals(tab) == ["$90,550 – $104,570", "$96,353.50"] and headline(tab) == "No winner yet"
  tab.click("Undo")
  tab.click("Undo")
  expect totals(tab) == ["$89,200 – $106,220", "$95,853.50 – $97,353.50"]
  expect tab.value(in_row("Data migration", "Low")) == "4000" and tab.is_disabled("Undo")
}

test "their price includes their discount" {
  tab = open_at(:gaps, installed([care(250_00, :monthly), care(-25_00, :monthly)]))
  tab.click(use_birch)
  expect estimate_fields(tab) == ["225", "225", "monthly"] and totals(tab) == ["$28,100", "$23,100"]
  expect runs(tab) == ["1 to 120 months: Birch"]
}

test "their price is paid only for the months that are left" {
  tab = open_at(:gaps, installed([care(250_00, :monthly)], ash_until: 12))
  tab.click(use_birch)
  expect estimate_fields(tab) == ["250", "250", "monthly"] and tab.is_visible("Adds $6,000")
  expect tab.is_visible("Support, months 13 to 36")
  expect tab.has_text(css(".verdict"), "Birch saves you $2,000, if your estimates hold.")
}

test "a setup charge is spread over the gap only if that includes month 1" {
  tab = open_at(:gaps, installed([care(600_00, :once), care(400_00, :monthly)]))
  tab.click(use_birch)
  expect estimate_fields(tab) == ["416.66", "416.67", "monthly"]
  expect tab.is_visible("Adds $14,999.76 – $15,000.12")

  var sheet = installed([care(600_00, :once), care(400_00, :monthly)], ash_until: 12)
  sheet.set_estimate(:a, support, Estimate { low: 416_66, high: 416_67, billing: :monthly })
  tab.store(:local, "sheet", json.encode(sheet))
  expect estimate_fields(tab) == ["416.66", "416.67", "monthly"]
  tab.click(use_birch)
  expect estimate_fields(tab) == ["400", "400", "monthly"]
  expect tab.has_text(css(".verdict"), "Ash saves you $400, if your estimates hold.")
}

test "a fee that rises is averaged over the gap, and then doesn't follow the term" {
  tab = open_at(:gaps, installed([Line { ..care(1_050_00, :monthly), rise: 5 }], ash_until: 12))
  tab.click(use_birch)
  expect estimate_fields(tab) == ["1130.06", "1130.07", "monthly"]
  expect totals(tab)[0] == "$47,121.44 – $47,121.68"
  enter(tab, "Contract term in months", "24")
  expect estimate_fields(tab) == ["1130.06", "1130.07", "monthly"]
  tab.click(use_birch)
  expect estimate_fields(tab) == ["1102.50", "1102.50", "monthly"]
}

test "their price replaces a refused one, and doesn't follow their quote" {
  tab = open_at(:gaps, installed([care(1_200_00, :yearly)]))
  tab.click(use_birch)
  expect estimate_fields(tab) == ["1200", "1200", "yearly"] and totals(tab)[0] == "$23,600"
  enter(tab, "Low", "9,000")
  expect tab.has_text(css(".gap-card [role=alert]"), "The low can't be more than the high.")
  tab.click(use_birch)
  expect estimate_fields(tab) == ["1200", "1200", "yearly"]
    and tab.count(css(".gap-card [role=alert]")) == 0
  tab.click("Quotes")
  tab.click("Change Care plan")
  enter(tab, "Price", "1,500")
  tab.reload()
  expect totals(tab) == ["$23,600", "$19,500"]
  tab.click("Gaps")
  tab.click(use_birch)
  expect totals(tab)[0] == "$24,500"
}

test "their price replaces whatever is being typed, and leaves nothing unsaved" {
  saved: Estimate? = each(none, some(Estimate { low: 1_200_00, high: 1_200_00, billing: :yearly }))
  (field, text) = each(("Low", "900"), ("Low", "€5"), ("High", ""), ("Paid", "Quarterly"))
  var sheet = installed([care(1_200_00, :yearly)])
  sheet.set_estimate(:a, support, saved)
  tab = open_at(:gaps, sheet)
  tab.type(field, text)
  tab.click(use_birch)
  expect estimate_fields(tab) == ["1200", "1200", "yearly"]
    and tab.count(css(".gap-card [role=alert]")) == 0
  tab.reload()
  expect tab.browser_messages().is_empty() and totals(tab)[0] == "$23,600"
}

test "the button saves just what typing would, and one Undo takes it back" {
  var sheet = installed([care(600_00, :once), care(400_00, :monthly)])
  sheet.set_estimate(:a, support, each(none, some(Estimate { low: 5_00, high: 9_00 })))
  sheet.set_estimate(:b, support, Estimate { low: 1_00, high: 2_00 })
  tab = open_at(:gaps, sheet)
  tab.click(use_birch)
  tab.click(use_birch)
  pressed = tab.stored(:local, "sheet")
  tab.click("Undo")
  expect tab.stored(:local, "sheet") == json.encode(sheet) and tab.is_disabled("Undo")
  tab.type("Paid", "Monthly")
  tab.type("High", "416.67")
  enter(tab, "Low", "416.66")
  sheet.set_estimate(:a, support, Estimate { low: 416_66, high: 416_67, billing: :monthly })
  expect pressed == json.encode(sheet) and pressed == tab.stored(:local, "sheet")
}

test "their price can be edited afterward" {
  tab = open_at(:gaps, installed([care(1_200_00, :yearly)]))
  tab.click(use_birch)
  enter(tab, "High", "1500")
  expect totals(tab)[0] == "$23,600 – $24,500"
}

test "two tabs keep each other's changes when one uses their price" {
  first = open_at(:gaps, installed([care(1_200_00, :yearly)]))
  second = open_tab("/")
  second.click("Quotes")
  second.click("Change Care plan")
  enter(second, "Price", "1500")
  first.click(use_birch)
  expect totals(first) == ["$24,500", "$19,500"] and totals(second) == totals(first)
}

test "a need that neither vendor has a line for has no button" {
  var sheet = installed([care(250_00, :monthly)])
  sheet.add_need("Permit")
  tab = open_at(:gaps, sheet)
  expect tab.texts(css(".gap-card h3")) == ["Support", "Permit", "Permit"]
  expect tab.texts(css(".gap-card:has(.their-price) h3")) == ["Support"]
}

test "there's no button for a bundle, for cover that ends early, or for a sum out of range" {
  fee = care(250_00, :monthly)
  lines: List<Line> = match each(0..4) {
    0 => [Line { ..fee, need_ids: [install, support] }]
    1 => [Line { ..fee, stop: 24 }]
    2 => [fee, care(-250_00, :monthly)]
    else => [fee, care(max_cents, :monthly)]
  }

  tab = open_at(:gaps, installed(lines))
  expect tab.count(css(".side-a .gap-card")) == 1 and tab.count(css(".their-price")) == 0
}

test "on a phone, a refusal doesn't move the button, and a long name fits it" {
  var sheet = installed([care(1_200_00, :yearly)])
  sheet.vendors.b = "Birch, Larch and Sycamore Facilities Management Limited"
  tab = open_at(:gaps, sheet)
  tab.resize(360, 700)
  button = css(".their-price")
  tab.click(button)
  tab.type("Low", "€9000")
  before = tab.bounding_box(button)
  tab.press("enter")
  expect tab.count(css(".gap-card [role=alert]")) == 1 and tab.bounding_box(button) == before
  expect not tab.overflows_horizontally(css("html, .gap-card, .their-price"))
}

test "a term that's still being typed is saved before their price is worked out" {
  tab = open_at(:gaps, installed([care(600_00, :once), care(400_00, :monthly)]))
  tab.type("Contract term in months", "12")
  if each(false, true) { tab.tap(use_birch) } else { tab.click(use_birch) }
  expect estimate_fields(tab) == ["450", "450", "monthly"] and totals(tab) == ["$25,400", "$20,400"]
}
