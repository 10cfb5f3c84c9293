import test_tabs { css }
import ../driver { headline, open_with, totals }
import ../rules/quote { Estimate }
import ../rules/samples { roof, roof_with_upkeep }
import ../rules/sheet { Sheet }

with test_tabs

test "an empty sheet has no verdict" {
  expect headline(open_with(Sheet())) == "Nothing to compare yet"
}

test "an unpriced gap leaves a total with no upper end" {
  tab = open_with(roof())
  expect headline(tab) == "No winner yet"
  expect totals(tab) == ["More than $10,000", "$12,600"]
  expect tab.is_visible(
    "On paper Ash is $2,600 lower. But 1 gap has no estimate, and could cost anything."
  )
  expect tab.count(css(".side-a .endless")) == 1 and tab.count(css(".side-b .endless")) == 0
}

test "the quote that's higher on paper can win" {
  tab = open_with(roof_with_upkeep(Estimate { low: 5_000_00, high: 10_000_00 }))
  expect headline(tab) == "Birch is cheaper"
  expect tab.has_text(css(".verdict"), "Birch saves you $2,400 – $7,400, if your estimates hold.")
  for (part, width) in [
    (".side-a .quoted", 50), (".side-a .gaps-low", 75), (".side-a .spread", 100),
    (".side-b .spread", 63),
  ] {
    expect tab.attribute(css(part), "style") == "width: {width}%;"
  }
}

test "a winner over an unpriced gap saves an open-ended sum" {
  var sheet = roof()
  sheet.term = 6
  expect open_with(sheet).has_text(css(".verdict"), "Birch saves you more than $400.")
}

test "a tie, ranges that meet and ranges that overlap are each explained" {
  (low, high, reason) = each(
    (2_600_00, 2_600_00, "exactly the same"),
    (1_000_00, 2_600_00, "the ranges just meet"),
    (1_000_00, 3_000_00, "the ranges overlap"),
  )
  tab = open_with(roof_with_upkeep(Estimate { low, high }))
  expect headline(tab) == "No winner yet" and tab.has_text(css(".verdict"), reason)
}
