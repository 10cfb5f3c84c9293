import test_tabs { css, open_tab }
import ../driver { enter, headline, open_with, totals }
import ../rules/quote { Estimate, Line }
import ../rules/samples { roof, roof_with_upkeep, warranty }

with test_tabs

test "the verdict leads to the questions, each with its tipping prices" {
  tab = open_tab("/")
  expect tab.has_text(css(".next-question"), "Off-site backup")
  tab.click(css(".next-question"))
  expect tab.texts(css(".consequence")) == [
    "Under $132.05 a month, Harbor wins. Over $326.48 a month, Kestrel wins.",
    "On a contract of 25 to 27 months, Kestrel wins.",
    "Over $12,153.50 in all, Kestrel wins.",
    "Over $14,653.50 in all, Kestrel wins.",
    "Over $11,366.50 in all, Harbor wins.",
  ]
}

test "an answer does what its question said, to the cent" {
  (price, verdict) = each(
    ("132.04", "Harbor is cheaper"),
    ("132.05", "No winner yet"),
    ("326.48", "No winner yet"),
    ("326.49", "Kestrel is cheaper"),
  )
  tab = open_tab("/")
  tab.click("Questions")
  tab.click(css(".question:first-child button", text: "Enter their price"))
  enter(tab, "Price", price)
  expect headline(tab) == verdict
}

test "a vendor is sent only their own questions, with no figures" {
  tab = open_tab("/")
  tab.click("Questions")
  tab.click("Copy questions for Kestrel")
  expect tab.copied() == "- What's your firm price to include “Staff training”?"
  tab.click("Copy questions for Harbor")
  expect tab.copied() == """
    - What's your firm price to include “Off-site backup”?
    - What's your firm price to include “Data migration”?
    - What's your firm price to include “Meeting room video”?
    """
}

test "the gauge shows the tipping price against the estimate" {
  tab = open_with(roof_with_upkeep(Estimate { low: 1_000_00, high: 4_000_00 }))
  tab.click("Questions")
  expect tab.attribute(css(".wins.side-a"), "style") == "width: 52%;"
  expect tab.attribute(css(".loses.side-b"), "style") == "left: 52%;"
  expect tab.attribute(css(".scale b"), "style") == "left: 20%; width: 60%;"
}

test "an extra that decides the winner is asked about" {
  var sheet = roof_with_upkeep(Estimate { low: 3_000_00, high: 3_100_00 })
  sheet.save_line(Line { side: :b, name: "Weathervane", price: 900_00 })
  tab = open_with(sheet)
  tab.click("Questions")
  expect tab.is_visible("It costs $900, and covers none of your needs. Without it, Birch wins.")
  tab.click("Copy questions for Birch")
  expect tab.copied() == "- Can you take “Weathervane” off the quote?"
}

test "there may be nothing worth asking" {
  var sheet = roof()
  sheet.term = 6
  tab = open_with(sheet)
  tab.click("Questions")
  expect tab.is_visible("No single answer would give you a different winner.")
}

test "no tipping price is promised while the other gaps could cost anything" {
  var sheet = roof()
  sheet.add_need("Skip hire")
  tab = open_with(sheet)
  tab.click("Questions")
  alone = "This answer can't settle it alone."
  expect tab.texts(css(".consequence")) == [alone, alone, alone]
}

const upkeep = Estimate { low: 100_00, high: 200_00, billing: :monthly }

test "a question names the months that are left, and its prices are for those alone" {
  tab = open_with(warranty(12, estimate: upkeep))
  expect totals(tab)[0] == "$22,400 – $24,800"
  tab.click("Questions")
  asked = "What's your firm price to include “Support” for months 13 to 36?"
  expect tab.texts(css(".ask h3"))[0] == asked
  expect tab.texts(css(".consequence"))[0]
    == "Under $166.67 a month, Ash wins. Over $166.66 a month, Birch wins."
  tab.click("Copy questions for Ash")
  expect tab.copied() == "- {asked}"
}
