import test_tabs { BrowserTab, css, role }
import ../driver { headline, open_with, runs }
import ../rules/quote { Estimate }
import ../rules/samples { roof, roof_with_upkeep, warranty }

with test_tabs

fn points(tab: BrowserTab, side: Str) -> Text {
  tab.attribute(css("polygon.side-{side}"), "points") else ""
}

test "the bands are drawn from each term's totals" {
  tab = open_with(roof_with_upkeep(Estimate { low: 400_00, high: 2_000_00 }))
  tab.click("Over time")
  expect tab.texts(css(".grid-line")) == ["$8,000", "$10,000", "$12,000", "$14,000", "$16,000"]

  // Ash stays between $10,400 and $12,000, and Birch climbs from $9,100 to $15,000.
  expect points(tab, "a").starts_with("0,700 1,700") and points(tab, "a").contains("60,700 60,500")
  expect points(tab, "b").contains(" 9,750 10,750") and points(tab, "b").contains("60,125 60,125")
  expect tab.attribute(css(".strip .side-a"), "style") == "flex-grow: 30;"
}

test "a band with an unpriced gap runs off the top" {
  tab = open_with(roof())
  tab.click("Over time")
  expect points(tab, "a").contains("60,750 60,-50")
  expect tab.is_visible("Ash, with no upper end until its gaps are priced")
}

test "the terms that each vendor wins are listed, and can be tried" {
  tab = open_with(roof_with_upkeep(Estimate { low: 400_00, high: 2_000_00 }))
  tab.click("Over time")
  expect tab.texts(css(".run span")) == ["1 to 13 months", "14 to 30 months", "31 to 120 months"]
  expect tab.texts(css(".run strong")) == ["Birch", "No winner", "Ash"]
  tab.click(css(".run.side-b"))
  expect tab.texts(css(".now")) == ["13 months"] and headline(tab) == "Birch is cheaper"
}

test "a long contract gets a ten-year chart, with its own term marked" {
  var sheet = roof()
  sheet.term = 80
  tab = open_with(sheet)
  tab.click("Over time")
  expect tab.count(css(".years > span")) == 10
  expect tab.attribute(css(".now"), "style") == "left: 66.25%;"
}

test "a band runs off the top once cover ends, even if that's after the buyer's term" {
  var sheet = warranty(12)
  sheet.term = each(12, 36)
  tab = open_with(sheet)
  expect runs(tab) == ["1 to 19 months: Birch", "20 to 120 months: No winner"]

  // The axis runs from $15,000 to $35,000, so Ash's $20,000 is three quarters of the way down.
  expect points(tab, "a").contains(" 13,-50 12,-50 12,750 11,750")
  expect tab.texts(css(".stack .legend li"))
    == ["Ash, with no upper end from month 13 until its gaps are priced", "Birch"]
}
