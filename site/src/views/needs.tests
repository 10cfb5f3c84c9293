import test_tabs { BrowserTab, css }
import ../driver { enter, headline, open_at, totals }
import ../rules/samples { roof, warranty }

with test_tabs

fn mapped_needs(tab: BrowserTab) -> List<Text> {
  tab.click("Side by side")
  tab.texts(css(".need"))
}

test "a new need is a gap in both quotes" {
  tab = open_at(:needs, roof())
  enter(tab, "New need", " Scaffolding ")
  expect tab.value("New need") == ""
  expect totals(tab) == ["More than $10,000", "More than $12,600"]
  expect tab.texts(css(".coverage"))[4..]
    == ["Ash leaves it out", "Birch covers it", "Ash leaves it out", "Birch leaves it out"]
}

test "a name that's blank or taken is turned down" {
  tab = open_at(:needs, roof())
  enter(tab, "New need", "tiles")
  expect tab.is_visible("“tiles” is already on the list.")
  enter(tab, "Name of Gutters", "Upkeep")
  enter(tab, "Name of Gutters", " ")
  enter(tab, "Name of Tiles", "TILES")
  expect mapped_needs(tab) == ["TILES", "Gutters", "Upkeep"]
}

test "removing a need keeps its lines' prices, and it can be put back" {
  tab = open_at(:needs, roof())
  tab.click("Remove Upkeep")
  expect totals(tab) == ["$10,000", "$12,600"] and headline(tab) == "Ash is cheaper"
  tab.click("Put it back")
  expect headline(tab) == "No winner yet"
}

test "the offer to put a need back goes at the next change" {
  tab = open_at(:needs, roof())
  tab.click("Remove Upkeep")
  expect tab.is_visible("Put it back")
  enter(tab, "New need", "Skip hire")
  expect not tab.is_visible("Put it back")
}

test "the groups follow the order of the needs" {
  tab = open_at(:needs, roof())
  tab.focus(css("[aria-label='Your needs'] li:last-child > button"))
  for key in ["space", "up", "up", "space"] { tab.press(key) }
  expect mapped_needs(tab) == ["Upkeep", "Tiles", "Gutters"]
}

test "a need whose cover runs out within the term says when" {
  (last_month, words) = each((35, "Ash covers it until month 35"), (36, "Ash covers it"))
  tab = open_at(:needs, warranty(last_month))
  expect tab.texts(css(".coverage.side-a")) == ["Ash covers it", words]
}
