import test_tabs { css, open_tab }
import ../driver { enter, headline, open_with, totals }
import ../rules/samples { roof, warranty }

with test_tabs

test "the example falls into five groups, with its loose lines last" {
  tab = open_tab("/")
  expect tab.texts(css(".subtotal.side-a strong"))
    == ["$48,000", "$21,300 – $23,800", "$14,400 – $25,920", "$4,000 – $7,000", "$1,500", "$0"]
  expect tab.texts(css(".subtotal.side-b strong"))
    == ["$30,200", "$18,168", "$39,850", "$5,350", "$1,000 – $2,500", "$1,285.50"]
  expect tab.texts(css(".finding")) == [
    "Kestrel saves $17,800",
    "Kestrel saves $3,132 – $5,632",
    "Harbor saves $13,930 – $25,450",
    "Too close to call",
    "Too close to call",
    "Not tied to any need",
  ]
  expect tab.count(css(".side-b .box:not(.gap)")) == 31
  expect tab.is_visible("2 × $5,400 a year from month 13")
  expect tab.is_visible("Your estimate: $100 – $420 a month")
}

test "a lump sum is shown whole, and an unpriced gap is never shown as $0" {
  tab = open_with(roof())
  expect tab.texts(css(".need")) == ["Tiles", "Gutters", "Upkeep"]
  expect tab.texts(css(".side-a .name")) == ["New roof", "Left out: Upkeep"]
  expect tab.texts(css(".side-a .amount")) == ["$10,000", "Unknown"]
  expect tab.texts(css(".side-b .amount")) == ["$7,000", "$2,000", "$3,600"]
  expect tab.texts(css(".finding")) == ["Birch saves $1,000", "Needs an estimate"]
}

test "wires run from the middle of a line to each need that it covers" {
  tab = open_with(roof())
  wires = ".group:first-of-type .wires"
  expect tab.count(css("{wires} path")) == 4
  expect tab.attribute(css("{wires}.side-a path:first-child"), "d")
    == "M 0 5000 C 55 5000 45 2500 100 2500"
  expect tab.attribute(css("{wires}.side-b path:last-child"), "d")
    == "M 0 7500 C 55 7500 45 7500 100 7500"
}

test "pointing at a need or a line lights what it's connected to" {
  tab = open_with(roof())
  tab.hover(css(".need", text: "Gutters"))
  expect tab.texts(css(".lit .name")) == ["New roof", "Guttering"]
  tab.hover(css(".name", text: "New roof"))
  expect tab.texts(css(".need.lit")) == ["Tiles", "Gutters"]
}

test "a line on the map can be changed there, and the groups follow" {
  tab = open_with(roof())
  tab.click(css(".name", text: "New roof"))
  tab.press_in("Pick a need", "backspace")
  tab.click("Save line")
  expect tab.texts(css(".finding"))
    == ["Birch saves $3,000", "Needs an estimate", "Needs an estimate"]
}

test "the foot of the map adds the groups up to the totals in the verdict" {
  tab = open_tab("/")
  expect tab.texts(css(".reckoning dt"))
    == ["4 lines quoted", "3 gaps", "Harbor", "31 lines quoted", "1 gap", "Kestrel"]
  expect tab.texts(css(".reckoning .side-a dd"))
    == ["$75,100", "$14,100 – $31,120", "$89,200 – $106,220"]
  expect tab.texts(css("dd.sum")) == totals(tab)
}

test "a lump sum whose cover runs out stays whole, beside the months that are left" {
  tab = open_with(warranty(12))
  expect totals(tab) == ["More than $20,000", "$24,000"] and headline(tab) == "No winner yet"
  expect tab.count(css(".group")) == 1
  expect tab.texts(css(".side-a .name")) == ["Lump sum", "Left out: Support, months 13 to 36"]
  expect tab.texts(css(".side-a .amount")) == ["$20,000", "Unknown"]
  expect tab.texts(css(".reckoning .side-a dt")) == ["1 line quoted", "1 gap", "Ash"]
  enter(tab, "Contract term in months", "12")
  expect tab.texts(css(".side-a .name")) == ["Lump sum"]
  expect tab.has_text(css(".verdict"), "Birch saves you $2,000.")
}
