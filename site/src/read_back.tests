// No claim says what a view draws, so these read the four rules off the page itself.
import test_tabs { BrowserTab, css }
import ./driver { headline, open_with, totals }
import ./rules/billing { Term, max_cents }
import ./rules/cost
import ./rules/quote { Line, Side }
import ./rules/samples { Entry, generated, roof }
import ./rules/sheet { Sheet }

with test_tabs

// In cents, with no high for a range that has no upper end.
data Range { low: Int, high: Int? }

fn cents(shown: Str) -> Int {
  digits = shown.replace("$", "").replace(",", "").replace(".", "")
  (digits.to_int() else panic("a sum should be shown")) * if shown.has('.') { 1 } else { 100 }
}

// Adds up all the amounts that the selector finds.
fn sum_shown(tab: BrowserTab, selector: Str) -> Range {
  var low = 0, high = 0, is_endless = false
  for shown in tab.texts(css(selector)) {
    if shown == "Unknown" or shown.starts_with("More than ") { is_endless = true }
    if shown == "Unknown" { continue }
    (first, last) = shown.trim_prefix("More than ").cut_text(" – ")
    low += cents(first)
    high += cents(last else first)
  }

  Range { low, high: if is_endless { none } else { high } }
}

type Entries = List<Entry> where it.size <= 12

test "the page keeps the rules for any comparison" (term: Term, entries: Entries) {
  set_time_limit(4m)
  var sheet = generated(term, entries)
  for side in Side.all {
    if sheet.lines_of(side).is_empty() { sheet.save_line(Line { side, name: "Fee", price: 5 }) }
  }

  tab = open_with(sheet)
  for side in Side.all {
    own = ".side-{side.name}"
    total = cost.total(sheet, side, term)
    for place in [".range{own} strong", "{own} .amount", ".subtotal{own} strong", "{own} dd.sum"] {
      expect sum_shown(tab, place) == Range { low: total.low(), high: total.high() }
    }

    lines = tab.texts(css("{own} .box:not(.gap) .amount")).map(shown => cents(shown))
    expect lines.sorted() == sheet.lines_of(side).map(line => line.cost_over(term)).sorted()
    gaps = tab.texts(css("{own} .gap .amount"))
    expect gaps.size == sheet.gaps(side).size and not gaps.has("$0")
  }

  (a, b) = (sum_shown(tab, ".range.side-a strong"), sum_shown(tab, ".range.side-b strong"))
  expect (headline(tab) == "Vendor A is cheaper") == (a.high is some(high) and high < b.low)
  expect (headline(tab) == "Vendor B is cheaper") == (b.high is some(high) and high < a.low)
}

test "a total that's too large for JavaScript's numbers is still shown to the cent" {
  var sheet = roof()
  sheet.term = 119
  sheet.add_lines(List.filled(101, Line {
    side: :b,
    name: "Fee",
    price: max_cents,
    billing: :monthly,
  }))

  tab = open_with(sheet)
  expect totals(tab)[1] == "$120,190,000,020,779.81" and tab.texts(css("dd.sum")) == totals(tab)
  tab.click("Over time")
  expect tab.texts(css(".run strong")) == ["No winner"]
  tab.click("Questions")
  expect tab.has_text(css(".consequence"), "Under $120,190,000,010,779.81 in all, Ash wins.")
}

test "no step names a winner until both quotes are in" {
  var sheet = Sheet()
  sheet.save_line(Line { side: :a, name: "Roof", price: 900_00 })
  tab = open_with(sheet)
  expect tab.texts(css(".finding")) == ["Not tied to any need"]
  for (step, sentence) in [
    ("Gaps", "List your needs first, and any gaps will show here."),
    ("Over time", "Once both quotes are in, this shows who wins a shorter or a longer contract."),
    ("Questions", "Once both quotes are in, this shows what's worth asking."),
  ] {
    tab.click(step)
    expect tab.is_visible(sentence) and headline(tab) == "Nothing to compare yet"
  }
}
