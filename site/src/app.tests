import test_tabs { css, open_tab }
import ./driver { headline, totals }

with test_tabs

test "a first visit shows the example, where the lower quote isn't the winner" {
  tab = open_tab("/")
  expect headline(tab) == "No winner yet"
  expect tab.texts(css(".range .muted")) == ["quotes $75,100", "quotes $94,853.50"]
  expect totals(tab) == ["$89,200 – $106,220", "$95,853.50 – $97,353.50"]
}
