import test_tabs { css, open_tab }
import ./steps { cells, fit, row, visit_house }

with test_tabs

test "the survey shows that the loft's radiator can't cover its loss" {
  tab = open_tab("/")
  visit_house(tab, :bakery)
  tab.click("Survey")
  expect row(tab, ".survey", "Loft") == "Loft | 780 W | 727 W | 2 m of standard pipe"
  tab.click("Close")
  expect tab.count(css(".survey")) == 0
}

test "the survey shows which radiator is new, and what it gives" {
  tab = open_tab("/")
  visit_house(tab, :bakery)
  fit(tab, "Loft", "3500 W")
  tab.click("Survey")
  expect cells(tab, ".survey", 1).ends_with("| Nursery | Study | Loft (new 3500 W radiator)")

  // By hand, 3500 W × (26 / 50)^1.3 is 1496 W.
  expect cells(tab, ".survey", 3).ends_with("| 1496 W")
}
