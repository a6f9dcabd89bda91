// The figures that the page tests expect were worked out by a separate program, which relaxes the
// pressure round each circuit and cuts each radiator into slices.
import test_tabs { css, open_tab }

with test_tabs

test "the page opens on a cottage with one cold bedroom" {
  tab = open_tab("/")
  expect tab.texts(css(".room h3")) == ["Living room", "Kitchen", "Bathroom", "Bedroom"]
  expect tab.texts(css(".room .air")) == ["22.8°", "22.1°", "24.6°", "16.8°"]
  expect tab.texts(css(".room .target"))
    == ["Needs 21° ✓", "Needs 20° ✓", "Needs 22° ✓", "Cold, needs 19°"]
}
