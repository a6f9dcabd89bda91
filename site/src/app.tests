// The figures that the page tests expect were worked out by a separate program, which relaxes the
// pressure round each circuit and cuts each radiator into slices.
import test_tabs { css, open_tab }
import ./steps { settle, text, throttle }

with test_tabs

test "the page opens on a cottage with one cold bedroom" {
  tab = open_tab("/")
  expect tab.texts(css(".room h3")) == ["Living room", "Kitchen", "Bathroom", "Bedroom"]
  expect tab.texts(css(".room .air")) == ["22.8°", "22.1°", "24.6°", "16.8°"]
  expect tab.texts(css(".room .target"))
    == ["Needs 21° ✓", "Needs 20° ✓", "Needs 22° ✓", "Cold, needs 19°"]
}

test "the example in README.md runs as shown" {
  tab = open_tab("/")
  for (room, notches) in [("Bathroom", 6), ("Living room", 3)] {
    throttle(tab, room, notches)
    settle(tab)
  }

  tab.click("Cooler water")
  settle(tab)
  expect text(tab, ".water, .elapsed") == "41° | 7 h 20 min"
  expect text(tab, ".notch") == "Valve 5 | Valve 8 | Valve 2 | Valve 8"
  expect text(tab, ".room .air") == "21.5° | 22.1° | 22.5° | 19.0°"

  tab.click("Hand over")
  expect text(tab, ".outcome h2") == "Balanced" and text(tab, ".timing").starts_with("★ You")
  expect text(tab, ".own dt, .own dd") == "Your valves | 41° | 22.2 kWh a day"
  expect text(tab, ".entry:first-child > *") == "All valves wide open | 50° | 33.2 kWh a day"
}

test "random clicks break nothing" {
  set_time_limit(2m)
  open_tab("/").run_random_steps(150)
}
