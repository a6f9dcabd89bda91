import test_tabs { css, open_tab, wait }
import ../steps { cells, fit, settle, text, throttle, visit_house, wait_three_steps }

with test_tabs

test "the menu has the room's loss, and what each size gives at the goal whatever the dial says" {
  tab = open_tab("/")
  visit_house(tab, :bakery)
  expect tab.count(css(".refit")) == 8
  tab.click("Change radiator in the Loft")
  expect text(tab, ".loss")
    == "The loft loses 780 W. Beside each size is the most that it can give with water at 40°. "
      + "It gives less in use, since its water cools on the way through."
  (sizes, gives) = (tab.texts(css(".size")), tab.texts(css(".gives")))
  expect sizes == ["1700 W, the original"] + List.filled_by(13, step => "{2000 + 500 * step} W")
  expect [gives[0], gives[2], gives[3]] == ["gives 550 W", "gives 809 W", "gives 971 W"]
  expect text(tab, ".sizes [aria-checked=true] .size") == "1700 W, the original"
}

test "two fittings with no wait are one adjustment, which warms the loft only as time passes" {
  set_time_limit(2m)
  tab = open_tab("/")
  visit_house(tab, :bakery)
  fit(tab, "Loft", "3000 W")
  fit(tab, "Loft", "3500 W")
  if each(false, true) { tab.reload() }
  expect text(tab, "[aria-label=Loft] .air") == "17.3°"
  expect text(tab, ".elapsed, .settling") == "0 h 00 min | Not settled"

  tab.click("Hand over")
  expect cells(tab, ".room-table", 3).ends_with("| 108 L/h")
  expect text(tab, ".timeline tbody tr > *")
    == "Loft radiator, 1700 W → 3500 W | 0 h 00 min | House had settled"
  tab.click("Back to the valves")
  settle(tab)
  expect text(tab, "[aria-label=Nursery] .air, [aria-label=Loft] .air") == "16.9° | 21.5°"
}

test "going back to the original at once leaves no adjustment" {
  tab = open_tab("/")
  visit_house(tab, :bakery)
  for size in ["3000 W", "3500 W", "1700 W, the original"] { fit(tab, "Loft", size) }
  expect text(tab, ".settling") == "Settled"
  tab.click("Hand over")
  expect text(tab, ".patience") == "You didn't adjust anything."
}

test "a fitting straight after a turn of a valve is too early" {
  tab = open_tab("/")
  visit_house(tab, :bakery)
  throttle(tab, "Kitchen", 1)
  fit(tab, "Loft", "3500 W")
  tab.click("Hand over")
  expect cells(tab, ".timeline", 3) == "House had settled | Too early"
}

test "choosing the radiator that's there leaves no work to discard" {
  tab = open_tab("/")
  fit(tab, "Bedroom", "3500 W, the original")
  expect tab.is_disabled("Start over")
}

test "a fitting stops the clock and reaches a second tab, and starting over takes it out" {
  (first, second) = (open_tab("/"), open_tab("/"))
  first.click("1 hour")
  wait_three_steps()
  fit(first, "Bedroom", "5000 W")
  wait(5s)
  expect text(first, ".elapsed") == "0 h 15 min"
  second.click("Change radiator in the Bedroom")
  expect text(second, ".sizes [aria-checked=true] .size") == "5000 W"

  first.click("Start over")
  first.click("Discard")
  first.click("Change radiator in the Bedroom")
  expect text(first, ".sizes [aria-checked=true] .size") == "3500 W, the original"
}

test "a radiator can be changed by keyboard alone" {
  tab = open_tab("/")
  tab.focus("Thermometer on the Bedroom return pipe")
  for key in ["tab", "enter", "down", "down", "enter"] { tab.press(key) }
  expect tab.is_focused("Change radiator in the Bedroom")
  tab.click("Hand over")
  expect cells(tab, ".timeline", 1) == "Bedroom radiator, 3500 W → 4500 W"
}

test "on a small phone, the menu stays on the screen and its last size can be chosen" {
  set_time_limit(2m)
  tab = open_tab("/")
  tab.resize(320, 570)
  visit_house(tab, :bakery)
  tab.click("Change radiator in the Loft")
  menu = tab.bounding_box(css(".sizes"))
  expect menu.x >= 0.0 and menu.x + menu.width <= 320.0
  expect menu.y >= 0.0 and menu.y + menu.height <= 570.0
  tab.click(css(".size", text: "8000 W"))
  tab.click("Hand over")
  expect text(tab, ".timeline").contains("Loft radiator, 1700 W → 8000 W")
}
