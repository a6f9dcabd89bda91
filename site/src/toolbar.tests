import test_tabs { BrowserTab, css, open_tab, wait }
import ./steps { click_times, settle, text, throttle, visit_house, wait_three_steps }

with test_tabs

test "throttling the bathroom warms the bedroom, but only as time passes" {
  tab = open_tab("/")
  throttle(tab, "Bathroom", 6)
  wait(10s)
  expect text(tab, ".notch") == "Valve 8 | Valve 8 | Valve 2 | Valve 8"
  expect tab.count(css("[aria-label=Bathroom] .lit")) == 2
  expect text(tab, ".air") == "22.8° | 22.1° | 24.6° | 16.8°"
  expect text(tab, ".settling") == "Not settled"

  settle(tab)
  expect text(tab, ".air") == "23.0° | 22.3° | 22.8° | 19.2°"
  expect text(tab, ".settling") == "Settled"

  stopped_at = text(tab, ".elapsed")
  wait(10s)
  expect text(tab, ".elapsed") == stopped_at
}

test "waits add up, even if they're pressed in a hurry" {
  tab = open_tab("/")
  click_times(tab, "1 hour", 2)
  tab.click("15 min")
  wait(10s)
  expect text(tab, ".elapsed") == "2 h 15 min"
}

test "touching a control stops the clock" {
  control = each("Cooler water", "Close the Kitchen valve a notch")
  tab = open_tab("/")
  tab.click("1 hour")
  wait_three_steps()
  tab.click(control)
  wait(10s)
  expect text(tab, ".elapsed") == "0 h 15 min"
}

test "a wait doesn't follow the trainee to another house" {
  tab = open_tab("/")
  tab.click("1 hour")
  wait_three_steps()
  visit_house(tab, :alder_road)
  wait(5s)
  expect text(tab, ".elapsed") == "0 h 00 min"
}

test "a valve stops at each end, and no water is drawn moving toward a closed one" {
  tab = open_tab("/")
  expect tab.is_disabled("Open the Kitchen valve a notch")
  expect tab.count(css(".current")) == 20

  // The kitchen's main and its tail each have a flow pipe and a return pipe.
  throttle(tab, "Kitchen", 8)
  expect tab.is_disabled("Close the Kitchen valve a notch")
  expect text(tab, ".notch") == "Valve 8 | Closed | Valve 8 | Valve 8"
  expect tab.count(css(".current")) == 16
}

test "turning up the heat pump warms the bedroom, and roasts the rest" {
  tab = open_tab("/")
  click_times(tab, "Hotter water", 8)
  settle(tab)
  expect text(tab, ".water, .pump-display") == "50° | 50°"
  expect text(tab, ".air") == "26.6° | 25.8° | 28.9° | 19.1°"
  expect text(tab, ".target") == "Hot, needs 21° | Hot, needs 20° | Hot, needs 22° | Needs 19° ✓"

  click_times(tab, "Hotter water", 10)
  expect tab.is_disabled("Hotter water")
}

test "each press moves its own valve by one notch, and nothing else" {
  tab = open_tab("/")
  visit_house(tab, :alder_road)
  var notches = [8, 7, 1, 8, 0, 8]
  for room, name in tab.texts(css(".room h3")) {
    for (verb, step) in [("Open", 1), ("Close", -1), ("Close", -1), ("Open", 1)] {
      label = "{verb} the {name} valve a notch"
      expect tab.is_disabled(label) == not (0 <= notches[room] + step <= 8)
      if tab.is_disabled(label) { continue }
      tab.click(label)
      notches[room] += step
      expect tab.texts(css(".notch"))
        == notches.map(it => if it == 0 { "Closed" } else { "Valve {it}" })
      expect text(tab, ".water") == "54°"
    }
  }
}

test "in a narrow window, Shift+Tab doesn't leave the nursery's valve under the toolbar" {
  set_time_limit(2m)
  tab = open_tab("/")
  tab.resize(600, 700)
  visit_house(tab, :bakery)
  tab.focus("Thermometer on the Loft return pipe")
  for _ in 0..10 { tab.press("shift+tab") }
  expect tab.is_focused("Close the Nursery valve a notch")
  expect not covers_the_focus(tab)
}

test "in a window of any shape, the toolbar covers no control that the keyboard goes back to" {
  set_time_limit(3m)
  (width, height) = each((320, 570), (390, 740), (730, 400), (1000, 500), (1400, 450))
  tab = open_tab("/")
  tab.resize(width, height)
  visit_house(tab, :bakery)
  tab.focus("Survey")
  tab.press("shift+tab")
  while not tab.is_focused("Hand over") {
    expect not covers_the_focus(tab)
    tab.press("shift+tab")
  }
}

fn covers_the_focus(tab: BrowserTab) -> Bool {
  (bar, control) = (tab.bounding_box(css(".toolbar")), tab.bounding_box(css(":focus")))
  bar.y < control.y + control.height / 2.0 < bar.y + bar.height
}
