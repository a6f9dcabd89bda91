import test_tabs { BrowserTab, css, open_tab, wait }
import ../steps { click_times, clip, text, throttle }

with test_tabs

fn number(tab: BrowserTab, selector: Str, name: Str) -> F64 {
  (tab.attribute(css(selector), name) else "").to_float() else panic("that isn't a number")
}

// Reads the end of a line against the axis, whose ticks run from `low` at 130 to `high` at 20.
fn latest(tab: BrowserTab, line: Str, low: F64, high: F64) -> F64 {
  low + (high - low) * (130.0 - number(tab, "{line} circle", "cy")) / 110.0
}

fn points(tab: BrowserTab, line: Str) -> List<Text> {
  written = tab.attribute(css("{line} polyline"), "points") else ""
  written.words().list().map(point => "{point}")
}

test "the room chart shows how far each room is from its own target" {
  tab = open_tab("/")
  expect text(tab, ".room-log .value-tick") == "-4° | -2° | target | +2° | +4°"
  expect text(tab, ".room-log li.room-3") == "Bedroom"
  expect latest(tab, ".room-log .room-3", -4.0, 4.0).is_near(-2.176, 0.02)
  expect latest(tab, ".room-log .room-2", -4.0, 4.0).is_near(2.607, 0.02)
}

test "a thermometer's line starts when it was clipped on" {
  tab = open_tab("/")
  tab.click("1 hour")
  wait(1s)
  clip(tab, "Bedroom return")
  tab.click("15 min")
  wait(1s)
  expect text(tab, ".pipe-log small") == "1 of 4 thermometers in use"
  expect text(tab, ".pipe-log li") == "Bedroom return"
  expect text(tab, ".pipe-log .value-tick") == "22° | 23° | 24°"
  expect latest(tab, ".pipe-log .trace", 22.0, 24.0).is_near(22.82, 0.02)

  // One hour of the four is a quarter of the way from 44 to 296.
  line = points(tab, ".pipe-log")
  expect line.size == 4 and line[0].starts_with("107")
}

test "an adjustment is flagged where it was made, until it's twelve hours old" {
  tab = open_tab("/")
  tab.click("1 hour")
  wait(1s)
  throttle(tab, "Kitchen", 5)
  expect number(tab, ".flag circle", "cx") == 107.0

  click_times(tab, "1 hour", 13)
  wait(10s)
  expect tab.count(css(".flag")) == 0
  expect text(tab, ".time-tick") == "2 h | 4 h | 6 h | 8 h | 10 h | 12 h | 14 h"
}
