// What a trainee does and reads, for the page tests.
import test_tabs { BrowserTab, css, wait }

pub fn click_times(tab: BrowserTab, label: Str, times: Int) {
  for _ in 0..times { tab.click(label) }
}

pub fn throttle(tab: BrowserTab, room: Str, notches: Int) {
  click_times(tab, "Close the {room} valve a notch", notches)
}

pub fn clip(tab: BrowserTab, pipe: Str) { tab.click("Thermometer on the {pipe} pipe") }

pub fn settle(tab: BrowserTab) {
  tab.click("Until settled")
  wait(6s)
}

pub fn text(tab: BrowserTab, selector: Str) -> Text { tab.texts(css(selector)).join(" | ") }
