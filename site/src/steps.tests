// What a trainee does and reads, for the page tests.
import test_tabs { BrowserTab, css, wait }

pub fn click_times(tab: BrowserTab, label: Str, times: Int) {
  for _ in 0..times { tab.click(label) }
}

pub fn visit_house(tab: BrowserTab, number: Int) {
  tab.click(css("[role=tab]:nth-child({number})"))
}

pub fn throttle(tab: BrowserTab, room: Str, notches: Int) {
  click_times(tab, "Close the {room} valve a notch", notches)
}

pub fn clip(tab: BrowserTab, pipe: Str) { tab.click("Thermometer on the {pipe} pipe") }

pub fn fit(tab: BrowserTab, room: Str, size: Str) {
  tab.click("Change radiator in the {room}")
  tab.click(css(".sizes .size", text: size))
}

pub fn settle(tab: BrowserTab) {
  tab.click("Until settled")
  wait(6s)
}

pub fn look_at_debrief(tab: BrowserTab) {
  tab.click("Hand over")
  tab.click("Back to the valves")
}

// What he can do to the work in a call-out, apart from handing it over or waiting.
pub type Change =
  | link
  | other_house
  | start_over
  | new_house
  | valve
  | water
  | radiator
  | thermometer

pub fn make(change: Change, tab: BrowserTab) {
  match change {
    :link => tab.visit("/?call-out=12")
    :other_house => visit_house(tab, 2)
    :start_over => tab.click("Start over")
    :new_house => tab.click("New house")
    :valve => throttle(tab, "Bathroom", 1)
    :water => tab.click("Cooler water")
    :radiator => fit(tab, "Kitchen", "8000 W")
    :thermometer => clip(tab, "Kitchen flow")
  }

  if tab.is_visible("Discard") { tab.click("Discard") }
}

pub fn text(tab: BrowserTab, selector: Str) -> Text { tab.texts(css(selector)).join(" | ") }

// Leaves the cottage's valves at 4, 3, 2 and 8, and its water at 41°, without waiting at all.
pub fn rush_the_cottage(tab: BrowserTab) {
  throttle(tab, "Living room", 4)
  throttle(tab, "Kitchen", 5)
  throttle(tab, "Bathroom", 6)
  tab.click("Cooler water")
}

pub fn balance_the_cottage_patiently(tab: BrowserTab) {
  for (name, notches) in [("Bathroom", 6), ("Living room", 3)] {
    throttle(tab, name, notches)
    settle(tab)
  }

  tab.click("Cooler water")
}

// Leaves the bakery's valves so that 40° warms every room but the loft, without waiting at all.
pub fn balance_the_bakery(tab: BrowserTab) {
  for name in ["Kitchen", "Bedroom", "Loft"] { throttle(tab, name, 4) }
  for name in ["Bathroom", "Study"] { throttle(tab, name, 5) }
  throttle(tab, "Dining room", 3)
}

// One column of a table, counting from 1.
pub fn cells(tab: BrowserTab, table: Str, number: Int) -> Text {
  text(tab, "{table} tbody tr > :nth-child({number})")
}
