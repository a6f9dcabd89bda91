// What a trainee does and reads, for the page tests.
import test_tabs { BrowserTab, css, in_row, wait }
import ./rules/progress { Address }

pub const set_houses = [Address.cottage, :alder_road, :bakery]

// The real time in which a running clock moves on five minutes.
pub const clock_step = 40ms

pub fn click_times(tab: BrowserTab, label: Str, times: Int) {
  for _ in 0..times { tab.click(label) }
}

pub fn visit_house(tab: BrowserTab, address: Address) {
  tab.click(css("[role=tab]", showing: address.title))
}

pub fn throttle(tab: BrowserTab, room: Str, notches: Int) {
  click_times(tab, "Close the {room} valve a notch", notches)
}

pub fn clip(tab: BrowserTab, pipe: Str) { tab.click("Thermometer on the {pipe} pipe") }

pub fn fit(tab: BrowserTab, room: Str, size: Str) {
  tab.click("Change radiator in the {room}")
  tab.click(css(".sizes .size", text: size))
}

// A running clock gets to 0 h 15 min, and is left partway to its next step.
pub fn wait_three_steps() { wait(clock_step * 3 + 10ms) }

pub fn settle(tab: BrowserTab) {
  tab.click("Until settled")
  wait(6s)
}

pub fn look_at_debrief(tab: BrowserTab) {
  tab.click("Hand over")
  tab.click("Back to the valves")
}

pub fn text(tab: BrowserTab, selector: Str) -> Text { tab.texts(css(selector)).join(" | ") }

pub fn selected(tab: BrowserTab) -> Text { text(tab, "[role=tab][aria-selected=true]") }

// A set house has none.
pub fn heading(tab: BrowserTab) -> Text { text(tab, ".job-card h2") }

// Leaves the cottage's valves at 4, 3, 2 and 8, and its water at 41°, without waiting at all.
pub fn rush_the_cottage(tab: BrowserTab) {
  throttle(tab, "Living room", 4)
  throttle(tab, "Kitchen", 5)
  throttle(tab, "Bathroom", 6)
  tab.click("Cooler water")
}

pub fn balance_the_cottage_patiently(tab: BrowserTab) {
  for (name, notches) in [("Bathroom", 6), ("Living room", 3)] {
    throttle(tab, name, notches)
    settle(tab)
  }

  tab.click("Cooler water")
}

// Leaves the bakery's valves so that 40° warms every room but the loft, without waiting at all.
pub fn rush_the_bakery(tab: BrowserTab) {
  for name in ["Kitchen", "Bedroom", "Loft"] { throttle(tab, name, 4) }
  for name in ["Bathroom", "Study"] { throttle(tab, name, 5) }
  throttle(tab, "Dining room", 3)
}

// The row of a table that begins with this room.
pub fn row(tab: BrowserTab, table: Str, room: Str) -> Text {
  tab.texts(in_row(room, css("{table} tbody tr > *"))).join(" | ")
}

// One column of a table, counting from 1.
pub fn cells(tab: BrowserTab, table: Str, number: Int) -> Text {
  text(tab, "{table} tbody tr > :nth-child({number})")
}
