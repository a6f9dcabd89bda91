// What earns the tick or a star on a house's tab, and what keeps it.
import test_tabs { css, open_tab }
import ./rules/samples { bakery_valves }
import ./saves { open_saved, patient_bakery }
import ./steps {
  balance_the_cottage_patiently, cells, click_times, clip, fit, look_at_debrief, rush_the_cottage,
  settle, text, throttle, visit_house,
}

with test_tabs

test "a cold house earns nothing" {
  tab = open_tab("/")
  tab.click("Hand over")
  tab.click("Back to the valves")
  expect text(tab, ".medal") == ""
}

test "a rushed bakery earns the tick, and leads on to the first call-out with no question" {
  set_time_limit(2m)
  tab = open_tab("/")
  visit_house(tab, :bakery)
  for room, name in tab.texts(css(".room h3")) { throttle(tab, name, 8 - bakery_valves()[room]) }
  click_times(tab, "Cooler water", 4)
  tab.click("Hand over")
  expect text(tab, ".outcome h2, .timing") == "Balanced | You made 8 adjustments too early."
  tab.click("Next house")
  expect text(tab, ".job-card h2") == "Call-out 1" and not tab.is_visible("Discard")
  expect text(tab, "[role=tab]") == "Wren Cottage | 14 Alder Road | The Old Bakery ✓ | Call-out"
}

test "a patient trainee earns a star, and is sent to the next house" {
  tab = open_tab("/")
  balance_the_cottage_patiently(tab)
  tab.click("Hand over")
  expect text(tab, ".timing").starts_with("★")
  tab.click("Next house")
  expect text(tab, ".medal") == "★"
  expect text(tab, "[aria-selected=true]") == "14 Alder Road"
}

test "a mark costs the star even after a long wait and a reload, until the job is started over" {
  set_time_limit(2m)
  tab = open_tab("/")
  rush_the_cottage(tab)
  settle(tab)
  clip(tab, "Bedroom return")
  tab.reload()
  tab.click("Hand over")
  expect text(tab, ".outcome h2, .timing") == "Balanced | You made 3 adjustments too early."
  tab.click("Back to the valves")
  expect text(tab, ".medal") == "✓"

  tab.click("Start over")
  tab.click("Discard")
  balance_the_cottage_patiently(tab)
  tab.click("Hand over")
  tab.click("Back to the valves")
  expect text(tab, ".medal") == "★"
}

test "a starred job can beat the expert's water" {
  set_time_limit(2m)
  tab = open_tab("/?call-out=13")
  for (room, notch) in [
    ("Kitchen", 6), ("Dining room", 6), ("Nursery", 1), ("Bedroom", 4), ("Bathroom", 5),
  ] {
    throttle(tab, room, 8 - notch)
    settle(tab)
  }

  click_times(tab, "Cooler water", 4)
  expect text(tab, ".water") == "38°"
  tab.click("Hand over")
  expect text(tab, ".outcome h2") == "Balanced" and text(tab, ".timing").starts_with("★ You")
  expect tab.count(css(".held-back")) == 0
  expect text(tab, ".entry dt, .entry .bar")
    .ends_with("Your valves | 38° | An expert's valves | 39°")
}

test "a well-chosen radiator earns two stars, which outlast a worse try and starting over" {
  set_time_limit(2m)
  tab = open_saved(patient_bakery(fit: [("Loft", 3500)], water: 40))
  tab.click("Hand over")
  expect text(tab, ".timing").starts_with("★★ You")
  tab.click("Back to the valves")
  expect text(tab, ".medal") == "★★"

  settle(tab)
  fit(tab, "Loft", "1700 W, the original")
  tab.click("Hand over")
  expect text(tab, ".timing").starts_with("★ You")
  expect cells(tab, ".room-table", 4).ends_with("| 15.9°")
  tab.click("Back to the valves")
  tab.click("Start over")
  tab.click("Discard")
  look_at_debrief(tab)
  tab.reload()
  expect text(tab, ".medal") == "★★"
}
