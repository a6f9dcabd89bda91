import test_tabs { open_tab }
import ./rules/valve { Notch }
import ./saves { open_saved, patient_bakery, patient_work }
import ./steps { click_times, clip, settle, text, throttle, visit_house }

with test_tabs

test "the foreman walks a newcomer through the cottage" {
  tab = open_tab("/")
  expect text(tab, ".tip").contains("buttons in the bedroom")
  clip(tab, "Bedroom flow")
  clip(tab, "Bedroom return")
  expect text(tab, ".tip").starts_with("The bathroom is taking more")
  expect text(tab, ".tip").contains("Try that valve at 4,")
  throttle(tab, "Bathroom", 6)
  expect text(tab, ".tip").contains("let time pass")
  settle(tab)
  expect text(tab, ".tip").contains("Turn the heat pump down")
}

test "in later houses he keeps quiet until he's asked" {
  tab = open_tab("/")
  visit_house(tab, :alder_road)
  expect text(tab, ".tip") == "The foreman is in the van if you need him."
  tab.click("Tips")
  expect text(tab, ".tip").contains("buttons in the living room")
}

test "when the water and the valves are both wrong, he starts with a valve" {
  water = each(39, 35)
  tab = open_tab("/")
  for pipe in ["Bedroom flow", "Bedroom return"] { clip(tab, pipe) }
  click_times(tab, "Cooler water", 42 - water)
  expect text(tab, ".tip").contains("let time pass")
  settle(tab)
  expect text(tab, ".tip").starts_with("The bathroom is taking more")
}

test "when only the water is wrong, he says to turn it up" {
  tab = open_tab("/")
  steps.rush_the_cottage(tab)
  throttle(tab, "Bedroom", 3)
  click_times(tab, "Cooler water", 2)
  settle(tab)
  expect text(tab, ".tip") == "That water is too cool to warm the whole house. Turn it up a little."
}

test "he doesn't say to hand over until the loft is no longer held back" {
  tab = open_saved(patient_bakery(loft_notch: 1, water: 40))
  tab.click("Tips")
  for _ in 0..2 {
    settle(tab)
    expect text(tab, ".tip") == "The loft valve is too tight. Open it a little."
    tab.click("Open the Loft valve a notch")
  }

  settle(tab)
  expect text(tab, ".tip") == "That's balanced, so hand it over. The loft needs a bigger radiator."
}

test "once the house has settled, he names the right size before any valve, water or hand-over" {
  set_time_limit(2m)
  (watts, notch, water, fault) = each(
    (2500, 5, 40, "is too small for the goal"),
    (2500, 5, 43, "is too small for the goal"),
    (2500, 0, 40, "is too small for the goal"),
    (4500, 4, 40, "is bigger than it needs"),
  )
  tab = open_saved(patient_bakery(fit: [("Loft", watts)], loft_notch: notch, water: water))
  tab.click("Tips")
  expect text(tab, ".tip").contains("let time pass")
  settle(tab)
  expect text(tab, ".tip") == "The loft's new radiator {fault}. Fit 3000 W."
}

test "he takes wrong radiators in the debrief's order, and then says to hand over" {
  set_time_limit(2m)
  tab = open_saved(
    patient_bakery(fit: [("Loft", 4500), ("Nursery", 2500)], loft_notch: 5, water: 40)
  )
  tab.click("Tips")
  settle(tab)
  expect text(tab, ".tip") == "The nursery's radiator was big enough. Put the original back."
  steps.fit(tab, "Nursery", "1900 W, the original")
  settle(tab)
  expect text(tab, ".tip").ends_with("Fit 3000 W.")
  steps.fit(tab, "Loft", "3000 W")
  settle(tab)
  expect text(tab, ".tip") == "Warm rooms and cool water. Hand it over."
}

test "he says to put the cottage's original back, whether or not the job is balanced" {
  set_time_limit(2m)
  (watts, notches) = each((8000, [Notch(8), 8, 8, 8]), (4000, [4, 3, 2, 5]))
  tab = open_saved(patient_work(:cottage, fit: [("Bedroom", watts)], notches: notches, water: 41))
  settle(tab)
  expect text(tab, ".tip") == "The bedroom's radiator was big enough. Put the original back."
}
