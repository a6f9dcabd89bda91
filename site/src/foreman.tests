import test_tabs { open_tab }
import ./steps { click_times, clip, settle, text, throttle, visit_house }

with test_tabs

test "the foreman walks a newcomer through the cottage" {
  tab = open_tab("/")
  expect text(tab, ".tip").contains("buttons in the bedroom")
  clip(tab, "Bedroom flow")
  clip(tab, "Bedroom return")
  expect text(tab, ".tip").starts_with("The bathroom is taking more")
  expect text(tab, ".tip").contains("Try that valve at 4,")
  throttle(tab, "Bathroom", 6)
  expect text(tab, ".tip").contains("let time pass")
  settle(tab)
  expect text(tab, ".tip").contains("Turn the heat pump down")
}

test "in later houses he keeps quiet until he's asked" {
  tab = open_tab("/")
  visit_house(tab, 2)
  expect text(tab, ".tip") == "The foreman is in the van if you need him."
  tab.click("Tips")
  expect text(tab, ".tip").contains("buttons in the living room")
}

test "when the water and the valves are both wrong, he starts with a valve" {
  water = each(39, 35)
  tab = open_tab("/")
  for pipe in ["Bedroom flow", "Bedroom return"] { clip(tab, pipe) }
  click_times(tab, "Cooler water", 42 - water)
  expect text(tab, ".tip").contains("let time pass")
  settle(tab)
  expect text(tab, ".tip").starts_with("The bathroom is taking more")
}

test "when only the water is wrong, he says to turn it up" {
  tab = open_tab("/")
  steps.rush_the_cottage(tab)
  throttle(tab, "Bedroom", 3)
  click_times(tab, "Cooler water", 2)
  settle(tab)
  expect text(tab, ".tip") == "That water is too cool to warm the whole house. Turn it up a little."
}

test "he doesn't say to hand over until the loft is no longer held back" {
  tab = open_tab("/")
  steps.set_the_bakery_patiently(tab, 1, 40)
  tab.click("Tips")
  for _ in 0..2 {
    settle(tab)
    expect text(tab, ".tip") == "The loft valve is too tight. Open it a little."
    tab.click("Open the Loft valve a notch")
  }

  settle(tab)
  expect text(tab, ".tip") == "That's balanced, so hand it over. The loft needs a bigger radiator."
}
