import test_tabs { open_tab }
import ./steps { clip, settle, text, throttle, visit_house }

with test_tabs

test "the foreman walks a newcomer through the cottage" {
  tab = open_tab("/")
  expect text(tab, ".tip").contains("buttons in the bedroom")
  clip(tab, "Bedroom flow")
  clip(tab, "Bedroom return")
  expect text(tab, ".tip").starts_with("The bathroom is taking more")
  expect text(tab, ".tip").contains("Try that valve at 4,")
  throttle(tab, "Bathroom", 6)
  expect text(tab, ".tip").contains("let time pass")
  settle(tab)
  expect text(tab, ".tip").contains("Turn the heat pump down")
}

test "in later houses he keeps quiet until he's asked" {
  tab = open_tab("/")
  visit_house(tab, 2)
  expect text(tab, ".tip") == "The foreman is in the van if you need him."
  tab.click("Tips")
  expect text(tab, ".tip").contains("buttons in the living room")
}
