import test_tabs { css, open_tab }
import ./rules/progress { Address }
import ./steps { clip, set_houses, text, visit_house }

with test_tabs

test "the conditions for two stars don't give away which houses have an undersized radiator" {
  tab = open_tab("/")
  visit_house(tab, each(Address.all))
  expect text(tab, ".refitting")
    == "Replacing a radiator that was big enough costs the star. For two stars, earn the star and "
      + "replace any undersized one. The new one has to meet the goal, and be no more than "
      + "1000 W over the smallest that could."
}

test "a call-out's card begins with its number, and a set house's has none" {
  tab = open_tab("/")
  visit_house(tab, :call_out)
  expect text(tab, ".job-card").starts_with("Call-out 1")
  tab.click("New house")
  expect text(tab, ".job-card h2") == "Call-out 2"
  visit_house(tab, each(set_houses))
  expect text(tab, ".job-card").starts_with("“")
}

test "a call-out stays the same house until a new one is asked for" {
  tab = open_tab("/")
  visit_house(tab, :call_out)
  first = text(tab, ".climate")
  tab.click("New house")
  second = text(tab, ".climate")
  expect second != first

  clip(tab, "Kitchen flow")
  tab.reload()
  expect text(tab, ".climate") == second and tab.count(css(".reading")) == 1
  tab.click("New house")
  tab.click("Discard")
  expect text(tab, ".climate") != second and tab.count(css(".reading")) == 0
}
