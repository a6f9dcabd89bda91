import test_tabs { css, open_tab, wait }
import ../rules/progress { Address }
import ../saves { open_saved_text }
import ../steps { cells, click_times, settle, text, throttle, visit_house }

with test_tabs

// How a trainee can get from a debrief back to the same job.
type WayBack = button | reload | another_house | open_second_tab | new_second_tab

test "only the adjustment that didn't wait for the one before is marked" {
  tab = open_tab("/")
  throttle(tab, "Bathroom", 6)
  tab.click("1 hour")
  wait(1s)
  click_times(tab, "Cooler water", 2)
  click_times(tab, "1 hour", 7)
  wait(5s)
  throttle(tab, "Kitchen", 5)
  tab.click("Hand over")

  expect cells(tab, ".timeline", 1)
    == "Bathroom valve, 8 → 2 | Water, 42° → 40° | Kitchen valve, 8 → 3"
  expect cells(tab, ".timeline", 2) == "0 h 00 min | 1 h 00 min | 8 h 00 min"
  expect cells(tab, ".timeline", 3) == "House had settled | Too early | House had settled"
  expect text(tab, ".patience").starts_with("You made 1 of 3 before")
  expect text(tab, ".timing") == "You made 1 adjustment too early."

  // One hour of the eight is an eighth of the way from 44 to 746.
  expect tab.count(css(".timeline .wide-only .flag")) == 3
  expect tab.attribute(css(".timeline .wide-only .early circle"), "cx") == "131.8"
}

test "a trainee who waits each time has no marks" {
  tab = open_tab("/")
  throttle(tab, "Bathroom", 6)
  settle(tab)
  throttle(tab, "Kitchen", 5)
  tab.click("Hand over")
  expect text(tab, ".patience") == "The house had settled before every one of them."
}

test "a slip that's taken back at once isn't listed" {
  tab = open_tab("/")
  tab.click("Hotter water")
  tab.click("Cooler water")
  tab.click("Hand over")
  expect text(tab, ".patience") == "You didn't adjust anything."
}

test "the last of many adjustments can be scrolled to" {
  set_time_limit(3m)
  tab = open_tab("/")
  for _ in 0..15 {
    for label in ["Hotter water", "Close the Kitchen valve a notch"] { tab.click(label) }
    for label in ["Cooler water", "Open the Kitchen valve a notch"] { tab.click(label) }
  }

  throttle(tab, "Bathroom", 1)
  tab.click("Hand over")

  // Each round of four puts everything back as it was, so the next begins in a settled house.
  expect text(tab, ".patience").starts_with("You made 45 of 61")
  tab.scroll_by(css(".debrief"), 0.0, 10_000.0)
  wait(1s)
  expect cells(tab, ".timeline", 1).contains("Bathroom valve, 8 → 7")
}

test "handing over ends an adjustment, however he comes back to the job" {
  set_time_limit(2m)
  way = each(WayBack.all)
  (first, second) = (open_tab("/"), open_tab("/"))
  throttle(first, "Living room", 4)
  first.click("Hand over")
  if way == :reload { first.reload() } else { first.click("Back to the valves") }
  if way == :another_house {
    for address in [Address.alder_road, :cottage] { visit_house(first, address) }
  }

  tab = match way {
    :open_second_tab => second
    :new_second_tab => open_tab("/")
    else => first
  }

  throttle(tab, "Living room", 1)
  tab.click("Hand over")
  expect cells(tab, ".timeline", 1) == "Living room valve, 8 → 4 | Living room valve, 4 → 3"
  expect cells(tab, ".timeline", 2) == "0 h 00 min | 0 h 00 min"
  expect cells(tab, ".timeline", 3) == "House had settled | Too early"
}

test "a trainee who waits after a debrief has no marks" {
  tab = open_tab("/")
  throttle(tab, "Living room", 4)
  steps.look_at_debrief(tab)
  settle(tab)
  throttle(tab, "Living room", 1)
  tab.click("Hand over")
  expect cells(tab, ".timeline", 3) == "House had settled | House had settled"
}

test "a mark can be taken back until a debrief has shown it, and not after" {
  set_time_limit(2m)
  has_looked = each(false, true)
  tab = open_tab("/")
  throttle(tab, "Bathroom", 6)
  throttle(tab, "Kitchen", 5)
  if has_looked { steps.look_at_debrief(tab) }
  click_times(tab, "Open the Kitchen valve a notch", 5)
  tab.click("Hand over")
  if has_looked {
    expect cells(tab, ".timeline", 1)
      == "Bathroom valve, 8 → 2 | Kitchen valve, 8 → 3 | Kitchen valve, 3 → 8"
    expect cells(tab, ".timeline", 3) == "House had settled | Too early | Too early"
  } else {
    expect cells(tab, ".timeline", 1) == "Bathroom valve, 8 → 2"
    expect cells(tab, ".timeline", 3) == "House had settled"
  }
}

test "work from before hand-overs were saved keeps its adjustments and marks" {
  tab = open_saved_text(
    `{"address":"cottage","call_out_number":1,"records":[["cottage",{"moves":[{"turn":[0,7]},`
      + `{"turn":[0,6]},{"turn":[0,5]},{"turn":[0,4]},{"turn":[0,3]},{"turn":[1,7]},`
      + `{"set_water":41},{"wait":44}],"award":"balanced"}]]}`
  )
  expect text(tab, ".medal") == "✓"
  tab.click("Hand over")
  expect cells(tab, ".timeline", 1)
    == "Living room valve, 8 → 3 | Kitchen valve, 8 → 7 | Water, 42° → 41°"
  expect cells(tab, ".timeline", 3) == "House had settled | Too early | Too early"
}
