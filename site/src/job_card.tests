import json
import test_tabs { BrowserTab, css, open_tab, wait }
import ./rules/call_out
import ./rules/progress { Address, Progress }
import ./saves { overwrite_save, read_save }
import ./steps { click_times, set_houses, text, throttle, visit_house }

with test_tabs

// What a trainee can do that changes his saved work.
type Meddling = turn_valve | let_time_pass | go_elsewhere | work_elsewhere | take_new_house

test "a yes discards nothing but time that another tab has added since the question was asked" {
  (button, meddling) = (each("Start over", "New house"), each(Meddling.all))
  (asking, other) = (open_tab("/"), open_tab("/"))
  for address in [Address.cottage, :call_out] {
    visit_house(asking, address)
    throttle(asking, "Kitchen", 1)
  }

  asking.click(button)
  expect asking.is_visible("Discard")
  match meddling {
    :turn_valve => throttle(other, "Kitchen", 1)
    :let_time_pass => other.click("15 min")
    :go_elsewhere => visit_house(other, :cottage)
    :work_elsewhere => {
      visit_house(other, :alder_road)
      throttle(other, "Kitchen", 1)
    }
    :take_new_house => {
      other.click("New house")
      other.click("Discard")
      throttle(other, "Kitchen", 1)
    }
  }

  wait(1s)
  if meddling == :let_time_pass {
    asking.click("Discard")
    expect text(other, ".elapsed, [aria-label=Kitchen] .notch") == "0 h 00 min | Valve 8"
    visit_house(other, :cottage)
    expect text(other, "[aria-label=Kitchen] .notch") == "Valve 7"
  } else {
    saved = read_save(other)
    if asking.is_visible("Discard") { asking.click("Discard") }
    expect read_save(asking) == saved
  }

  // He can still ask again.
  asking.click("Start over")
  asking.click("Discard")
  expect asking.is_disabled("Start over")
}

fn hand_over_a_balanced_call_out(tab: BrowserTab) {
  visit = call_out.visit(1)
  visit_house(tab, :call_out)
  for index, room in visit.home.rooms { throttle(tab, room.name, 8 - visit.expert.notches[index]) }
  click_times(tab, "Cooler water", 3)
  tab.click("Hand over")
}

test "going on from a call-out asks first, since there's no way back to it" {
  tab = open_tab("/")
  hand_over_a_balanced_call_out(tab)
  work = text(tab, ".medal, .room h3, .notch")
  tab.click("Next house")
  expect tab.is_visible("Discard")
  tab.click("Cancel")
  tab.click("Back to the valves")
  tab.reload()
  expect text(tab, ".medal, .room h3, .notch") == work

  tab.click("Hand over")
  tab.click("Next house")
  tab.click("Discard")
  expect text(tab, ".medal, .outcome") == "" and tab.is_disabled("Start over")
}

test "a new house asks first, even if an award is all that would go" {
  tab = open_tab("/")
  hand_over_a_balanced_call_out(tab)
  tab.click("Back to the valves")
  tab.click("Start over")
  tab.click("Discard")
  tab.click("New house")
  expect tab.is_visible("Discard")
  tab.click("Cancel")
  expect text(tab, ".medal") == "✓"
}

test "handing over an untouched house leaves no work to discard" {
  tab = open_tab("/")
  visit_house(tab, :call_out)
  steps.look_at_debrief(tab)
  expect tab.is_disabled("Start over")
  tab.click("New house")
  expect not tab.is_visible("Discard")
}

test "the conditions for two stars don't give away which houses have an undersized radiator" {
  tab = open_tab("/")
  visit_house(tab, each(Address.all))
  expect text(tab, ".refitting")
    == "Replacing a radiator that was big enough costs the star. For two stars, earn the star and "
      + "replace any undersized one. The new one has to meet the goal, and be no more than "
      + "1000 W over the smallest that could."
}

test "a call-out's card begins with its number, and a set house's has none" {
  tab = open_tab("/")
  visit_house(tab, :call_out)
  expect text(tab, ".job-card").starts_with("Call-out 1")
  tab.click("New house")
  expect text(tab, ".job-card h2") == "Call-out 2"
  visit_house(tab, each(set_houses))
  expect text(tab, ".job-card").starts_with("“")
}

test "the number stays with the house on screen when another tab takes a new one" {
  tab = open_tab("/")
  visit_house(tab, :call_out)

  // A tab that's frozen doesn't hear of the change, and only finds it at its next save.
  is_heard = each(true, false)
  taken = Progress { address: :call_out, call_out_number: 37 }
  overwrite_save(tab, json.encode(taken), is_heard: is_heard)
  if not is_heard {
    expect text(tab, ".job-card h2") == "Call-out 1" and tab.count(css(".room")) == 8
    throttle(tab, "Kitchen", 1)
  }

  expect text(tab, ".job-card h2") == "Call-out 37" and tab.count(css(".room")) == 5
}
