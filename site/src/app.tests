// The figures that the page tests expect were worked out by a separate program, which relaxes the
// pressure round each circuit and cuts each radiator into slices.
import json
import test_tabs { css, open_tab, wait }
import ./rules/progress { Progress, Record }
import ./rules/samples { bakery_valves }
import ./saves { open_saved, open_saved_text, overwrite_save, patient_bakery, read_save }
import ./steps {
  cells, click_times, clip, row, rush_the_cottage, settle, text, throttle, visit_house,
  wait_three_steps,
}

with test_tabs

test "the page opens on a cottage with one cold bedroom" {
  tab = open_tab("/")
  expect tab.texts(css(".room h3")) == ["Living room", "Kitchen", "Bathroom", "Bedroom"]
  expect tab.texts(css(".room .air")) == ["22.8°", "22.1°", "24.6°", "16.8°"]
  expect tab.texts(css(".room .target"))
    == ["Needs 21° ✓", "Needs 20° ✓", "Needs 22° ✓", "Cold, needs 19°"]
}

test "a job that's half done survives a reload, and a visit to another house" {
  tab = open_tab("/")
  clip(tab, "Bedroom return")
  rush_the_cottage(tab)
  tab.click("15 min")
  wait(1s)
  before = tab.screen()

  tab.reload()
  expect tab.screen() == before
  visit_house(tab, :bakery)
  expect tab.count(css(".room")) == 8 and text(tab, ".elapsed") == "0 h 00 min"
  visit_house(tab, :cottage)
  expect tab.screen() == before
}

test "a wait doesn't follow the trainee to another house" {
  tab = open_tab("/")
  tab.click("1 hour")
  wait_three_steps()
  visit_house(tab, :alder_road)
  wait(5s)
  expect text(tab, ".elapsed") == "0 h 00 min"
}

test "starting over asks first, and keeps the award" {
  tab = open_tab("/")
  expect tab.is_disabled("Start over")
  rush_the_cottage(tab)
  tab.click("Hand over")
  tab.click("Back to the valves")
  tab.click("Start over")
  tab.press("escape")
  expect text(tab, ".water") == "41°"

  tab.click("Start over")
  tab.click("Discard")
  expect text(tab, ".water, .notch") == "42° | Valve 8 | Valve 8 | Valve 8 | Valve 8"
  tab.click("Hand over")
  expect not tab.is_visible("Next house")
  tab.click("Back to the valves")
  expect text(tab, ".medal") == "✓"
}

test "a patient trainee earns a star, and is sent to the next house" {
  tab = open_tab("/")
  steps.balance_the_cottage_patiently(tab)
  tab.click("Hand over")
  expect text(tab, ".timing").starts_with("★")
  tab.click("Next house")
  expect text(tab, ".medal") == "★"
  expect text(tab, "[aria-selected=true]") == "14 Alder Road"
}

test "a well-chosen radiator earns two stars, which outlast a worse try and starting over" {
  set_time_limit(2m)
  tab = open_saved(patient_bakery(fit: [("Loft", 3500)], water: 40))
  tab.click("Hand over")
  expect text(tab, ".timing").starts_with("★★ You")
  tab.click("Back to the valves")
  expect text(tab, ".medal") == "★★"

  settle(tab)
  steps.fit(tab, "Loft", "1700 W, the original")
  tab.click("Hand over")
  expect text(tab, ".timing").starts_with("★ You")
  expect cells(tab, ".room-table", 4).ends_with("| 15.9°")
  tab.click("Back to the valves")
  tab.click("Start over")
  tab.click("Discard")
  steps.look_at_debrief(tab)
  tab.reload()
  expect text(tab, ".medal") == "★★"
}

test "a cold house earns nothing" {
  tab = open_tab("/")
  tab.click("Hand over")
  tab.click("Back to the valves")
  expect text(tab, ".medal") == ""
}

test "the bakery is balanced although its loft is cold, and the radiator gets the blame" {
  tab = open_tab("/")
  visit_house(tab, :bakery)
  steps.rush_the_bakery(tab)
  click_times(tab, "Cooler water", 4)
  tab.click("Hand over")
  expect text(tab, ".outcome h2") == "Balanced"
  expect cells(tab, ".room-table", 6) == "Warm | ".repeat(7) + "Radiator too small, not your fault"

  // By hand, 1700 W × (26 / 50)^1.3 is 727 W.
  expect text(tab, ".sizing").starts_with("The loft loses 780 W, and its radiator gives 727 W")
}

test "the survey shows that the loft's radiator can't cover its loss" {
  tab = open_tab("/")
  visit_house(tab, :bakery)
  tab.click("Survey")
  expect row(tab, ".survey", "Loft") == "Loft | 780 W | 727 W | 2 m of standard pipe"
  tab.click("Close")
  expect tab.count(css(".survey")) == 0
}

test "the survey shows which radiator is new, and what it gives" {
  tab = open_tab("/")
  visit_house(tab, :bakery)
  steps.fit(tab, "Loft", "3500 W")
  tab.click("Survey")
  expect cells(tab, ".survey", 1).ends_with("| Nursery | Study | Loft (new 3500 W radiator)")

  // By hand, 3500 W × (26 / 50)^1.3 is 1496 W.
  expect cells(tab, ".survey", 3).ends_with("| 1496 W")
}

test "a call-out stays the same house until a new one is asked for" {
  tab = open_tab("/")
  visit_house(tab, :call_out)
  first = text(tab, ".climate")
  tab.click("New house")
  second = text(tab, ".climate")
  expect second != first

  clip(tab, "Kitchen flow")
  tab.reload()
  expect text(tab, ".climate") == second and tab.count(css(".reading")) == 1
  tab.click("New house")
  tab.click("Discard")
  expect text(tab, ".climate") != second and tab.count(css(".reading")) == 0
}

test "two tabs work on the same job" {
  (first, second) = (open_tab("/"), open_tab("/"))
  throttle(first, "Kitchen", 2)
  first.click("1 hour")
  wait_three_steps()
  throttle(second, "Kitchen", 1)
  wait(5s)
  expect text(first, ".elapsed, .notch") == "0 h 15 min | Valve 8 | Valve 5 | Valve 8 | Valve 8"
  expect first.screen() == second.screen()
}

test "the page works when nothing can be saved" {
  tab = open_tab("/")
  tab.set_storage_full(true)
  throttle(tab, "Kitchen", 2)
  visit_house(tab, :alder_road)
  expect tab.count(css(".room")) == 6
  visit_house(tab, :cottage)
  expect text(tab, ".notch") == "Valve 8 | Valve 6 | Valve 8 | Valve 8"
}

test "saved text can't put a valve between notches or past its end, or in a missing room" {
  (turn, notch) = each(("0,3", 3), ("0,2.5", 8), ("0,9", 8), ("4,3", 8))
  tab = open_saved_text(`{"records":[["cottage",{"moves":[{"turn":[` + turn + `]}]}]]}`)
  expect text(tab, ".notch") == "Valve {notch} | Valve 8 | Valve 8 | Valve 8"
}

test "the largest house and its debrief fit a phone" {
  set_time_limit(2m)
  tab = open_tab("/")
  tab.resize(360, 740)
  visit_house(tab, :bakery)
  clip(tab, "Loft flow")
  clip(tab, "Loft return")
  expect not tab.overflows_horizontally(css("html"))
  tab.click("Hand over")
  expect not tab.overflows_horizontally(css(".debrief"))
}

test "all four tabs and their awards are in view on a phone" {
  set_time_limit(2m)
  awards = each([Award.one_star, :one_star, :two_stars, :two_stars], [Award.tick; 4])
  var saved = Progress {}
  for index, place in Address.all { saved.records[place] = Record { award: awards[index] } }

  tab = open_saved(saved)
  for width in [320, 360, 414, 448, 543, 544] {
    tab.resize(width, 740)
    boxes = tab.bounding_boxes(css("[role=tab], .medal"))
    expect boxes.size == 8 and not tab.overflows_horizontally(css("[role=tablist]"))
    for box in boxes { expect box.x >= 0.0 and box.x + box.width <= F64(width) }
  }
}

test "random clicks break nothing" {
  set_time_limit(2m)
  open_tab("/").run_random_steps(150)
}

test "a mark costs the star even after a long wait and a reload, until the job is started over" {
  set_time_limit(2m)
  tab = open_tab("/")
  rush_the_cottage(tab)
  settle(tab)
  clip(tab, "Bedroom return")
  tab.reload()
  tab.click("Hand over")
  expect text(tab, ".outcome h2, .timing") == "Balanced | You made 3 adjustments too early."
  tab.click("Back to the valves")
  expect text(tab, ".medal") == "✓"

  tab.click("Start over")
  tab.click("Discard")
  steps.balance_the_cottage_patiently(tab)
  tab.click("Hand over")
  tab.click("Back to the valves")
  expect text(tab, ".medal") == "★"
}

test "agreeing to start the cottage over doesn't wipe the house that another tab has gone to" {
  (first, second) = (open_tab("/"), open_tab("/"))
  for address in [Address.alder_road, :cottage] {
    visit_house(first, address)
    throttle(first, "Kitchen", 3)
  }

  first.click("Start over")
  visit_house(second, :alder_road)
  wait(1s)
  if first.is_visible("Discard") { first.click("Discard") }
  expect text(second, "[aria-label=Kitchen] .notch") == "Valve 5"
}

test "a star that was earned with the loft held back, before that cost anything, is kept" {
  held_back = json.encode(patient_bakery(loft_notch: 1, water: 40))
  tab = open_saved_text(held_back.replace("unearned", "flawless"))
  steps.look_at_debrief(tab)
  expect text(tab, ".medal") == "★"
}

test "time alone is work, which counts once, and goes with a yes" {
  tab = open_tab("/?call-out=37")
  tab.click("15 min")
  wait(1s)
  tab.reload()
  for label in ["New house", "Start over"] {
    tab.click(label)
    tab.click("Cancel")
  }

  tab.visit("/?call-out=12")
  tab.click("Cancel")
  expect text(tab, ".elapsed") == "0 h 15 min"

  // A thermometer is clipped on while the clock runs.
  tab.click("1 hour")
  wait_three_steps()
  clip(tab, "Kitchen flow")
  wait(1s)
  tab.reload()
  expect text(tab, ".elapsed") == "1 h 15 min"

  tab.click("Start over")
  tab.click("Discard")
  tab.reload()
  expect text(tab, ".elapsed") == "0 h 00 min" and tab.is_disabled("Start over")
}

test "saved work that can't be read opens as a new page" {
  tab = open_tab("/")
  as_new = tab.screen()
  tab.click("15 min")
  wait(1s)
  throttle(tab, "Kitchen", 1)
  overwrite_save(tab, `{"records":[["semi",{"award":"flawless"}],["cottage",3]]}`)
  tab.reload()
  expect tab.screen() == as_new
}

test "the example in README.md runs as shown" {
  tab = open_tab("/")
  for (room, notches) in [("Bathroom", 6), ("Living room", 3)] {
    throttle(tab, room, notches)
    settle(tab)
  }

  tab.click("Cooler water")
  settle(tab)
  expect text(tab, ".water, .elapsed") == "41° | 7 h 20 min"
  expect text(tab, ".notch") == "Valve 5 | Valve 8 | Valve 2 | Valve 8"
  expect text(tab, ".room .air") == "21.5° | 22.1° | 22.5° | 19.0°"

  tab.click("Hand over")
  expect text(tab, ".outcome h2") == "Balanced" and text(tab, ".timing").starts_with("★ You")
  expect text(tab, ".own dt, .own dd") == "Your valves | 41° | 22.2 kWh a day"
  expect text(tab, ".entry:first-child > *") == "All valves wide open | 50° | 33.2 kWh a day"
}

test "a starred job can beat the expert's water" {
  set_time_limit(2m)
  tab = open_tab("/?call-out=13")
  for (room, notch) in [
    ("Kitchen", 6), ("Dining room", 6), ("Nursery", 1), ("Bedroom", 4), ("Bathroom", 5),
  ] {
    throttle(tab, room, 8 - notch)
    settle(tab)
  }

  click_times(tab, "Cooler water", 4)
  expect text(tab, ".water") == "38°"
  tab.click("Hand over")
  expect text(tab, ".outcome h2") == "Balanced" and text(tab, ".timing").starts_with("★ You")
  expect tab.count(css(".held-back")) == 0
  expect text(tab, ".entry dt, .entry .bar")
    .ends_with("Your valves | 38° | An expert's valves | 39°")
}

test "a rushed bakery earns the tick, and leads on to the first call-out with no question" {
  set_time_limit(2m)
  tab = open_tab("/")
  visit_house(tab, :bakery)
  for room, name in tab.texts(css(".room h3")) { throttle(tab, name, 8 - bakery_valves()[room]) }
  click_times(tab, "Cooler water", 4)
  tab.click("Hand over")
  expect text(tab, ".outcome h2, .timing") == "Balanced | You made 8 adjustments too early."
  tab.click("Next house")
  expect text(tab, ".job-card h2") == "Call-out 1" and not tab.is_visible("Discard")
  expect text(tab, "[role=tab]") == "Wren Cottage | 14 Alder Road | The Old Bakery ✓ | Call-out"
}

test "time that passes in one tab closes another's debrief" {
  (first, second) = (open_tab("/"), open_tab("/"))
  first.click("Hand over")
  expect first.is_visible("Back to the valves")
  second.click("15 min")
  wait(1s)
  expect not first.is_visible("Back to the valves")
  for tab in [first, second] { expect text(tab, ".elapsed") == "0 h 15 min" }
}

// This is just what an earlier build wrote.
const earlier_progress = `{"address":"townhouse","call_out_number":1,"records":[`
  + `["semi",{"moves":[],"award":"flawless"}],`
  + `["townhouse",{"moves":[{"turn":[0,4]}],"award":"balanced"}]],"revision":7}`

const earlier_waited =
  `{"stamp":{"revision":7,"address":"townhouse","call_out_number":1},"waits":[{"wait":12}]}`

test "an earlier build's work and awards open as they were, with the time that belongs to them" {
  (revision, elapsed) = each(("7", "1 h 00 min"), ("6", "0 h 00 min"))
  tab = open_saved_text(earlier_progress, waited: earlier_waited.replace("7", revision))
  expect text(tab, "[role=tab]") == "Wren Cottage | 14 Alder Road ★ | The Old Bakery ✓ | Call-out"
  expect text(tab, "[role=tab][aria-selected=true]") == "The Old Bakery ✓"
  expect text(tab, ".elapsed, .settling, [aria-label=Kitchen] .notch")
    == "{elapsed} | Not settled | Valve 4"
}

test "work and time are saved in the words that an earlier build reads" {
  // Going to the cottage and back makes two more revisions.
  tab = open_saved_text(earlier_progress.replace("7", "5"))
  for address in [Address.cottage, :bakery] { visit_house(tab, address) }
  tab.click("1 hour")
  wait(1s)
  expect read_save(tab) == earlier_progress
  expect tab.stored(:local, "waited") == earlier_waited
}

test "with the storage full, the page says so, and keeps the work and its time through a visit" {
  tab = open_tab("/")
  tab.set_storage_full(true)
  throttle(tab, "Kitchen", 1)
  tab.click("15 min")
  wait(1s)
  expect tab.is_visible("Your changes couldn't be saved on this device.")
  for address in [Address.alder_road, :cottage] { visit_house(tab, address) }
  expect text(tab, ".elapsed, [aria-label=Kitchen] .notch") == "0 h 15 min | Valve 7"
}
