import test_tabs { css, in_row, open_tab, wait }
import ../rules/samples { AnyHouse }
import ../saves { open_saved, patient_bakery }
import ../steps {
  cells, click_times, row, rush_the_cottage, settle, text, throttle, visit_house, wait_three_steps,
}

with test_tabs

test "a house that's handed over untouched has a bedroom short of water" {
  tab = open_tab("/")
  tab.click("Hand over")
  expect text(tab, ".outcome h2") == "Someone will be cold tonight"
  expect text(tab, ".outcome p")
    == "1 room will settle needlessly cold. You left the water at 42°, and the goal was 41° or cooler."
  expect text(tab, ".figure") == "50°"
  expect cells(tab, ".room-table", 3) == "247 L/h | 178 L/h | 322 L/h | 27 L/h"
  expect cells(tab, ".room-table", 6) == "Warm | Warm | Warm | Short of water"
  expect tab.count(css(".unsettled")) == 0
}

test "good settings succeed even while the bedroom is still cold" {
  tab = open_tab("/")
  expect text(tab, ".goal strong") == "41° or cooler"
  rush_the_cottage(tab)
  expect text(tab, ".cold .air") == "16.8°"
  tab.click("Hand over")
  expect text(tab, ".outcome h2") == "Balanced"
  expect tab.count(css(".unsettled")) == 1
  expect cells(tab, ".room-table", 2) == "4 | 3 | 2 | 8"
  expect cells(tab, ".room-table", 4) == "21.6° | 20.8° | 22.8° | 19.6°"
  expect cells(tab, ".room-table", 5) == "21° | 20° | 22° | 19°"
  expect text(tab, ".figure") == "40°"
}

test "the trainee's valves are compared with a novice's and an expert's" {
  tab = open_tab("/")
  throttle(tab, "Bathroom", 6)
  click_times(tab, "Hotter water", 3)
  tab.click("Hand over")
  expect text(tab, ".bar") == "50° | 42° | 40°"
  expect tab.attribute(css(".own .bar"), "style") == "width: 70%;"
  expect text(tab, ".use") == "33.2 kWh a day | 23.8 kWh a day | 20.8 kWh a day"
}

test "heating the house up, and turning it down on the way out, fools nobody" {
  tab = open_tab("/")
  click_times(tab, "Hotter water", 8)
  settle(tab)
  tab.click("Hand over")
  expect text(tab, ".outcome h2") == "Warm, but running hot"

  tab.click("Back to the valves")
  click_times(tab, "Cooler water", 9)
  expect tab.count(css(".cold")) == 0
  tab.click("Hand over")
  expect text(tab, ".outcome h2") == "Someone will be cold tonight"
}

test "a closed valve passes nothing, and no water is hot enough" {
  tab = open_tab("/")
  throttle(tab, "Kitchen", 8)
  tab.click("Hand over")
  expect text(tab, ".figure, .own .bar") == "None | over 60°"
  expect row(tab, ".room-table", "Kitchen") == "Kitchen | 0 | 0 L/h | 8.5° | 20° | Left shut off"
}

test "a valve that's barely open can leave no water hot enough, too" {
  tab = open_tab("/")
  throttle(tab, "Living room", 7)
  tab.click("Hand over")
  expect text(tab, ".figure, .lowest .note") == "None | Even 60° leaves a room cold."
}

test "handing over stops the clock, and Escape goes back to the job" {
  tab = open_tab("/")
  tab.click("1 hour")
  wait_three_steps()
  tab.click("Hand over")
  wait(5s)
  tab.press("escape")
  expect tab.count(css(".outcome")) == 0
  expect text(tab, ".elapsed") == "0 h 15 min"
}

test "the bakery is balanced although its loft is cold, and the radiator gets the blame" {
  tab = open_tab("/")
  visit_house(tab, :bakery)
  steps.rush_the_bakery(tab)
  click_times(tab, "Cooler water", 4)
  tab.click("Hand over")
  expect text(tab, ".outcome h2") == "Balanced"
  expect cells(tab, ".room-table", 6) == "Warm | ".repeat(7) + "Radiator too small, not your fault"

  // By hand, 1700 W × (26 / 50)^1.3 is 727 W.
  expect text(tab, ".sizing").starts_with("The loft loses 780 W, and its radiator gives 727 W")
}

test "with water above the goal, the bakery's cold loft doesn't make it a cold house" {
  tab = open_tab("/")
  visit_house(tab, :bakery)
  steps.rush_the_bakery(tab)
  tab.click("Hand over")
  expect text(tab, ".outcome h2") == "Warm, but running hot"
  expect cells(tab, ".room-table", 6) == "Warm | ".repeat(7) + "Radiator too small, not your fault"
}

test "of the bakery's three cold rooms, the loft isn't counted against the trainee" {
  tab = open_tab("/")
  visit_house(tab, :bakery)
  expect text(tab, ".cold h3") == "Living room | Nursery | Loft"
  tab.click("Hand over")
  expect text(tab, ".outcome p").starts_with("2 rooms will settle needlessly cold.")
  expect text(tab, ".room-table .danger") == "Short of water | Short of water"
  expect text(tab, ".lowest .note") == "Undersized radiators aren't counted."
}

test "water that no balance could work with is blamed, and the valves only where they're wrong" {
  tab = open_tab("/")
  visit_house(tab, :alder_road)
  click_times(tab, "Cooler water", 24)
  tab.click("Hand over")
  expect cells(tab, ".room-table", 5) == "20° | 21° | 21° | 22° | 20° | 19°"
  expect cells(tab, ".room-table", 6)
    == "Water too cool | Water too cool | Short of water, and water too cool | "
      + "Water too cool | Left shut off | Short of water, and water too cool"
}

test "shutting the undersized loft fails at any water, so there's no lowest water to show" {
  tab = open_tab("/")
  visit_house(tab, :bakery)
  steps.rush_the_bakery(tab)
  throttle(tab, "Loft", 4)
  tab.click("Hand over")
  expect text(tab, ".outcome h2") == "Someone will be cold tonight"
  expect text(tab, ".figure, .lowest .note") == "None | A radiator is shut off."
  expect text(tab, ".own dd") == "over 60°"

  // The job card mustn't let him think that this meets the goal.
  tab.click("Back to the valves")
  expect text(tab, ".goal").starts_with("Leave every radiator on")
}

test "the untouched cottage at 39° has one cold room, and both causes are named" {
  tab = open_tab("/")
  click_times(tab, "Cooler water", 3)
  tab.click("Hand over")
  expect text(tab, ".outcome p").starts_with("1 room will settle needlessly cold.")
  expect cells(tab, ".room-table", 4).ends_with("| 16.0°")
  expect cells(tab, ".room-table", 6) == "Warm | Warm | Warm | Short of water, and water too cool"
  expect text(tab, ".room-table .danger") == "Short of water, and water too cool"
}

test "holding the loft back costs the star, and nothing else" {
  set_time_limit(2m)
  (loft, air) = each((1, "14.3°"), (2, "15.0°"))
  tab = open_saved(patient_bakery(loft_notch: loft, water: 40))
  expect text(tab, ".goal").ends_with("and give any undersized radiator its fair share of water.")
  tab.click("Hand over")
  expect text(tab, ".outcome h2, .timing, .figure") == "Balanced | 39°"
  expect cells(tab, ".room-table", 6) == "Warm | ".repeat(7) + "Radiator too small, not your fault"
  expect text(tab, ".outcome .held-back")
    == "The loft's radiator is too small, which isn't your fault. "
      + "But as the valves stand it settles at {air}, where a fair share of water gives 15.8°."
  tab.click("Back to the valves")
  expect text(tab, ".medal") == "✓"
}

test "a loft that's near its share or shut off gets no word of a fair share" {
  set_time_limit(2m)
  (loft, last_row, medal) =
    each((3, "15.6° | Radiator too small, not your fault", "★"), (0, "8.0° | Left shut off", ""))
  tab = open_saved(patient_bakery(loft_notch: loft, water: 40))
  tab.click("Hand over")
  expect text(tab, ".room-table td:nth-child(4), .room-table .status").ends_with(last_row)
  expect not text(tab, ".debrief").contains("fair share")
  tab.click("Back to the valves")
  expect text(tab, ".medal") == medal
}

test "a room that's held back is named whatever the outcome" {
  set_time_limit(2m)
  (water, headline) = each((34, "Someone will be cold tonight"), (44, "Warm, but running hot"))
  tab = open_saved(patient_bakery(loft_notch: 2, water: water))
  tab.click("Hand over")
  expect text(tab, ".outcome h2") == headline and tab.count(css(".held-back")) == 1
  if water == 34 {
    expect text(tab, ".held-back").ends_with("at 13.5°, where a fair share of water gives 14.1°.")
  }
}

test "the electricity for valves that hold a room back says so" {
  set_time_limit(2m)
  loft = each(1, 4)
  tab = open_saved(patient_bakery(loft_notch: loft, water: 40))
  tab.click("Hand over")
  expect tab.texts(css(".use")).map(it => it.contains("held back")) == [false, loft == 1, false]
  if loft == 1 {
    expect text(tab, ".own .use") == "31.8 kWh a day with a room held back"
  }
}

test "the longest findings aren't cut off on a phone" {
  set_time_limit(2m)
  tab = open_tab("/")
  tab.resize(360, 740)
  visit_house(tab, :bakery)
  click_times(tab, "Cooler water", 6)
  tab.click("Hand over")
  section = tab.bounding_box(css(".room-table"))
  for (room, words) in [("Living room", "and water too cool"), ("Loft", "not your fault")] {
    status = in_row(room, css(".status"))
    expect tab.texts(status).join(" | ").ends_with(words)
    finding = tab.bounding_box(status)
    expect finding.x + finding.width <= section.x + section.width
  }
}

test "a room that's held back as it's found isn't put down to his valves" {
  tab = open_tab("/?call-out=109")
  tab.click("Hand over")
  expect text(tab, ".outcome .held-back")
    == "The living room's radiator is too small, which isn't your fault. "
      + "But as the valves stand it settles at 17.1°, where a fair share of water gives 17.8°."
  expect tab.texts(in_row("Guest room", css(".status"))) == ["Short of water"]
  expect text(tab, ".own .bar") == "45°"
    and text(tab, ".own .use").ends_with("with a room held back")
}

test "in any untouched house, a held-back room only gets him told that it isn't his fault" (
  sample: AnyHouse,
) {
  set_time_limit(2m)
  job = Job(sample.visit())
  for room in job.held_back_rooms() {
    (earlier, later) = held_back_note(job, room).lower_ascii().cut_text("isn't your fault")
    expect not earlier.contains("you") and later is some(rest) and not rest.contains("you")
  }
}
