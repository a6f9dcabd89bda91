import test_tabs { BrowserTab, css, in_row, open_tab }
import ../saves { open_saved, patient_bakery, patient_work }
import ../steps { text }

with test_tabs

// Where a room settles, and its finding.
fn room_row(tab: BrowserTab, room: Str) -> Text {
  tab.texts(in_row(room, css(".room-table td:nth-child(4), .room-table .status"))).join(" | ")
}

test "with 3500 W in the loft, nothing is said of an undersized radiator" {
  set_time_limit(2m)
  tab = open_saved(patient_bakery(fit: [("Loft", 3500)], water: 40))
  tab.click("Hand over")
  expect room_row(tab, "Loft") == "19.5° | Warm"
  expect text(tab, ".outcome h2, .wrong-radiator, .figure") == "Balanced | 39°"
  said = text(tab, ".debrief").lower_ascii()
  for words in ["undersized", "too small", "big enough", "bigger"] {
    expect not said.contains(words)
  }
}

test "with the right size, a cold loft is put down to its valve or the water" {
  set_time_limit(2m)
  (notch, water, loft, lowest) = each(
    (4, 40, "18.7° | Short of water", "41°"),
    (5, 40, "19.2° | Warm", "40°"),
    (5, 39, "18.8° | Water too cool", "40°"),
  )
  tab = open_saved(patient_bakery(fit: [("Loft", 3000)], loft_notch: notch, water: water))
  tab.click("Hand over")
  expect room_row(tab, "Loft") == loft
  expect text(tab, ".wrong-radiator, .figure, .entry:last-child .bar") == "{lowest} | 40°"
}

test "a radiator that's too small is named whatever the outcome, and the goal stays" {
  set_time_limit(2m)
  (notch, water, loft, outcome, lowest) = each(
    (5, 40, "18.2° | New radiator too small", "Someone will be cold tonight", "42°"),
    (5, 43, "19.4° | Warm", "Warm, but running hot", "42°"),
    (0, 40, "8.0° | Left shut off", "Someone will be cold tonight", "None"),
  )
  tab = open_saved(patient_bakery(fit: [("Loft", 2500)], loft_notch: notch, water: water))
  expect text(tab, ".goal strong") == "40° or cooler"
  tab.click("Hand over")
  expect room_row(tab, "Loft") == loft
  expect text(tab, ".outcome h2, .figure") == "{outcome} | {lowest}"
  expect text(tab, ".outcome .wrong-radiator")
    == "With 2500 W in the loft, no valves can meet the goal. Fit 3000 W."
  summary = text(tab, ".outcome h2 + p")
  expect summary.starts_with("1 room will settle needlessly cold.") == (water == 40)
  expect summary.ends_with("the goal was 40° or cooler.")
}

test "a radiator that's too big or needless is named, and the job is still balanced" {
  set_time_limit(2m)
  (watts, nursery, air, note) = each(
    (4000, 1900, "20.2°", ""),
    (4500, 1900, "20.7°", "The loft didn't need 4500 W. 3000 W would do."),
    (3500, 2500, "19.5°", "The nursery's radiator was big enough. Balancing would have done."),
  )
  tab = open_saved(patient_bakery(fit: [("Loft", watts), ("Nursery", nursery)], water: 40))
  tab.click("Hand over")
  expect text(tab, ".outcome h2") == "Balanced" and room_row(tab, "Loft") == "{air} | Warm"
  expect text(tab, ".outcome .wrong-radiator") == note
}

test "every wrong radiator is named, in the order of the rooms" {
  set_time_limit(2m)
  tab = open_saved(patient_bakery(fit: [("Loft", 8000), ("Dining room", 3000)], water: 40))
  tab.click("Hand over")
  expect text(tab, ".outcome .wrong-radiator")
    == "The dining room's radiator was big enough. Balancing would have done. | "
      + "The loft didn't need 8000 W. 3000 W would do."
}

test "no radiator makes up for the cottage bedroom's lack of water" {
  tab = open_saved(patient_work(:cottage, fit: [("Bedroom", 8000)], water: 41))
  tab.click("Hand over")
  expect room_row(tab, "Bedroom") == "17.9° | Short of water"
  expect text(tab, ".outcome .wrong-radiator")
    == "The bedroom's radiator was big enough. Balancing would have done."
}

test "a needless radiator lowers the expert's water, and not the goal" {
  set_time_limit(2m)
  tab = open_saved(
    patient_work(:cottage, fit: [("Bedroom", 4000)], notches: [4, 3, 2, 5], water: 41)
  )
  tab.click("Hand over")
  expect room_row(tab, "Bedroom") == "20.1° | Warm"
  expect text(tab, ".outcome h2, .entry:last-child .bar") == "Balanced | 39°"
  expect text(tab, ".outcome h2 + p").ends_with("the goal was 41° or cooler.")
  expect text(tab, ".outcome .wrong-radiator")
    == "The bedroom's radiator was big enough. Balancing would have done."
}

test "a new radiator that's too small doesn't get a starved room blamed on the water" {
  set_time_limit(2m)
  both = "Short of water, and water too cool"
  (water, dining, living, nursery) = each(
    (44, "Warm", "20.7° | Short of water", "16.9° | Short of water"),
    (40, "Warm", "19.2° | Short of water", "15.8° | Short of water"),
    (38, "20.5° | Water too cool", "18.5° | {both}", "15.3° | {both}"),
  )
  tab = open_tab("/")
  steps.visit_house(tab, :bakery)
  steps.fit(tab, "Loft", "2000 W")
  steps.click_times(tab, "Cooler water", 44 - water)
  tab.click("Hand over")
  expect room_row(tab, "Dining room").ends_with(dining)
  expect (room_row(tab, "Living room"), room_row(tab, "Nursery")) == (living, nursery)
  expect text(tab, ".outcome .wrong-radiator").ends_with("Fit 3000 W.")
  expect text(tab, ".entry:last-child .bar") == "45°"
  if water == 44 {
    expect room_row(tab, "Loft") == "18.2° | New radiator too small"
    expect tab.count(css(".room-table .status", text: "Warm")) == 5
    expect text(tab, ".outcome h2 + p").starts_with("3 rooms will settle needlessly cold.")
  }
}

test "a radiator that's fitted behind a closed valve unsettles nothing, and is still needless" {
  tab = open_tab("/")
  steps.visit_house(tab, :alder_road)
  steps.fit(tab, "Study", "3000 W")
  expect text(tab, ".settling") == "Settled"
  steps.throttle(tab, "Kitchen", 1)
  tab.click("Hand over")
  expect steps.cells(tab, ".timeline", 3) == "House had settled | House had settled"
  expect room_row(tab, "Study") == "8.5° | Left shut off"
  expect text(tab, ".outcome .wrong-radiator")
    == "The study's radiator was big enough. Balancing would have done."
}
