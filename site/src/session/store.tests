// What the browser keeps, and what opens from it.
import json
import test_tabs { css, open_tab, wait }
import ../rules/progress { Address }
import ../saves { open_saved_text, overwrite_save, patient_bakery, read_save }
import ../steps { clip, look_at_debrief, rush_the_cottage, text, throttle, visit_house }

with test_tabs

test "a job that's half done survives a reload, and a visit to another house" {
  tab = open_tab("/")
  clip(tab, "Bedroom return")
  rush_the_cottage(tab)
  tab.click("15 min")
  wait(1s)
  before = tab.screen()

  tab.reload()
  expect tab.screen() == before
  visit_house(tab, :bakery)
  expect tab.count(css(".room")) == 8 and text(tab, ".elapsed") == "0 h 00 min"
  visit_house(tab, :cottage)
  expect tab.screen() == before
}

test "the page works when nothing can be saved" {
  tab = open_tab("/")
  tab.set_storage_full(true)
  throttle(tab, "Kitchen", 2)
  visit_house(tab, :alder_road)
  expect tab.count(css(".room")) == 6
  visit_house(tab, :cottage)
  expect text(tab, ".notch") == "Valve 8 | Valve 6 | Valve 8 | Valve 8"
}

test "with the storage full, the page says so, and keeps the work and its time through a visit" {
  tab = open_tab("/")
  tab.set_storage_full(true)
  throttle(tab, "Kitchen", 1)
  tab.click("15 min")
  wait(1s)
  expect tab.is_visible("Your changes couldn't be saved on this device.")
  for address in [Address.alder_road, :cottage] { visit_house(tab, address) }
  expect text(tab, ".elapsed, [aria-label=Kitchen] .notch") == "0 h 15 min | Valve 7"
}

// This is just what an earlier build wrote.
const earlier_progress = `{"address":"townhouse","call_out_number":1,"records":[`
  + `["semi",{"moves":[],"award":"flawless"}],`
  + `["townhouse",{"moves":[{"turn":[0,4]}],"award":"balanced"}]],"revision":7}`

const earlier_waited =
  `{"stamp":{"revision":7,"address":"townhouse","call_out_number":1},"waits":[{"wait":12}]}`

test "an earlier build's work and awards open as they were, with the time that belongs to them" {
  (revision, elapsed) = each(("7", "1 h 00 min"), ("6", "0 h 00 min"))
  tab = open_saved_text(earlier_progress, waited: earlier_waited.replace("7", revision))
  expect text(tab, "[role=tab]") == "Wren Cottage | 14 Alder Road ★ | The Old Bakery ✓ | Call-out"
  expect text(tab, "[role=tab][aria-selected=true]") == "The Old Bakery ✓"
  expect text(tab, ".elapsed, .settling, [aria-label=Kitchen] .notch")
    == "{elapsed} | Not settled | Valve 4"
}

test "work and time are saved in the words that an earlier build reads" {
  // Going to the cottage and back makes two more revisions.
  tab = open_saved_text(earlier_progress.replace("7", "5"))
  for address in [Address.cottage, :bakery] { visit_house(tab, address) }
  tab.click("1 hour")
  wait(1s)
  expect read_save(tab) == earlier_progress
  expect tab.stored(:local, "waited") == earlier_waited
}

test "a star that was earned with the loft held back, before that cost anything, is kept" {
  held_back = json.encode(patient_bakery(loft_notch: 1, water: 40))
  tab = open_saved_text(held_back.replace("unearned", "flawless"))
  look_at_debrief(tab)
  expect text(tab, ".medal") == "★"
}

test "saved text can't put a valve between notches or past its end, or in a missing room" {
  (turn, notch) = each(("0,3", 3), ("0,2.5", 8), ("0,9", 8), ("4,3", 8))
  tab = open_saved_text(`{"records":[["cottage",{"moves":[{"turn":[` + turn + `]}]}]]}`)
  expect text(tab, ".notch") == "Valve {notch} | Valve 8 | Valve 8 | Valve 8"
}

test "saved work that can't be read opens as a new page" {
  tab = open_tab("/")
  as_new = tab.screen()
  tab.click("15 min")
  wait(1s)
  throttle(tab, "Kitchen", 1)
  overwrite_save(tab, `{"records":[["semi",{"award":"flawless"}],["cottage",3]]}`)
  tab.reload()
  expect tab.screen() == as_new
}
