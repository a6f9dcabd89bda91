// Saved work for a page test to start from. These write the browser's storage, and press nothing.
import json
import test_tabs { BrowserTab, open_blank_tab }
import ./rules/progress { Address, Progress, Record }
import ./rules/samples { bakery_valves }
import ./rules/valve { Notch }

// Opens the page in a browser that already has this save.
pub fn open_saved(saved: Progress, address: Str = "/") -> BrowserTab {
  open_saved_text(json.encode(saved), address: address)
}

// Text stands for an older or a damaged save, which today's types might not write.
pub fn open_saved_text(saved: Str, waited: Str? = none, address: Str = "/") -> BrowserTab {
  tab = open_blank_tab()
  overwrite_save(tab, saved)
  if waited is some(time) { tab.store(:local, "waited", time) }
  tab.visit(address)
  tab
}

// An open page takes this for another tab's change.
pub fn overwrite_save(tab: BrowserTab, saved: Str, is_heard: Bool = true) {
  tab.store(:local, "progress", saved, is_heard: is_heard)
}

pub fn read_save(tab: BrowserTab) -> Text {
  tab.stored(:local, "progress") else panic("the work was saved")
}

// The save of a trainee who made no adjustment too early. `fit` has the room and watts of each new
// radiator. He set the water last, and didn't wait after it.
pub fn patient_work(
  address: Address,
  fit: [(Str, Int)] = [],
  notches: [Notch] = [],
  water: Int = 40,
) -> Progress {
  var saved = Progress { address }
  rooms = copy saved.job().visit.home.rooms
  for (name, watts) in fit {
    room = rooms.find_where(it => it.name == name) else panic("the house has that room")
    saved.note(:fit(room, watts))
    saved.note(:wait(100))
  }

  for room, notch in notches {
    saved.note(:turn(room, notch))
    saved.note(:wait(100))
  }

  saved.note(:set_water(water))
  saved
}

// The same at the bakery, with the expert's valves unless the loft's is given.
pub fn patient_bakery(fit: [(Str, Int)] = [], loft_notch: Notch = 4, water: Int = 40) -> Progress {
  patient_work(:bakery, fit: fit, notches: bakery_valves(loft_notch), water: water)
}

// The save of a trainee who's at the cottage, and has this record for call-out 12.
pub fn with_call_out_12(record: Record) -> Progress {
  var saved = Progress { call_out_number: 12 }
  saved.records[:call_out] = record
  saved
}

pub const some_work = Record { moves: [:turn(0, 3)] }
pub const an_award = Record { award: :one_star }
