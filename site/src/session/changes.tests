// The questions that a trainee can be asked, and the changes that he can make, for tests to try in
// every pair.
import test_tabs { BrowserTab }
import ../steps { clip, fit, throttle, visit_house }

pub type Question = link | start_over | new_house

pub fn ask(question: Question, tab: BrowserTab) {
  match question {
    :link => tab.visit("/?call-out=12")
    :start_over => tab.click("Start over")
    :new_house => tab.click("New house")
  }
}

pub fn agree_to(question: Question, tab: BrowserTab) {
  ask(question, tab)
  tab.click("Discard")
}

// What he can do to the work in a call-out that has some, apart from handing it over or waiting.
pub type Change =
  | link
  | other_house
  | start_over
  | new_house
  | valve
  | water
  | radiator
  | thermometer

pub fn make(change: Change, tab: BrowserTab) {
  match change {
    :link => agree_to(:link, tab)
    :other_house => visit_house(tab, :alder_road)
    :start_over => agree_to(:start_over, tab)
    :new_house => agree_to(:new_house, tab)
    :valve => throttle(tab, "Bathroom", 1)
    :water => tab.click("Cooler water")
    :radiator => fit(tab, "Kitchen", "8000 W")
    :thermometer => clip(tab, "Kitchen flow")
  }
}
