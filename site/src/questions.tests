// The questions that are asked before work is discarded.
import test_tabs { BrowserTab, open_tab, wait }
import ./rules/call_out
import ./rules/progress { Progress }
import ./saves { open_saved, overwrite_save, patient_work, read_save }
import ./steps { Change, make, text, throttle, wait_three_steps }

with test_tabs

type Question = link | start_over | new_house

fn ask(question: Question, tab: BrowserTab) {
  match question {
    :link => tab.visit("/?call-out=12")
    :start_over => tab.click("Start over")
    :new_house => tab.click("New house")
  }
}

fn alerts(tab: BrowserTab) -> Text { text(tab, "main [role=alert]") }

test "time in another tab withdraws no question, any change does, and a link never fails unsaid" {
  set_time_limit(3m)
  (question, change) = (each(Question.all), each(Change.all))
  other = open_tab("/?call-out=37")
  throttle(other, "Kitchen", 1)
  asking = open_tab("/")
  ask(question, asking)

  other.click("1 hour")
  wait_three_steps()
  expect asking.is_visible("Discard") and text(asking, ".elapsed") == "0 h 15 min"

  make(change, other)
  expect not asking.is_visible("Discard")
  expect text(asking, ".workbench") == text(other, ".workbench")
  if question == :link and text(asking, ".job-card h2") != "Call-out 12" {
    expect alerts(asking).starts_with("Call-out 12 wasn't opened")
  } else {
    expect alerts(asking) == ""
  }
}

test "a link that has been answered says nothing of a later change" {
  other = open_tab("/?call-out=37")
  throttle(other, "Kitchen", 1)
  asking = open_tab("/?call-out=12")
  asking.click(each("Cancel", "Discard"))
  make(:other_house, other)
  expect alerts(asking) == ""
}

test "a yes that comes just after another tab's change discards nothing, and the link says so" {
  tab = open_tab("/?call-out=37")
  throttle(tab, "Kitchen", 1)
  earlier = read_save(tab)
  throttle(tab, "Kitchen", 1)
  ask(:link, tab)
  overwrite_save(tab, earlier, is_heard: false)
  tab.click("Discard")
  expect text(tab, "[aria-label=Kitchen] .notch, .job-card h2") == "Valve 7 | Call-out 37"
  expect alerts(tab).starts_with("Call-out 12 wasn't opened")
}

test "the debrief's question outlasts another tab's wait, but not its hand-over" {
  set_time_limit(2m)
  expert = call_out.visit(1).expert
  asking = open_saved(patient_work(:call_out, notches: expert.notches, water: expert.water))
  other = open_tab("/")
  asking.click("Hand over")
  asking.click("Next house")
  other.click("15 min")
  wait(1s)
  asking.click("Discard")
  expect text(other, ".elapsed, .job-card h2") == "0 h 00 min | Call-out 2"

  throttle(other, "Kitchen", 1)
  ask(:new_house, asking)
  expect asking.is_visible("Discard")
  other.click("Hand over")
  expect not asking.is_visible("Discard")
}

test "a new house warns that the work goes, and a link brings the house back" {
  tab = open_tab("/?call-out=37")
  as_found = tab.screen()
  throttle(tab, "Kitchen", 1)
  tab.click("New house")
  expect tab.is_visible("Discard your work on this house?")
  expect tab.is_visible("You can't get the work back, and any award goes with it.")
  tab.click("Discard")
  tab.visit("/?call-out=37")
  expect tab.screen() == as_found
}

// What each warning tells him that he'll find if he comes back.
fn says_award_stays(warning: Str) -> Bool {
  match warning {
    "You keep any award that it has earned." => true
    "You can't get the work back, and any award goes with it." => false
    "This link opens call-out 12 in its place. Any award goes with the work." => false
    else => panic("a new warning has to be checked against what a yes does")
  }
}

test "after any yes the house is there to come back to, less just what he was warned of" {
  number = each(1, 37, 9999)
  as_found = text(open_tab("/?call-out={number}", browser: "new"), ".workbench")
  var saved = Progress { address: :call_out, call_out_number: number }
  saved.note(:turn(0, 3))
  saved.earn(:one_star)
  tab = open_saved(saved)

  ask(each(Question.all), tab)
  keeps_award = says_award_stays(text(tab, "dialog p"))
  tab.click("Discard")
  tab.visit("/?call-out={number}")
  expect text(tab, ".workbench") == as_found and not tab.is_visible("Discard")
  expect text(tab, ".medal") == if keeps_award { "★" } else { "" }
}
