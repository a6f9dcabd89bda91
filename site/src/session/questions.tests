// The questions that are asked before work is discarded. withdrawal.tests has what another tab does
// to them.
import test_tabs { BrowserTab, css, open_tab, wait }
import ../rules/call_out
import ../rules/progress { Progress }
import ../saves { an_award, open_saved, some_work, with_call_out_12 }
import ../steps {
  click_times, clip, heading, look_at_debrief, rush_the_cottage, selected, text, throttle,
  visit_house, wait_three_steps,
}
import ./changes { Question, ask }

with test_tabs

test "starting over asks first, and keeps the award" {
  tab = open_tab("/")
  expect tab.is_disabled("Start over")
  rush_the_cottage(tab)
  tab.click("Hand over")
  tab.click("Back to the valves")
  tab.click("Start over")
  tab.press("escape")
  expect text(tab, ".water") == "41°"

  tab.click("Start over")
  tab.click("Discard")
  expect text(tab, ".water, .notch") == "42° | Valve 8 | Valve 8 | Valve 8 | Valve 8"
  tab.click("Hand over")
  expect not tab.is_visible("Next house")
  tab.click("Back to the valves")
  expect text(tab, ".medal") == "✓"
}

fn hand_over_a_balanced_call_out(tab: BrowserTab) {
  visit = call_out.visit(1)
  visit_house(tab, :call_out)
  for index, room in visit.home.rooms { throttle(tab, room.name, 8 - visit.expert.notches[index]) }
  click_times(tab, "Cooler water", 3)
  tab.click("Hand over")
}

test "going on from a call-out asks first, since its work and award would go" {
  tab = open_tab("/")
  hand_over_a_balanced_call_out(tab)
  work = text(tab, ".medal, .room h3, .notch")
  tab.click("Next house")
  expect tab.is_visible("Discard")
  tab.click("Cancel")
  tab.click("Back to the valves")
  tab.reload()
  expect text(tab, ".medal, .room h3, .notch") == work

  tab.click("Hand over")
  tab.click("Next house")
  tab.click("Discard")
  expect text(tab, ".medal, .outcome") == "" and tab.is_disabled("Start over")
}

test "a new house asks first, even if an award is all that would go" {
  tab = open_tab("/")
  hand_over_a_balanced_call_out(tab)
  tab.click("Back to the valves")
  tab.click("Start over")
  tab.click("Discard")
  tab.click("New house")
  expect tab.is_visible("Discard")
  tab.click("Cancel")
  expect text(tab, ".medal") == "✓"
}

test "handing over an untouched house leaves no work to discard" {
  tab = open_tab("/")
  visit_house(tab, :call_out)
  look_at_debrief(tab)
  expect tab.is_disabled("Start over")
  tab.click("New house")
  expect not tab.is_visible("Discard")
}

test "a link asks before it discards work or an award, and then opens the house as it's found" {
  tab = open_saved(with_call_out_12(each(some_work, an_award)), address: "/?call-out=37")
  expect tab.is_visible("Discard your work on call-out 12?")
  expect tab.is_visible("This link opens call-out 37 in its place. Any award goes with the work.")
  tab.click("Discard")
  expect text(tab, ".medal") == "" and tab.is_disabled("Start over")
  expect tab.screen() == open_tab("/?call-out=37", browser: "new").screen()
}

test "without a yes, a link changes nothing and doesn't ask again" {
  (record, medal, valve) = each((some_work, "", "Valve 3"), (an_award, "★", "Valve 8"))
  tab = open_saved(with_call_out_12(record), address: "/?call-out=37")
  expect tab.is_visible("Discard")
  if each(true, false) { tab.click("Cancel") } else { tab.reload() }
  expect selected(tab) == "Wren Cottage" and not tab.is_visible("Discard")
  tab.reload()
  visit_house(tab, :call_out)
  expect heading(tab) == "Call-out 12"
  expect text(tab, ".medal") == medal and tab.texts(css(".notch"))[0] == valve
}

test "time alone is work, which counts once, and goes with a yes" {
  tab = open_tab("/?call-out=37")
  tab.click("15 min")
  wait(1s)
  tab.reload()
  for label in ["New house", "Start over"] {
    tab.click(label)
    tab.click("Cancel")
  }

  tab.visit("/?call-out=12")
  tab.click("Cancel")
  expect text(tab, ".elapsed") == "0 h 15 min"

  // A thermometer is clipped on while the clock runs.
  tab.click("1 hour")
  wait_three_steps()
  clip(tab, "Kitchen flow")
  wait(1s)
  tab.reload()
  expect text(tab, ".elapsed") == "1 h 15 min"

  tab.click("Start over")
  tab.click("Discard")
  tab.reload()
  expect text(tab, ".elapsed") == "0 h 00 min" and tab.is_disabled("Start over")
}

test "a new house warns that the work goes, and a link brings the house back" {
  tab = open_tab("/?call-out=37")
  as_found = tab.screen()
  throttle(tab, "Kitchen", 1)
  tab.click("New house")
  expect tab.is_visible("Discard your work on this house?")
  expect tab.is_visible("You can't get the work back, and any award goes with it.")
  tab.click("Discard")
  tab.visit("/?call-out=37")
  expect tab.screen() == as_found
}

// What each warning tells him that he'll find if he comes back.
fn says_award_stays(warning: Str) -> Bool {
  match warning {
    "You keep any award that it has earned." => true
    "You can't get the work back, and any award goes with it." => false
    "This link opens call-out 12 in its place. Any award goes with the work." => false
    else => panic("a new warning has to be checked against what a yes does")
  }
}

test "after any yes the house is there to come back to, less just what he was warned of" {
  number = each(1, 37, 9999)
  as_found = text(open_tab("/?call-out={number}", browser: "new"), ".workbench")
  var saved = Progress { address: :call_out, call_out_number: number }
  saved.note(:turn(0, 3))
  saved.earn(:one_star)
  tab = open_saved(saved)

  ask(each(Question.all), tab)
  keeps_award = says_award_stays(text(tab, "dialog p"))
  tab.click("Discard")
  tab.visit("/?call-out={number}")
  expect text(tab, ".workbench") == as_found and not tab.is_visible("Discard")
  expect text(tab, ".medal") == if keeps_award { "★" } else { "" }
}
