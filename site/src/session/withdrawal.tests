// A change in another tab withdraws an open question, and time passing there doesn't.
import test_tabs { BrowserTab, css, open_tab, wait }
import ../rules/call_out
import ../rules/progress { Address }
import ../saves { open_saved, overwrite_save, patient_work, read_save, some_work, with_call_out_12 }
import ../steps { clock_step, heading, selected, text, throttle, visit_house, wait_three_steps }
import ./changes { Change, Question, agree_to, ask, make }

with test_tabs

fn alerts(tab: BrowserTab) -> Text { text(tab, "main [role=alert]") }

test "time in another tab withdraws no question, any change does, and a link never fails unsaid" {
  set_time_limit(3m)
  (question, change) = (each(Question.all), each(Change.all))
  other = open_tab("/?call-out=37")
  throttle(other, "Kitchen", 1)
  asking = open_tab("/")
  ask(question, asking)

  other.click("1 hour")
  wait_three_steps()
  expect asking.is_visible("Discard") and text(asking, ".elapsed") == "0 h 15 min"

  make(change, other)
  expect not asking.is_visible("Discard")
  expect text(asking, ".workbench") == text(other, ".workbench")
  if question == :link and text(asking, ".job-card h2") != "Call-out 12" {
    expect alerts(asking).starts_with("Call-out 12 wasn't opened")
  } else {
    expect alerts(asking) == ""
  }
}

// Leaves a tab in call-out 37, with its kitchen's valve at 7, and Alder Road's too.
fn open_with_work_in_two_houses() -> BrowserTab {
  tab = open_tab("/?call-out=37")
  for address in [Address.alder_road, :call_out] {
    visit_house(tab, address)
    throttle(tab, "Kitchen", 1)
  }

  tab
}

test "a question that's withdrawn discards nothing, and he can ask again" {
  set_time_limit(3m)
  other = open_with_work_in_two_houses()
  asking = open_tab("/")
  ask(each(Question.all), asking)
  expect asking.is_visible("Discard")

  make(each(Change.all), other)
  expect not asking.is_visible("Discard")

  // Wherever the change has led, there's now work that could be lost.
  throttle(other, "Kitchen", 1)
  saved = read_save(other)
  wait(1s)
  expect read_save(asking) == saved and not asking.is_disabled("Start over")

  agree_to(:start_over, asking)
  expect asking.is_disabled("Start over")
}

test "asking to start the cottage over doesn't wipe the house that another tab has gone to" {
  (first, second) = (open_tab("/"), open_tab("/"))
  for address in [Address.alder_road, :cottage] {
    visit_house(first, address)
    throttle(first, "Kitchen", 3)
  }

  first.click("Start over")
  expect first.is_visible("Discard")
  visit_house(second, :alder_road)
  wait(1s)
  expect not first.is_visible("Discard")
  expect text(second, "[aria-label=Kitchen] .notch") == "Valve 5"
}

test "a link's question over a set house is withdrawn too, and the tab follows the change" {
  asking = open_saved(with_call_out_12(some_work), address: "/?call-out=37")
  other = open_tab("/")
  expect asking.is_visible("Discard")
  visit_house(other, :call_out)
  throttle(other, "Kitchen", 1)
  expect not asking.is_visible("Discard") and heading(asking) == "Call-out 12"
  expect text(asking, ".masthead, .workbench") == text(other, ".masthead, .workbench")
  expect text(asking, "[role=alert]").starts_with("Call-out 37 wasn't opened")
}

test "a yes that comes just after another tab's change discards nothing, and the link says so" {
  tab = open_tab("/?call-out=37")
  throttle(tab, "Kitchen", 1)
  earlier = read_save(tab)
  throttle(tab, "Kitchen", 1)
  ask(:link, tab)
  overwrite_save(tab, earlier, is_heard: false)
  tab.click("Discard")
  expect text(tab, "[aria-label=Kitchen] .notch, .job-card h2") == "Valve 7 | Call-out 37"
  expect alerts(tab).starts_with("Call-out 12 wasn't opened")
}

const not_opened =
  "Call-out 12 wasn't opened, because something changed in another tab. Open its link again."

test "a link whose question is withdrawn says so, until a reload or the next change of house" {
  first = open_tab("/?call-out=37")
  throttle(first, "Kitchen", 1)
  second = open_tab("/?call-out=12")
  if each(true, false) {
    throttle(first, "Kitchen", 1)
    expect text(second, "[aria-label=Kitchen] .notch, .job-card h2") == "Valve 6 | Call-out 37"
  } else {
    visit_house(first, :cottage)
    expect selected(second) == "Wren Cottage"
  }

  expect second.is_visible(not_opened) and not second.is_visible("Discard")
  expect not first.is_visible(not_opened)

  // None of these changes the house.
  throttle(first, "Kitchen", 1)
  first.click("15 min")
  wait(1s)
  throttle(second, "Kitchen", 1)
  expect second.is_visible(not_opened)

  match each(1, 2, 3) {
    1 => visit_house(second, :bakery)
    2 => visit_house(first, :bakery)
    else => second.reload()
  }

  expect not second.is_visible(not_opened)
}

test "a link that has been answered says nothing of a later change" {
  other = open_tab("/?call-out=37")
  throttle(other, "Kitchen", 1)
  asking = open_tab("/?call-out=12")
  asking.click(each("Cancel", "Discard"))
  make(:other_house, other)
  expect alerts(asking) == ""
}

test "a yes discards the time that another tab has added since, and no other house's work" {
  set_time_limit(2m)
  other = open_with_work_in_two_houses()
  asking = open_tab("/")
  ask(each(Question.all), asking)
  other.click("15 min")
  wait(1s)
  asking.click("Discard")
  expect text(other, ".elapsed, [aria-label=Kitchen] .notch") == "0 h 00 min | Valve 8"
  visit_house(other, :alder_road)
  expect text(other, "[aria-label=Kitchen] .notch") == "Valve 7"

  agree_to(:start_over, asking)
  expect asking.is_disabled("Start over")
}

// The kitchen takes hours to settle, so this clock runs for more than a second.
fn start_a_long_wait() -> BrowserTab {
  tab = open_tab("/?call-out=37")
  throttle(tab, "Kitchen", 7)
  tab.click("Until settled")
  wait_three_steps()
  tab
}

test "a link's question outlasts another tab's wait" {
  first = start_a_long_wait()
  second = open_tab("/?call-out=12")
  wait(6s)
  expect text(first, ".settling") == "Settled"
  expect second.is_visible("Discard your work on call-out 37?")
  second.click("Cancel")
  expect text(second, "[aria-label=Kitchen] .notch, .job-card h2") == "Valve 1 | Call-out 37"
  expect second.count(css("[role=alert]")) == 0 and first.screen() == second.screen()
}

test "a yes to a link ends another tab's wait, and both show the call-out as it's found" {
  first = start_a_long_wait()
  second = open_tab("/?call-out=12")
  wait(clock_step * 5)
  expect text(first, ".settling") == "Not settled"
  second.click("Discard")
  wait(6s)
  for tab in [first, second] {
    expect text(tab, ".elapsed, .job-card h2") == "0 h 00 min | Call-out 12"
    expect tab.is_disabled("Start over") and tab.count(css("[role=alert]")) == 0
  }
}

test "the question of starting over outlasts another tab's wait" {
  first = start_a_long_wait()
  second = open_tab("/")
  second.click("Start over")
  wait(each(clock_step * 5, 6s))
  second.click("Discard")
  wait(6s)
  for tab in [first, second] {
    expect text(tab, ".elapsed, [aria-label=Kitchen] .notch") == "0 h 00 min | Valve 8"
  }
}

test "the debrief's question outlasts another tab's wait, but not its hand-over" {
  set_time_limit(2m)
  expert = call_out.visit(1).expert
  asking = open_saved(patient_work(:call_out, notches: expert.notches, water: expert.water))
  other = open_tab("/")
  asking.click("Hand over")
  asking.click("Next house")
  other.click("15 min")
  wait(1s)
  asking.click("Discard")
  expect text(other, ".elapsed, .job-card h2") == "0 h 00 min | Call-out 2"

  throttle(other, "Kitchen", 1)
  ask(:new_house, asking)
  expect asking.is_visible("Discard")
  other.click("Hand over")
  expect not asking.is_visible("Discard")
}
