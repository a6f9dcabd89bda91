// Every tab shows the same work. withdrawal.tests has what that does to an open question.
import json
import test_tabs { css, open_tab, wait }
import ../rules/progress { Progress }
import ../saves { overwrite_save }
import ../steps { heading, text, throttle, visit_house, wait_three_steps }

with test_tabs

test "two tabs work on the same job" {
  (first, second) = (open_tab("/"), open_tab("/"))
  throttle(first, "Kitchen", 2)
  first.click("1 hour")
  wait_three_steps()
  throttle(second, "Kitchen", 1)
  wait(5s)
  expect text(first, ".elapsed, .notch") == "0 h 15 min | Valve 8 | Valve 5 | Valve 8 | Valve 8"
  expect first.screen() == second.screen()
}

test "time that passes in one tab closes another's debrief" {
  (first, second) = (open_tab("/"), open_tab("/"))
  first.click("Hand over")
  expect first.is_visible("Back to the valves")
  second.click("15 min")
  wait(1s)
  expect not first.is_visible("Back to the valves")
  for tab in [first, second] { expect text(tab, ".elapsed") == "0 h 15 min" }
}

test "the number stays with the house on screen when another tab takes a new one" {
  tab = open_tab("/")
  visit_house(tab, :call_out)

  // A tab that's frozen doesn't hear of the change, and only finds it at its next save.
  is_heard = each(true, false)
  taken = Progress { address: :call_out, call_out_number: 37 }
  overwrite_save(tab, json.encode(taken), is_heard: is_heard)
  if not is_heard {
    expect text(tab, ".job-card h2") == "Call-out 1" and tab.count(css(".room")) == 8
    throttle(tab, "Kitchen", 1)
  }

  expect text(tab, ".job-card h2") == "Call-out 37" and tab.count(css(".room")) == 5
}

test "a tab that was already open follows a link that's opened in a new one" {
  first = open_tab("/?call-out=12")
  second = open_tab("/?call-out=37")
  expect heading(first) == "Call-out 37" and first.screen() == second.screen()
}

test "a link to the call-out that's on screen doesn't stop another tab's clock" {
  first = open_tab("/?call-out=37")
  first.click("1 hour")
  wait_three_steps()
  second = open_tab("/?call-out=37")
  wait(1s)
  expect text(first, ".elapsed") == "1 h 00 min" and first.screen() == second.screen()
}
