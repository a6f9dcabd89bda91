import test_tabs { open_tab, wait }
import ./steps { throttle, visit_house }

with test_tabs

// What a trainee can do that changes his saved work.
type Meddling = turn_valve | let_time_pass | go_elsewhere | work_elsewhere | take_new_house

test "a yes discards no work that has changed in another tab since the question was asked" {
  (button, meddling) = (each("Start over", "New house"), each(Meddling.all))
  (asking, other) = (open_tab("/"), open_tab("/"))
  for number in [1, 4] {
    visit_house(asking, number)
    throttle(asking, "Kitchen", 1)
  }

  asking.click(button)
  expect asking.is_visible("Discard")
  match meddling {
    :turn_valve => throttle(other, "Kitchen", 1)
    :let_time_pass => other.click("15 min")
    :go_elsewhere => visit_house(other, 1)
    :work_elsewhere => {
      visit_house(other, 2)
      throttle(other, "Kitchen", 1)
    }
    :take_new_house => {
      other.click("New house")
      other.click("Discard")
      throttle(other, "Kitchen", 1)
    }
  }

  wait(1s)
  saved = other.stored(:local, "progress")
  if asking.is_visible("Discard") { asking.click("Discard") }
  expect asking.stored(:local, "progress") == saved

  // He can still ask again.
  asking.click("Start over")
  asking.click("Discard")
  expect asking.is_disabled("Start over")
}
