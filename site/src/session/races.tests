// A window has its own copy of the storage, and hears of another's writes a moment late. Here two
// browsers play the windows, and the test carries the writes between them.
import test_tabs { BrowserTab, open_blank_tab, open_tab, wait }
import ../steps {
  clock_step, look_at_debrief, rush_the_cottage, text, throttle, visit_house, wait_three_steps,
}
import ./changes { Change, make }

with test_tabs

type Stored = Map<Text, Text?>

fn all_stored(tab: BrowserTab) -> Stored {
  Map.of(tab.stored_keys(:local), key => (copy key, tab.stored(:local, key)))
}

fn written_since(earlier: Stored, tab: BrowserTab) -> Stored {
  var written = all_stored(tab)
  for key, value in earlier {
    if not written.has(key) { written[key] = none }
    if written[key] == value { _ = written.swap_remove(key) }
  }

  written
}

fn deliver(writes: Stored, tab: BrowserTab, is_heard: Bool = true) {
  for key, value in writes { tab.store(:local, key, value, is_heard: is_heard) }
}

fn second_window(first: BrowserTab, address: Str) -> BrowserTab {
  second = open_blank_tab(browser: "second")
  deliver(all_stored(first), second)
  second.visit(address)
  second
}

// How a change meets the next step of another window's clock. Either they cross, and one lands
// last, or the change is there first, and the clock's page hasn't been told.
type Race = step_lands_last | change_lands_last | change_is_unheard

fn run_race(race: Race, timed: BrowserTab, changed: BrowserTab) {
  earlier = all_stored(timed)
  var change = written_since(earlier, changed)
  if race == :change_is_unheard { deliver(change, timed, is_heard: false) }
  before_step = all_stored(timed)
  wait(clock_step)

  var step = written_since(before_step, timed)
  if race == :change_lands_last {
    step.retain((key, _) => not change.has(key))
  } else {
    change.retain((key, _) => not step.has(key))
  }

  deliver(step, changed)
  deliver(change, timed)
  wait(5s)
}

test "a link opens its call-out as it's found, while another window's clock runs" {
  first = open_tab("/")
  throttle(first, "Bathroom", 6)
  first.click("Until settled")
  wait_three_steps()
  second = second_window(first, "/?call-out=37")
  run_race(each(Race.step_lands_last, :change_is_unheard), first, second)
  for tab in [first, second] {
    expect text(tab, ".elapsed, .job-card h2") == "0 h 00 min | Call-out 37"
    expect tab.is_disabled("Start over")
    visit_house(tab, :cottage)
    expect text(tab, ".elapsed, [aria-label=Bathroom] .notch") == "0 h 15 min | Valve 2"
  }
}

fn shown(tab: BrowserTab) -> Text { text(tab, ".masthead, main") }

test "no step of a clock undoes or adds to any change in another window" {
  set_time_limit(3m)
  first = open_tab("/?call-out=37")
  throttle(first, "Kitchen", each(0, 7))
  first.click("1 hour")
  wait_three_steps()
  second = second_window(first, "/")
  make(each(Change.all), second)
  as_changed = shown(second)

  run_race(each(Race.all), first, second)
  for tab in [first, second] {
    expect shown(tab) == as_changed
    tab.reload()
    expect shown(tab) == as_changed
  }
}

test "nothing that's done in one house lands in another, which this window hasn't heard of" {
  set_time_limit(3m)
  first = open_tab("/?call-out=37")
  throttle(first, "Kitchen", 2)
  second = second_window(first, "/?call-out=12")
  second.click("Discard")
  throttle(second, "Kitchen", 3)
  as_changed = shown(second)

  deliver(all_stored(second), first, is_heard: false)
  make(each(Change.start_over, :new_house, :valve, :water, :radiator, :thermometer), first)
  expect shown(first) == as_changed
  first.reload()
  expect shown(first) == as_changed
}

test "an award doesn't land in another house, which this window hasn't heard of" {
  set_time_limit(2m)
  first = open_tab("/")
  rush_the_cottage(first)
  if each(true, false) { look_at_debrief(first) }
  second = second_window(first, "/?call-out=12")

  deliver(all_stored(second), first, is_heard: false)
  first.click("Hand over")
  expect shown(first) == shown(second) and not first.is_visible("Back to the valves")
}
