import test_tabs { BrowserTab, css, open_blank_tab, open_tab, wait }
import ./copier { Copier }
import ./rules/progress { Progress, Record }
import ./saves { open_saved }
import ./steps { set_houses, text, throttle, visit_house, wait_three_steps }

with test_tabs

fn selected(tab: BrowserTab) -> Text { text(tab, "[role=tab][aria-selected=true]") }

fn heading(tab: BrowserTab) -> Text { text(tab, ".job-card h2") }

// Gives what was copied, without the name of the site.
fn copy_link(tab: BrowserTab) -> Text {
  tab.click("Copy link")
  expect text(tab, ".copying") == "Link copied."
  below_site(tab.copied() else panic("a link was copied"))
}

fn below_site(link: Str) -> Text {
  ("http" | "https", some(rest)) = link.cut_text("://") else panic("a link is a full address")
  rest[(rest.find('/') else panic("a link has a path"))..]
}

test "a link opens its call-out" {
  tab = open_tab(each("/?call-out=37", "/?call-out=0037", "/?from=mail&call-out=37&to=me#top"))
  expect selected(tab) == "Call-out" and text(tab, ".job-card").starts_with("Call-out 37")
  expect text(tab, ".room h3") == "Kitchen | Living room | Dining room | Bathroom | Bedroom"
  expect text(tab, ".room .air") == "22.2° | 17.5° | 21.8° | 25.2° | 17.5°"
  expect text(tab, ".water, .goal strong") == "42° | 40° or cooler"
  expect tab.is_disabled("Start over")
  expect copy_link(tab) == "/?call-out=37"
}

test "a link to the call-out that he has carries on where he was" {
  tab = open_tab("/?call-out=37")
  throttle(tab, "Kitchen", 2)
  tab.click("15 min")
  wait(1s)
  expect copy_link(tab) == "/?call-out=37"
  visit_house(tab, :cottage)
  tab.visit("/?call-out=37")
  expect heading(tab) == "Call-out 37" and not tab.is_visible("Discard")
  expect text(tab, ".elapsed, [aria-label=Kitchen] .notch") == "0 h 15 min | Valve 6"
}

test "a link acts once" {
  tab = open_tab("/?call-out=37")
  expect tab.address() == "/"
  tab.click("New house")
  expect heading(tab) == "Call-out 38" and tab.count(css(".room")) == 7
  expect copy_link(tab) == "/?call-out=38"
  tab.reload()
  expect heading(tab) == "Call-out 38" and tab.count(css(".room")) == 7
  visit_house(tab, :bakery)
  tab.reload()
  expect selected(tab) == "The Old Bakery" and heading(tab) == ""
}

test "going back doesn't follow a link again" {
  tab = open_tab("/?call-out=37")
  tab.visit("/?call-out=12")
  tab.back()
  expect heading(tab) == "Call-out 12"
}

test "the last call-out is followed by the first" {
  tab = open_tab("/?call-out=9999")
  rooms = tab.texts(css(".room h3"))
  expect heading(tab) == "Call-out 9999" and rooms.size == 8 and rooms[0] == "Dining room"
  expect text(tab, ".goal strong") == "40° or cooler"
  tab.click("New house")
  expect heading(tab) == "Call-out 1"
}

test "a link leaves the set houses' work alone, and replaces an untouched call-out unasked" {
  tab = open_tab("/?call-out=12")
  visit_house(tab, :cottage)
  throttle(tab, "Kitchen", 2)
  tab.visit("/?call-out=37")
  expect heading(tab) == "Call-out 37"
  visit_house(tab, :cottage)
  expect text(tab, "[aria-label=Kitchen] .notch") == "Valve 6"
}

// The save of a trainee who's at the cottage, and has this record for call-out 12.
fn with_call_out_12(record: Record) -> Progress {
  var saved = Progress { call_out_number: 12 }
  saved.records[:call_out] = record
  saved
}

const some_work = Record { moves: [:turn(0, 3)] }
const an_award = Record { award: :one_star }

test "a link asks before it discards work or an award, and then opens the house as it's found" {
  tab = open_saved(with_call_out_12(each(some_work, an_award)), address: "/?call-out=37")
  expect tab.is_visible("Discard your work on call-out 12?")
  expect tab.is_visible("This link opens call-out 37 in its place. Any award goes with the work.")
  tab.click("Discard")
  expect text(tab, ".medal") == "" and tab.is_disabled("Start over")
  expect tab.screen() == open_tab("/?call-out=37", browser: "new").screen()
}

test "without a yes, a link changes nothing and doesn't ask again" {
  (record, medal, valve) = each((some_work, "", "Valve 3"), (an_award, "★", "Valve 8"))
  tab = open_saved(with_call_out_12(record), address: "/?call-out=37")
  expect tab.is_visible("Discard")
  if each(true, false) { tab.click("Cancel") } else { tab.reload() }
  expect selected(tab) == "Wren Cottage" and not tab.is_visible("Discard")
  tab.reload()
  visit_house(tab, :call_out)
  expect heading(tab) == "Call-out 12"
  expect text(tab, ".medal") == medal and tab.texts(css(".notch"))[0] == valve
}

test "a link's question is withdrawn if another tab changes anything" {
  asking = open_saved(with_call_out_12(some_work), address: "/?call-out=37")
  other = open_tab("/")
  expect asking.is_visible("Discard")
  visit_house(other, :call_out)
  throttle(other, "Kitchen", 1)
  expect not asking.is_visible("Discard") and heading(asking) == "Call-out 12"
  expect text(asking, ".masthead, .workbench") == text(other, ".masthead, .workbench")
  expect text(asking, "[role=alert]").starts_with("Call-out 37 wasn't opened")
}

test "a tab that was already open follows a link that's opened in a new one" {
  first = open_tab("/?call-out=12")
  second = open_tab("/?call-out=37")
  expect heading(first) == "Call-out 37" and first.screen() == second.screen()
}

test "a link opens its call-out when nothing can be saved" {
  tab = open_blank_tab()
  tab.set_storage_full(true)
  tab.visit("/?call-out=37")
  expect heading(tab) == "Call-out 37" and tab.count(css(".room")) == 5
}

const no_such_call_out = "There's no call-out with that number. They run from 1 to 9999."

test "a bad link opens the cottage and says so, until he chooses another house" {
  tab = open_tab("/?call-out=" + each("0", "10000", "-3", "3.5", "abc", "", "+3", "3%20", "%ff"))
  expect selected(tab) == "Wren Cottage" and tab.is_visible(no_such_call_out)
  visit_house(tab, :call_out)
  expect heading(tab) == "Call-out 1" and not tab.is_visible(no_such_call_out)
  visit_house(tab, :cottage)
  expect not tab.is_visible(no_such_call_out)
}

test "a link is read as addresses usually are, so of two numbers the first counts" {
  (query, house, is_bad) = each(
    ("call-out=%337", "Call-out 37", false),
    ("call-out=12&call-out=37", "Call-out 12", false),
    ("call-out=abc&call-out=37", "Wren Cottage", true),
  )
  tab = open_tab("/?{query}")
  expect tab.is_visible(no_such_call_out) == is_bad
  expect (if is_bad { selected(tab) } else { heading(tab) }) == house
}

test "a bad link opens the work that he had, and its words go at a reload or a new house" {
  (tab, other) = (open_tab("/?call-out=37"), open_tab("/"))
  throttle(tab, "Kitchen", 2)
  tab.visit("/?call-out=abc")
  expect heading(tab) == "Call-out 37" and text(tab, "[aria-label=Kitchen] .notch") == "Valve 6"

  // None of these changes the house.
  visit_house(tab, :call_out)
  throttle(other, "Kitchen", 1)
  tab.click("Start over")
  tab.click("Discard")
  expect tab.is_visible(no_such_call_out)

  match each(1, 2, 3) {
    1 => tab.reload()
    2 => tab.click("New house")
    else => visit_house(other, :alder_road)
  }

  expect not tab.is_visible(no_such_call_out)
}

test "an address with no link isn't a bad link, and is left as it is" {
  address = each("/", "/?from=mail#top")
  tab = open_tab(address)
  expect tab.address() == address and not tab.is_visible(no_such_call_out)
}

test "only a call-out has a link, which opens the same house in another browser" {
  tab = open_tab(each("/", "/?from=mail#top"))
  for address in set_houses {
    visit_house(tab, address)
    expect not tab.is_visible("Copy link")
  }

  visit_house(tab, :call_out)
  as_found = text(tab, ".app")
  throttle(tab, "Kitchen", 2)
  link = copy_link(tab)
  expect link == "/?call-out=1"

  other = open_tab(link, browser: "new")
  expect other.count(css(".room")) == 8 and text(other, ".goal strong") == "41° or cooler"
  expect text(other, ".app") == as_found
}

test "a link keeps the page's own path" {
  tab = open_tab("/index.html?call-out=37")
  expect tab.address() == "/index.html" and copy_link(tab) == "/index.html?call-out=37"
}

test "the next house doesn't say that its link was copied" {
  tab = open_tab("/?call-out=37")
  _ = copy_link(tab)
  tab.click("New house")
  expect not tab.is_visible("Link copied.")
}

type Refusing {}

Refusing is Copier {
  fn write(self, _text: Str) -> Copier.write { :refused }
}

test "a link that won't copy is shown, until the house changes" with Copier = Refusing {} {
  tab = open_tab("/?call-out=37")
  tab.click("Copy link")
  expect below_site(text(tab, ".copying")) == "/?call-out=37"
  tab.click("New house")
  expect text(tab, ".copying") == ""
  tab.click("Copy link")
  expect below_site(text(tab, ".copying")) == "/?call-out=38"
}

test "a link to the call-out that's on screen doesn't stop another tab's clock" {
  first = open_tab("/?call-out=37")
  first.click("1 hour")
  wait_three_steps()
  second = open_tab("/?call-out=37")
  wait(1s)
  expect text(first, ".elapsed") == "1 h 00 min" and first.screen() == second.screen()
}

// The kitchen takes hours to settle, so this clock runs for more than a second.
fn start_a_long_wait() -> BrowserTab {
  tab = open_tab("/?call-out=37")
  throttle(tab, "Kitchen", 7)
  tab.click("Until settled")
  wait_three_steps()
  tab
}

test "a link's question outlasts another tab's wait" {
  first = start_a_long_wait()
  second = open_tab("/?call-out=12")
  wait(6s)
  expect text(first, ".settling") == "Settled"
  expect second.is_visible("Discard your work on call-out 37?")
  second.click("Cancel")
  expect text(second, "[aria-label=Kitchen] .notch, .job-card h2") == "Valve 1 | Call-out 37"
  expect second.count(css("[role=alert]")) == 0 and first.screen() == second.screen()
}

test "a yes to a link ends another tab's wait, and both show the call-out as it's found" {
  first = start_a_long_wait()
  second = open_tab("/?call-out=12")
  wait(200ms)
  expect text(first, ".settling") == "Not settled"
  second.click("Discard")
  wait(6s)
  for tab in [first, second] {
    expect text(tab, ".elapsed, .job-card h2") == "0 h 00 min | Call-out 12"
    expect tab.is_disabled("Start over") and tab.count(css("[role=alert]")) == 0
  }
}

test "the question of starting over outlasts another tab's wait" {
  first = start_a_long_wait()
  second = open_tab("/")
  second.click("Start over")
  wait(each(200ms, 6s))
  second.click("Discard")
  wait(6s)
  for tab in [first, second] {
    expect text(tab, ".elapsed, [aria-label=Kitchen] .notch") == "0 h 00 min | Valve 8"
  }
}

const not_opened =
  "Call-out 12 wasn't opened, because something changed in another tab. Open its link again."

test "a link whose question is withdrawn says so, until a reload or the next change of house" {
  first = open_tab("/?call-out=37")
  throttle(first, "Kitchen", 1)
  second = open_tab("/?call-out=12")
  if each(true, false) {
    throttle(first, "Kitchen", 1)
    expect text(second, "[aria-label=Kitchen] .notch, .job-card h2") == "Valve 6 | Call-out 37"
  } else {
    visit_house(first, :cottage)
    expect selected(second) == "Wren Cottage"
  }

  expect second.is_visible(not_opened) and not second.is_visible("Discard")
  expect not first.is_visible(not_opened)

  // None of these changes the house.
  throttle(first, "Kitchen", 1)
  first.click("15 min")
  wait(1s)
  throttle(second, "Kitchen", 1)
  expect second.is_visible(not_opened)

  match each(1, 2, 3) {
    1 => visit_house(second, :bakery)
    2 => visit_house(first, :bakery)
    else => second.reload()
  }

  expect not second.is_visible(not_opened)
}
