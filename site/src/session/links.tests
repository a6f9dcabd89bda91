import test_tabs { BrowserTab, css, open_blank_tab, open_tab, wait }
import ../copier { Copier }
import ../steps { heading, selected, set_houses, text, throttle, visit_house }

with test_tabs

// Gives what was copied, without the name of the site.
fn copy_link(tab: BrowserTab) -> Text {
  tab.click("Copy link")
  expect text(tab, ".copying") == "Link copied."
  below_site(tab.copied() else panic("a link was copied"))
}

fn below_site(link: Str) -> Text {
  ("http" | "https", some(rest)) = link.cut_text("://") else panic("a link is a full address")
  rest[(rest.find('/') else panic("a link has a path"))..]
}

test "a link opens its call-out" {
  tab = open_tab(each("/?call-out=37", "/?call-out=0037", "/?from=mail&call-out=37&to=me#top"))
  expect selected(tab) == "Call-out" and text(tab, ".job-card").starts_with("Call-out 37")
  expect text(tab, ".room h3") == "Kitchen | Living room | Dining room | Bathroom | Bedroom"
  expect text(tab, ".room .air") == "22.2° | 17.5° | 21.8° | 25.2° | 17.5°"
  expect text(tab, ".water, .goal strong") == "42° | 40° or cooler"
  expect tab.is_disabled("Start over")
  expect copy_link(tab) == "/?call-out=37"
}

test "a link to the call-out that he has carries on where he was" {
  tab = open_tab("/?call-out=37")
  throttle(tab, "Kitchen", 2)
  tab.click("15 min")
  wait(1s)
  expect copy_link(tab) == "/?call-out=37"
  visit_house(tab, :cottage)
  tab.visit("/?call-out=37")
  expect heading(tab) == "Call-out 37" and not tab.is_visible("Discard")
  expect text(tab, ".elapsed, [aria-label=Kitchen] .notch") == "0 h 15 min | Valve 6"
}

test "a link acts once" {
  tab = open_tab("/?call-out=37")
  expect tab.address() == "/"
  tab.click("New house")
  expect heading(tab) == "Call-out 38" and tab.count(css(".room")) == 7
  expect copy_link(tab) == "/?call-out=38"
  tab.reload()
  expect heading(tab) == "Call-out 38" and tab.count(css(".room")) == 7
  visit_house(tab, :bakery)
  tab.reload()
  expect selected(tab) == "The Old Bakery" and heading(tab) == ""
}

test "going back doesn't follow a link again" {
  tab = open_tab("/?call-out=37")
  tab.visit("/?call-out=12")
  tab.back()
  expect heading(tab) == "Call-out 12"
}

test "the last call-out is followed by the first" {
  tab = open_tab("/?call-out=9999")
  rooms = tab.texts(css(".room h3"))
  expect heading(tab) == "Call-out 9999" and rooms.size == 8 and rooms[0] == "Dining room"
  expect text(tab, ".goal strong") == "40° or cooler"
  tab.click("New house")
  expect heading(tab) == "Call-out 1"
}

test "a link leaves the set houses' work alone, and replaces an untouched call-out unasked" {
  tab = open_tab("/?call-out=12")
  visit_house(tab, :cottage)
  throttle(tab, "Kitchen", 2)
  tab.visit("/?call-out=37")
  expect heading(tab) == "Call-out 37"
  visit_house(tab, :cottage)
  expect text(tab, "[aria-label=Kitchen] .notch") == "Valve 6"
}

test "a link opens its call-out when nothing can be saved" {
  tab = open_blank_tab()
  tab.set_storage_full(true)
  tab.visit("/?call-out=37")
  expect heading(tab) == "Call-out 37" and tab.count(css(".room")) == 5
}

const no_such_call_out = "There's no call-out with that number. They run from 1 to 9999."

test "a bad link opens the cottage and says so, until he chooses another house" {
  tab = open_tab("/?call-out=" + each("0", "10000", "-3", "3.5", "abc", "", "+3", "3%20", "%ff"))
  expect selected(tab) == "Wren Cottage" and tab.is_visible(no_such_call_out)
  visit_house(tab, :call_out)
  expect heading(tab) == "Call-out 1" and not tab.is_visible(no_such_call_out)
  visit_house(tab, :cottage)
  expect not tab.is_visible(no_such_call_out)
}

test "a link is read as addresses usually are, so of two numbers the first counts" {
  (query, house, is_bad) = each(
    ("call-out=%337", "Call-out 37", false),
    ("call-out=12&call-out=37", "Call-out 12", false),
    ("call-out=abc&call-out=37", "Wren Cottage", true),
  )
  tab = open_tab("/?{query}")
  expect tab.is_visible(no_such_call_out) == is_bad
  expect (if is_bad { selected(tab) } else { heading(tab) }) == house
}

test "a bad link opens the work that he had, and its words go at a reload or a new house" {
  (tab, other) = (open_tab("/?call-out=37"), open_tab("/"))
  throttle(tab, "Kitchen", 2)
  tab.visit("/?call-out=abc")
  expect heading(tab) == "Call-out 37" and text(tab, "[aria-label=Kitchen] .notch") == "Valve 6"

  // None of these changes the house.
  visit_house(tab, :call_out)
  throttle(other, "Kitchen", 1)
  tab.click("Start over")
  tab.click("Discard")
  expect tab.is_visible(no_such_call_out)

  match each(1, 2, 3) {
    1 => tab.reload()
    2 => tab.click("New house")
    else => visit_house(other, :alder_road)
  }

  expect not tab.is_visible(no_such_call_out)
}

test "an address with no link isn't a bad link, and is left as it is" {
  address = each("/", "/?from=mail#top")
  tab = open_tab(address)
  expect tab.address() == address and not tab.is_visible(no_such_call_out)
}

test "only a call-out has a link, which opens the same house in another browser" {
  tab = open_tab(each("/", "/?from=mail#top"))
  for address in set_houses {
    visit_house(tab, address)
    expect not tab.is_visible("Copy link")
  }

  visit_house(tab, :call_out)
  as_found = text(tab, ".app")
  throttle(tab, "Kitchen", 2)
  link = copy_link(tab)
  expect link == "/?call-out=1"

  other = open_tab(link, browser: "new")
  expect other.count(css(".room")) == 8 and text(other, ".goal strong") == "41° or cooler"
  expect text(other, ".app") == as_found
}

test "a link keeps the page's own path" {
  tab = open_tab("/index.html?call-out=37")
  expect tab.address() == "/index.html" and copy_link(tab) == "/index.html?call-out=37"
}

test "the next house doesn't say that its link was copied" {
  tab = open_tab("/?call-out=37")
  _ = copy_link(tab)
  tab.click("New house")
  expect not tab.is_visible("Link copied.")
}

type Refusing {}

Refusing is Copier {
  fn write(self, _text: Str) -> Copier.write { :refused }
}

test "a link that won't copy is shown, until the house changes" with Copier = Refusing {} {
  tab = open_tab("/?call-out=37")
  tab.click("Copy link")
  expect below_site(text(tab, ".copying")) == "/?call-out=37"
  tab.click("New house")
  expect text(tab, ".copying") == ""
  tab.click("Copy link")
  expect below_site(text(tab, ".copying")) == "/?call-out=38"
}
