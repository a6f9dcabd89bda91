import test_tabs { css, open_tab }
import ../steps { text, throttle }

with test_tabs

test "the flows on show add up at each junction, and follow the valves at once" {
  tab = open_tab("/")
  expect text(tab, ".flow-label") == ""
  tab.click("Show flows")

  // For each floor there's its riser, and then each room's main and radiator.
  expect text(tab, ".flow-label") == "775 | 425 | 247 | 178 | 178 | 350 | 350 | 322 | 27 | 27"
  expect text(tab, ".flow-note").contains("within 1 L/h")
  throttle(tab, "Bathroom", 6)
  expect text(tab, ".flow-label") == "662 | 562 | 327 | 236 | 236 | 100 | 100 | 47 | 53 | 53"

  // The bathroom's corner is at (200, 104).
  expect tab.attribute(css(".flow-label", text: "47"), "transform") == "translate(374 201)"
}

test "only the cold bedroom, upstairs on the right, is painted blue" {
  tab = open_tab("/")
  expect tab.count(css(".glow")) == 3
  expect tab.count(css(`g[transform="translate(480 104)"] > .chill`)) == 1
}

test "the starved radiator fades from hot to cold, and its water crawls" {
  tab = open_tab("/")
  fins = `g[transform="translate(480 104)"] > .fin`
  expect tab.attribute(css("{fins}:nth-of-type(2)"), "style") == "--heat: 80%;"
  expect tab.attribute(css("{fins}:last-of-type"), "style") == "--heat: 3%;"

  // By hand, (80 / 27.34)^0.7 is 2.12.
  dots = css(".supply.bore-microbore + .current")
  expect tab.attribute(dots, "style") == "animation-duration: 2.12s;"
}

test "each figure is drawn on its own pipe" {
  tab = open_tab("/")
  tab.click("Show flows")

  // The risers, the mains under each floor, and the radiators on each floor.
  for (place, liters) in [
    ("126 461", "775"), ("177 367", "350"),
    ("236 461", "425"), ("516 461", "178"), ("236 273", "350"), ("516 273", "27"),
    ("374 389", "247"), ("654 389", "178"), ("374 201", "322"), ("654 201", "27"),
  ] {
    expect text(tab, `.flow-label[transform="translate(` + place + `)"]`) == liters
  }
}

test "the picture tags a new radiator, until the original goes back" {
  tab = open_tab("/")
  expect tab.count(css(".new-tag")) == 0
  steps.fit(tab, "Bedroom", "4000 W")
  expect text(tab, ".new-tag") == "New"
  expect tab.count(css(`g[transform="translate(480 104)"] > .new-tag`)) == 1
  steps.fit(tab, "Bedroom", "3500 W, the original")
  expect tab.count(css(".new-tag")) == 0
}

test "on a phone, a room's card says that its radiator is new" {
  tab = open_tab("/")
  tab.resize(360, 740)
  steps.fit(tab, "Bedroom", "4000 W")
  expect tab.count(css(".fitted")) == 1
  expect text(tab, "[aria-label=Bedroom] .fitted") == "New, 4000 W"
}
