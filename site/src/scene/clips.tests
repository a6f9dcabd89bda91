import test_tabs { open_tab }
import ../steps { clip, settle, text, throttle }

with test_tabs

test "a pipe's temperature shows only while it's clipped, and a drop takes two thermometers" {
  tab = open_tab("/")
  expect text(tab, ".reading, .drop") == ""
  clip(tab, "Bedroom return")
  expect text(tab, ".reading, .drop") == "22.8°"
  clip(tab, "Bedroom flow")
  expect text(tab, ".reading, .drop") == "42.0° | 22.8° | 19.2° drop"
  clip(tab, "Bedroom return")
  expect text(tab, ".reading, .drop") == "42.0°"
  expect text(tab, ".settling") == "Settled"
}

test "a fifth pipe takes the thermometer that's been on longest" {
  tab = open_tab("/")
  for name in ["Kitchen", "Living room", "Bathroom", "Bedroom"] { clip(tab, "{name} return") }
  expect text(tab, ".reading") == "38.0° | 38.3° | 40.8° | 22.8°"
  clip(tab, "Bedroom flow")
  expect text(tab, ".reading") == "38.0° | 40.8° | 42.0° | 22.8°"
}

test "throttling one radiator cools its return, and warms another's" {
  tab = open_tab("/")
  clip(tab, "Bathroom return")
  clip(tab, "Bedroom return")
  throttle(tab, "Bathroom", 6)
  settle(tab)
  expect text(tab, ".reading") == "34.6° | 29.5°"
}
