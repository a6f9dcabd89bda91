// The page as a whole on a small screen. A part's own tests say how that part fits.
import test_tabs { css, open_tab }
import ./rules/judging/awards { Award }
import ./rules/progress { Address, Progress, Record }
import ./saves { open_saved }
import ./steps { clip, visit_house }

with test_tabs

test "the largest house and its debrief fit a phone" {
  set_time_limit(2m)
  tab = open_tab("/")
  tab.resize(360, 740)
  visit_house(tab, :bakery)
  clip(tab, "Loft flow")
  clip(tab, "Loft return")
  expect not tab.overflows_horizontally(css("html"))
  tab.click("Hand over")
  expect not tab.overflows_horizontally(css(".debrief"))
}

test "all four tabs and their awards are in view on a phone" {
  set_time_limit(2m)
  earned = each([Award.one_star, :one_star, :two_stars, :two_stars], [Award.tick; 4])
  var saved = Progress {}
  for index, place in Address.all { saved.records[place] = Record { award: earned[index] } }

  tab = open_saved(saved)
  for width in [320, 360, 414, 448, 543, 544] {
    tab.resize(width, 740)
    boxes = tab.bounding_boxes(css("[role=tab], .medal"))
    expect boxes.size == 8 and not tab.overflows_horizontally(css("[role=tablist]"))
    for box in boxes { expect box.x >= 0.0 and box.x + box.width <= F64(width) }
  }
}
