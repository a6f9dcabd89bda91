import ../samples { bakery_valves, loft }
import ../visits

test "a cold loft is held back if it's open, and reads over half a degree under its fair share" {
  // Each row has the loft's notch, the water, and its tenths of a degree as it is and on a fair
  // share.
  (notch, water, own, fair, is_held_back) = each(
    (1, 40, 143, 158, true),
    (2, 40, 150, 158, true),
    (3, 40, 156, 158, false),
    (0, 40, 80, 158, false),
    (2, 33, 133, 138, false),
    (2, 34, 135, 141, true),
    (2, 60, 203, 217, false),
  )
  home = visits.bakery().home
  settings = Settings { notches: bakery_valves(loft_notch: notch), water }
  expect room.tenths(home.settled_air(loft, home.flow(settings.notches), water)) == own
  expect room.tenths(fair_air(home, loft, water)) == fair
  expect held_back_rooms(home, settings).has(loft) == is_held_back
}
