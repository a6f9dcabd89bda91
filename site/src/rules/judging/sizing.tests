import ../call_out
import ../house { House }
import ../samples { kitchen, loft, nursery }
import ../valve { Notch }

fn bakery_with(fittings: [(Int, Int)]) -> Visit {
  var visit = visits.bakery()
  for (room, watts) in fittings { visit.fit(room, watts) }

  visit
}

test "the right size is 3000 W for the loft, and 4500 W for the living room of call-out 37" {
  expect right_size(visits.bakery(), loft) == 3000
  visit = call_out.visit(37)
  living = visit.home.rooms.find_where(it => it.name == "Living room") else panic("there is one")
  expect right_size(visit, living) == 4500
}

test "the loft can have from the right size up to 1000 W over it, or its original" {
  (watts, mistake) = each(
    (1700, none),
    (2000, some(Mistake.too_small)),
    (2500, :too_small),
    (3000, none),
    (4000, none),
    (4500, :too_big),
    (8000, :too_big),
  )
  wrong = wrong_radiators(bakery_with([(loft, watts)]))
  expect wrong.first()?.mistake == mistake
  expect wrong.all(it => (it.room, it.right_watts) == (loft, 3000))
}

test "wrong radiators come in the order of the rooms, and not of fitting" {
  expect wrong_radiators(bakery_with([(loft, 4500), (nursery, 2500), (kitchen, 3000)])) == [
    WrongRadiator { room: kitchen, mistake: :needless, right_watts: 2500 },
    WrongRadiator { room: nursery, mistake: :needless, right_watts: 1900 },
    WrongRadiator { room: loft, mistake: :too_big, right_watts: 3000 },
  ]
}

test "needless radiators can free enough water for a small one, but don't change the right size" {
  var visit = call_out.visit(12)
  visit.fit(1, 4500)
  expect wrong_radiators(visit)
    == [WrongRadiator { room: 1, mistake: :too_small, right_watts: 5000 }]

  for room in [0, 2, 3, 4, 5, 6] { visit.fit(room, 8000) }
  expect wrong_radiators(visit).map(it => it.mistake) == List.filled(6, Mistake.needless)
  expect right_size(visit, 1) == 5000
}

// Tries every open setting of the valves, and knows nothing of the expert's search.
fn any_valves_warm(home: House, water: Int) -> Bool {
  count = home.rooms.size
  for code in 0..(1 << (3 * count)) {
    flow = home.flow(List.filled_by(count, room => Notch(1 + ((code >> (3 * room)) & 7))))
    if home.is_warm(flow, water) { return true }
  }

  false
}

test "in five-room call-outs, some valves meet the goal with the right size, and none with less" {
  set_time_limit(3m)
  visit = call_out.visit(each(9, 37))
  room = visit.home.rooms.find_where(it => it.is_undersized()) else panic("these have one")
  right = right_size(visit, room)
  expect visit.home.rooms.size == 5 and visit.offers(room, right - 500)
  expect any_valves_warm(visit.home.with_radiator(room, right), visit.goal())
  expect not any_valves_warm(visit.home.with_radiator(room, right - 500), visit.goal())
}
