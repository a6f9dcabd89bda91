import ./samples { loft }

test "each house starts with a cold room, and balancing saves at least 8° over turning it up" {
  visit = each(cottage(), alder_road(), bakery())
  found = visit.home.flow(visit.as_found.notches)
  expect not visit.home.is_warm(found, visit.as_found.water)
  expect not visit.home.is_warm(found, visit.expert.water + 7)
  expect visit.goal() <= 45
}

test "the expert's valves warm each house at any water that the trainee is blamed for" {
  visit = each(cottage(), alder_road(), bakery())
  flow = visit.home.flow(visit.expert.notches)
  for water in visit.expert.water..=house.hottest_water { expect visit.home.is_warm(flow, water) }
}

test "only the bakery's loft has an undersized radiator" {
  rooms = [cottage(), alder_road(), bakery()].flat_map(visit => visit.home.rooms)
  expect rooms.filter(it => it.is_undersized()).map(it => it.name) == ["Loft"]
}

test "the loft stays cold even with all of the water, and the goal doesn't rely on starving it" {
  visit = bakery()
  heated = visit.home.rooms[loft]
  with_all = visit.home.settled_air(loft, visit.home.flow([0, 0, 0, 0, 0, 0, 0, 8]), 45)
  with_expert = visit.home.settled_air(loft, visit.home.flow(visit.expert.notches), 45)
  expect not heated.is_warm_at(with_all)
  expect with_all - with_expert < 1.0
}
