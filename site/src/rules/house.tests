import ./best { best_settings }
import ./samples { flat, flat_with_small_radiator }

test "rooms get less water the farther they are along a shared pipe" {
  study = Room { name: "Study", kind: :study, heat_loss: 500, catalog_watts: 2000 }
  terrace = House { rooms: List.filled(5, study), rooms_per_floor: 2 }
  flow = terrace.flow([8, 8, 8, 8, 8])
  rates = List.filled_by(5, index => flow.through(index))
  expect rates[0] > rates[1] and rates[2] > rates[3]
  expect rates[0] > rates[2] and rates[1] > rates[3]

  // The attic is farthest, but has a main to itself.
  expect rates[4] > rates[2]
  expect rates.sum() == flow.rate
}

test "throttling the near radiators lets the water be cooler" {
  open = flat.lowest_water(flat.flow([8, 8, 8])) else panic("the flat can be warmed")
  balanced = flat.lowest_water(flat.flow([4, 4, 8])) else panic("the flat can be warmed")
  expect balanced < open
}

test "no water is hot enough for a room whose valve is closed" {
  expect flat.lowest_water(flat.flow([8, 0, 8])) is none
}

test "an undersized radiator doesn't raise the lowest water" {
  home = flat_with_small_radiator
  flow = home.flow([4, 4, 8])
  lowest = home.lowest_water(flow) else panic("the flat can be warmed")
  expect lowest <= 45
  expect not home.rooms[1].is_warm_at(home.settled_air(1, flow, lowest))
}

test "no fair setting of the valves beats the best that the search finds" {
  home = each(flat, flat_with_small_radiator)
  var lowest: Int = hottest_water
  for code in 0..9 * 9 * 9 {
    flow = home.flow([code % 9, code / 9 % 9, code / 81])
    if home.rooms[1].is_undersized() and flow.through(1) < 366 * 108 { continue }
    while lowest > coolest_water and home.is_warm(flow, lowest - 1) { lowest -= 1 }
  }

  expect best_settings(home)?.water == lowest
}
