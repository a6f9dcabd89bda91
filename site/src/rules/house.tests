import ./expert
import ./samples { AnyHouse, flat, flat_with_small_radiator }
import ./visits

test "rooms get less water the farther they are along a shared pipe" {
  study = Room { name: "Study", kind: :study, heat_loss: 500, catalog_watts: 2000 }
  terrace = House { rooms: List.filled(5, study), rooms_per_floor: 2 }
  flow = terrace.flow([8, 8, 8, 8, 8])
  rates = List.filled_by(5, index => flow.through(index))
  expect rates[0] > rates[1] and rates[2] > rates[3]
  expect rates[0] > rates[2] and rates[1] > rates[3]

  // The attic is farthest, but has a main to itself.
  expect rates[4] > rates[2]
  expect rates.sum() == flow.rate
}

test "throttling the near radiators lets the water be cooler" {
  open = flat.lowest_water([8, 8, 8]) else panic("the flat can be warmed")
  balanced = flat.lowest_water([4, 4, 8]) else panic("the flat can be warmed")
  expect balanced < open
}

test "no water is hot enough for a room whose valve is closed" {
  expect not flat.is_warm(flat.flow([8, 0, 8]), hottest_water)
  expect flat.lowest_water([8, 0, 8]) is none
}

test "an undersized radiator doesn't raise the lowest water" {
  home = flat_with_small_radiator
  flow = home.flow([4, 4, 8])
  lowest = home.lowest_water([4, 4, 8]) else panic("the flat can be warmed")
  expect lowest <= 45
  expect not home.rooms[1].is_warm_at(home.settled_air(1, flow, lowest))
}

test "no fair setting of the valves beats the expert's" {
  home = each(flat, flat_with_small_radiator)
  var lowest: Int = hottest_water
  for code in 0..9 * 9 * 9 {
    flow = home.flow([code % 9, code / 9 % 9, code / 81])
    if home.rooms[1].is_undersized() and flow.through(1) < 366 * 108 { continue }
    while lowest > coolest_water and home.is_warm(flow, lowest - 1) { lowest -= 1 }
  }

  expect expert.settings_for(home)?.water == lowest
}

test "no setting of the cottage's valves beats the expert's" {
  visit = visits.cottage()
  for code in 0..9 * 9 * 9 * 9 {
    flow = visit.home.flow([code % 9, code / 9 % 9, code / 81 % 9, code / 729])
    expect not visit.home.is_warm(flow, visit.expert.water - 1)
  }
}

test "in any house, opening any of the expert's valves a notch allows no cooler water fairly" (
  sample: AnyHouse,
) {
  set_time_limit(3m)
  visit = sample.visit()
  home = visit.home
  for opened in 0..(1 << home.rooms.size) {
    flow = home.flow(
      List.filled_by(
        home.rooms.size,
        index => Notch(min(visit.expert.notches[index] + ((opened >> index) & 1), 8)),
      )
    )
    var is_fair = true
    for index, heated in home.rooms {
      if heated.is_undersized() and flow.through(index) < heated.most_watts() * 108 {
        is_fair = false
      }
    }

    expect not (is_fair and home.is_warm(flow, visit.expert.water - 1))
  }
}

// The Darcy-Weisbach loss out and back, written apart from the solver and its conductances.
fn bar_lost(rate: Int, inside_mm: F64, meters: Int) -> F64 {
  meters_a_second = F64(rate) / 3600.0 / (0.785398 * inside_mm * inside_mm)
  0.04 * (2000.0 * F64(meters) / inside_mm) * 500.0 * meters_a_second.powi(2) / 100_000.0
}

// Follows the water to one radiator and back, knowing only what each radiator gets.
fn bar_round_circuit(home: House, rates: [Int], index: Int, notch: Notch) -> F64 {
  width = home.rooms_per_floor
  first = index - index % width
  end = min(first + width, rates.size)
  fed = home.rooms[index]

  var bar = (F64(rates[index]) / 1000.0 / valve.conductance(notch)).powi(2)
  for start in 0..=first by width { bar += bar_lost(rates[start..].sum(), 20.2, 3) }
  for start in first..=index { bar += bar_lost(rates[start..end].sum(), 13.6, 4) }
  bar
    + bar_lost(rates[index], if fed.tail_bore == :microbore { 6.6 } else { 13.6 }, fed.tail_meters)
}

fn radiator_rates(home: House, notches: [Notch]) -> List<Int> {
  flow = home.flow(notches)
  List.filled_by(notches.size, index => Int(flow.through(index)))
}

test "in any house, every open circuit uses up just the pressure that the pump gives" (
  sample: AnyHouse,
) {
  set_time_limit(2m)
  visit = sample.visit()
  for notches in [visit.as_found.notches, visit.expert.notches] {
    rates = radiator_rates(visit.home, notches)
    pump_bar = 0.4 - (F64(rates.sum()) / 1_500_000.0).powi(2)
    for index, notch in notches {
      expect (rates[index] == 0) == (notch == 0)
      if notch > 0 {
        expect bar_round_circuit(visit.home, rates, index, notch).is_near(pump_bar, 0.0001)
      }
    }
  }
}

test "in any house, a notch down takes water from that radiator and from no other" (
  sample: AnyHouse,
) {
  set_time_limit(2m)
  visit = sample.visit()
  before = radiator_rates(visit.home, visit.as_found.notches)
  for turned, notch in visit.as_found.notches {
    if notch == 0 { continue }
    var notches = copy visit.as_found.notches
    notches[turned] -= 1
    for index, rate in radiator_rates(visit.home, notches) {
      expect (rate < before[index]) == (index == turned)
      if notch <= 4 and index != turned and notches[index] > 0 { expect rate > before[index] }
    }
  }
}

test "in any house, all water from the lowest up warms the rooms" (sample: AnyHouse) {
  set_time_limit(2m)
  visit = sample.visit()
  notches = visit.as_found.notches.map(notch => Notch(max(notch, 1)))
  flow = visit.home.flow(notches)
  lowest = visit.home.lowest_water(notches) else hottest_water + 1
  for water in coolest_water..=hottest_water {
    expect visit.home.is_warm(flow, water) == (water >= lowest)
  }
}

test "in any house, a radiator is undersized just when no flow at 45° brings its room to target" (
  sample: AnyHouse,
) {
  set_time_limit(2m)
  visit = sample.visit()
  flow = visit.home.flow(visit.expert.notches)
  for index, heated in visit.home.rooms {
    in_a_torrent = heated.settled_air(1_000_000_000, 45.0)
    expect heated.is_undersized() == (in_a_torrent < F64(heated.target()))

    // Nor does the goal rely on starving it.
    if heated.is_undersized() {
      expect in_a_torrent - visit.home.settled_air(index, flow, 45) < 1.5
    }
  }
}
