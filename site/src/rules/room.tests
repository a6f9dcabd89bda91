const study = Room { name: "Study", kind: :study, heat_loss: 690, catalog_watts: 2000 }

type Liters = Int where 1 <= it <= 900
type Inlet = Int where 25 <= it <= 60

test "in a torrent, a radiator gives what its catalog says" {
  expect study.watts_given(1_000_000_000, 70.0, 20.0).is_near(2000.0, 0.1)
}

test "the outlet matches a radiator that's worked out in thin slices" {
  liters = each(10, 60, 400)
  var water = 45.0
  for _ in 0..2000 {
    slice_watts = ((water - 20.0) / 50.0).pow(1.3)
    water -= slice_watts / (F64(liters) * 4186.0 / 3600.0)
  }

  expect study.outlet(liters * 1000, 45.0, 20.0).is_near(water, 0.01)
}

test "a settled room loses what its radiator gives" (liters: Liters, inlet: Inlet) {
  air = study.settled_air(liters * 1000, F64(inlet))
  expect study.watts_given(liters * 1000, F64(inlet), air)
    .is_near(690.0 + 60.0 * (air - 20.0), 0.01)
}

test "more water or hotter water makes a room warmer" (liters: Liters, inlet: Inlet) {
  air = study.settled_air(liters * 1000, F64(inlet))
  expect study.settled_air((liters + 1) * 1000, F64(inlet)) > air
  expect study.settled_air(liters * 1000, F64(inlet + 1)) > air
}

test "with no water, a room settles halfway between the house and the outdoors" {
  expect study.settled_air(0, 60.0).is_near(8.5, 0.001)
}

test "a room is warm just when its thermometer reads its target" {
  expect study.is_warm_at(19.96)
  expect not study.is_warm_at(19.94)
}

test "a radiator is undersized if it can't cover the loss with water at 45°" {
  // By hand, 2000 W × (25 / 50)^1.3 is 812 W.
  expect study.most_watts() == 812
  expect not Room { ..study, heat_loss: 812 }.is_undersized()
  expect Room { ..study, heat_loss: 813 }.is_undersized()
}
