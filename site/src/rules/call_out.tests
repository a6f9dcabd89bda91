import ./verdict { judge }

test "a call-out starts cold, and can be put right at any water that the trainee is blamed for" (
  number: Number,
) {
  set_time_limit(2m)
  made = visit(number)
  expect judge(made, made.as_found).findings.has(:starved)
  expect made.goal() <= design_water
  expect judge(made, made.best).outcome == :balanced
  flow = made.home.flow(made.best.notches)
  for water in made.best.water..=house.hottest_water { expect made.home.is_warm(flow, water) }
}

test "the customer complains of a nursery at 16.8°, and not of a living room at 20.8°" {
  expect visit(8).complaint.contains("coats in the nursery.")
}

test "call-outs vary in size, and some have an undersized radiator" {
  homes = List.filled_by(40, index => visit(index + 1).home)
  for size in 5..=9 { expect homes.any(home => home.rooms.size == size) }
  expect 5 <= homes.count(home => home.rooms.any(it => it.is_undersized())) <= 20
}
