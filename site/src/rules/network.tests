fn run_of(meters: F64, take beyond: Network) -> Network {
  :pipe(Pipe { route: :main(0), bore: :standard, meters }, beyond)
}

// Room 0 is nearest the pump, and room 2 is farthest.
fn ladder() -> Network {
  run_of(2.0, :tee(:radiator(0), run_of(5.0, :tee(:radiator(1), run_of(10.0, :radiator(2))))))
}

fn bar_across(rate: Rate, part_conductance: F64) -> F64 {
  (F64(rate) / 1000.0 / part_conductance).powi(2)
}

// The pressure that's lost on the way through each open radiator.
fn circuit_losses(flow: Flow, notches: [Notch]) -> List<F64> {
  match flow.onward {
    :radiator(room) if notches[room] == 0 => []
    :radiator(room) => [bar_across(flow.rate, valve.conductance(notches[room]))]
    :pipe(run, beyond) =>
      circuit_losses(beyond, notches).map(loss => loss + bar_across(flow.rate, run.conductance()))
    :tee(first, second) => circuit_losses(first, notches) + circuit_losses(second, notches)
  }
}

test "one valve on the pump passes what the pump's curve says" {
  // Conductances of 1500 and 2000 in series make 1200, and 1200 × √0.4 is 758.947.
  expect solve(:radiator(0), [8]).through(0) == 758_947
}

test "the radiators get all the pump's water, and only a closed one gets none" (
  a: Notch,
  b: Notch,
  c: Notch,
) {
  flow = solve(ladder(), [a, b, c])
  expect flow.rate == flow.through(0) + flow.through(1) + flow.through(2)
  for room, notch in [a, b, c] { expect (flow.through(room) == 0) == (notch == 0) }
}

test "every circuit uses up just the pressure that the pump gives" (a: Notch, b: Notch, c: Notch) {
  flow = solve(ladder(), [a, b, c])
  for loss in circuit_losses(flow, [a, b, c]) {
    expect loss.is_near(0.4 - bar_across(flow.rate, 1500.0), 0.0001)
  }
}

test "throttling one radiator feeds the others, and slows the pump" {
  notch: Notch = each(1..=8)
  before = solve(ladder(), [notch, 5, 8])
  after = solve(ladder(), [notch - 1, 5, 8])
  expect after.through(0) < before.through(0)
  expect after.through(1) > before.through(1)
  expect after.through(2) > before.through(2)
  expect after.rate < before.rate
}

expect [0, 499, 500, 1499, 1500].map(rate => liters_an_hour(rate)) == [0, 0, 1, 1, 2]
