// Solves the flow through a branching network of pipes.
//
// Every part passes its conductance times the square root of the pressure across it. So any branch
// behaves as a single part does, and the network is solved directly, with no iteration.
import ./pipe { Pipe, Route }
import ./valve { Notch }

part conservation

// The pump gives this pressure against closed valves, and less as the flow rises.
const pump_bar = 0.4
const pump_conductance = 1500.0

// A rate of flow in whole milliliters an hour, so that rounding can't lose any water.
pub type Rate = Int where it >= 0

pub type Network = radiator(room: Size) | pipe(Pipe, Network) | tee(Network, Network)

// The water that enters a part of the network, and where it goes from there.
pub type Flow { pub readonly rate: Rate, onward: Onward }
  // What flows into a junction flows out of it, exactly.
  claim match @onward {
    :radiator(_) => true
    :pipe(_, beyond) => @rate == beyond.rate
    :tee(first, second) => @rate == first.rate + second.rate
  }

type Onward = radiator(room: Size) | pipe(Pipe, Flow) | tee(Flow, Flow)

// `notches` has the setting of each room's valve.
pub fn solve(network: Network, notches: [Notch]) -> Flow {
  claim identical(result.network(), network)
  claim every room, notch in notches {
    if notch == valve.closed { result.through(room) == 0 }
  }

  if not is_open(network, notches) { return share(network, notches, 0) }
  liters = in_series(pump_conductance, conductance(network, notches)) * pump_bar.sqrt()
  share(network, notches, (liters * 1000.0).round().to_int_clamped(low: 0))
}

// The rate through a room's radiator.
pub fn Flow.through(self, room: Int) -> Rate {
  // No radiator gets water that the pump didn't send.
  claim result <= @rate
  claim result == @through_spec(room)

  match @onward {
    :radiator(fed) => if fed == room { @rate } else { 0 }
    :pipe(_, beyond) => beyond.through(room)
    :tee(first, second) => first.through(room) + second.through(room)
  }
}

// Every pipe from here on, with the rate through it.
pub fn Flow.pipes(self) -> List<(Pipe, Rate)> {
  claim result.map(((run, rate)) => (run.route, Int(rate))) == @route_rates()

  match @onward {
    :radiator(_) => []
    :pipe(run, beyond) => [(run, @rate)] + beyond.pipes()
    :tee(first, second) => first.pipes() + second.pipes()
  }
}

pub fn liters_an_hour(rate: Rate) -> Int { rate / 1000 + rate % 1000 / 500 }

// The page shows whole liters, so its figures at a junction may disagree by this much.
pub const shown_tolerance_liters = 1

fn share(network: Network, notches: [Notch], rate: Rate) -> Flow {
  proved require rate == 0 or is_open(network, notches)
  claim result.rate == rate and identical(result.network(), network)
  claim every room, notch in notches {
    if notch == valve.closed { result.through(room) == 0 }
  }

  match network {
    :radiator(room) => Flow { rate, onward: :radiator(room) }
    :pipe(run, beyond) => Flow { rate, onward: :pipe(run, share(beyond, notches, rate)) }
    :tee(first, second) => {
      taken = first_share(first, second, notches, rate)
      Flow {
        rate,
        onward: :tee(share(first, notches, taken), share(second, notches, rate - taken)),
      }
    }
  }
}

// Both branches of a tee have the same pressure across them, so they share by conductance.
fn first_share(first: Network, second: Network, notches: [Notch], rate: Rate) -> Rate {
  if not is_open(first, notches) { return 0 }
  if not is_open(second, notches) { return rate }
  (own, other) = (conductance(first, notches), conductance(second, notches))
  (F64(rate) * own / (own + other)).round().to_int_clamped(0, rate)
}

fn is_open(network: Network, notches: [Notch]) -> Bool {
  match network {
    :radiator(room) => notches[room] != valve.closed
    :pipe(_, beyond) => is_open(beyond, notches)
    :tee(first, second) => is_open(first, notches) or is_open(second, notches)
  }
}

fn conductance(network: Network, notches: [Notch]) -> F64 {
  match network {
    :radiator(room) => valve.conductance(notches[room])
    :pipe(run, beyond) => in_series(run.conductance(), conductance(beyond, notches))
    :tee(first, second) => conductance(first, notches) + conductance(second, notches)
  }
}

fn in_series(first: F64, second: F64) -> F64 { first * second / first.hypot(second) }
