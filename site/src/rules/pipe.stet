// A length of pipework. Each Pipe stands for a flow pipe and the return pipe beside it.
import math

pub table Bore | inside_mm: F64 {
  microbore    | 6.6
  standard     | 13.6
  wide         | 20.2
}

// A riser climbs to a floor, a main runs under that floor to a room, and a tail leaves the main for
// the room's radiator.
pub type Route = riser(floor: Int) | main(room: Int) | tail(room: Int)

pub data Pipe { route: Route, bore: Bore, meters: F64 }

const friction_factor = 0.04
const pascals_per_bar = 100_000.0
const water_density = 1000.0

// The liters an hour that one bar drives out and back, by the Darcy-Weisbach equation.
pub fn Pipe.conductance(self) -> F64 {
  diameter = @bore.inside_mm / 1000.0
  loss_coefficient = friction_factor * 2.0 * @meters / diameter
  meters_a_second = (2.0 * pascals_per_bar / (water_density * loss_coefficient)).sqrt()
  area = math.pi * diameter * diameter / 4.0
  area * meters_a_second * 3_600_000.0
}

// By hand, the water moves at 1.844 m/s through 145.3 mm².
expect Pipe { route: :tail(0), bore: :standard, meters: 10.0 }.conductance().is_near(964.3, 0.1)
