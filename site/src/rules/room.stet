// A room and its radiator, and the balance of heat between them. Temperatures are in °C.
import ./network { Rate }
import ./pipe { Bore }

pub const outdoors = -3.0

// The radiators are meant to be sized for water no hotter than this.
pub const design_water = 45

// A radiator's output rises with this power of how much warmer it is than the room. Catalogs give
// the output when that's 50°.
const exponent = 1.3
const catalog_excess = 50.0

const joules_per_milliliter_degree = 4.186

// This much water carries a watt while cooling by 8°.
const fair_milliliters_per_watt = 108

pub table Kind | target: Int {
  living       | 21
  kitchen      | 20
  dining       | 21
  study        | 20
  bathroom     | 22
  bedroom      | 19
}

pub data Room {
  name: Text,
  kind: Kind,
  // The watts that the room loses at its target temperature.
  heat_loss: Int,
  catalog_watts: Int,
  tail_bore: Bore = :standard,
  tail_meters: Int = 2,
}

// The same room at the end of a long, thin pipe.
pub fn Room.on_microbore(self, meters: Int) -> Room {
  Room { ..self, tail_bore: :microbore, tail_meters: meters }
}

pub fn Room.with_radiator(self, watts: Int) -> Room { Room { ..self, catalog_watts: watts } }

pub fn Room.target(self) -> Int { @kind.target }

// Thermometers read to a tenth of a degree, and a room is judged by what they'd read.
pub fn tenths(degrees: F64) -> Int { (degrees * 10.0).round().to_int_clamped(-10_000, 10_000) }

pub fn Room.is_warm_at(self, air: F64) -> Bool { tenths(air) >= @target() * 10 }

// The most that the radiator could give the room at its target, with water this hot from end to
// end. No flow is fast enough to beat that.
pub fn Room.most_watts_at(self, water: Int) -> Int {
  excess = F64(water - @target())
  (F64(@catalog_watts) * (excess / catalog_excess).pow(exponent)).round().to_int_clamped()
}

pub fn Room.most_watts(self) -> Int { @most_watts_at(design_water) }

pub fn Room.is_undersized(self) -> Bool { @most_watts() < @heat_loss }

// The flow that an undersized radiator is due, since no flow would warm its room.
pub fn Room.fair_share(self) -> Rate { @most_watts() * fair_milliliters_per_watt }

pub fn Room.watts_per_degree(self) -> F64 { F64(@heat_loss) / (F64(@target()) - outdoors) }

// A room that's off its target also trades heat through its inside walls. The rest of the house is
// taken to be at that same target, so that one room's fault never shows up in another.
pub fn Room.watts_lost(self, air: F64) -> F64 {
  to_outdoors = @watts_per_degree() * (air - outdoors)
  to_other_rooms = @watts_per_degree() * (air - F64(@target()))
  to_outdoors + to_other_rooms
}

// The temperature at which water leaves the radiator in a steady flow. This is the exact solution
// for water that cools as it goes along, so it holds for a trickle too.
pub fn Room.outlet(self, rate: Rate, inlet: F64, air: F64) -> F64 {
  if rate == 0 { return air }
  if inlet <= air { return inlet }
  emission = F64(@catalog_watts) / catalog_excess.pow(exponent)
  cooling = (exponent - 1.0) * emission / watts_per_degree_of_drop(rate)
  air + ((inlet - air).pow(1.0 - exponent) + cooling).pow(1.0 / (1.0 - exponent))
}

pub fn Room.watts_given(self, rate: Rate, inlet: F64, air: F64) -> F64 {
  watts_per_degree_of_drop(rate) * (inlet - @outlet(rate, inlet, air))
}

// The temperature at which the room loses just what its radiator gives, found by bisection.
pub fn Room.settled_air(self, rate: Rate, inlet: F64) -> F64 {
  var too_cold = outdoors, too_warm = inlet
  for _ in 0..24 {
    air = (too_cold + too_warm) / 2.0
    if @watts_given(rate, inlet, air) > @watts_lost(air) { too_cold = air } else { too_warm = air }
  }

  too_cold
}

fn watts_per_degree_of_drop(rate: Rate) -> F64 { F64(rate) * joules_per_milliliter_degree / 3600.0 }
