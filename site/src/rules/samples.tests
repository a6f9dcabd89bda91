// Houses for the tests of the rules.
import ./call_out
import ./house { House, Settings, Water }
import ./progress { Address, Progress }
import ./room { Room }
import ./valve { Notch }
import ./visits { Visit }

// Any house that the page can show, with any settings. The largest has nine rooms.
pub data AnyHouse { address: Address, number: call_out.Number, notches: [Notch; 9], water: Water }

pub fn AnyHouse.visit(self) -> Visit {
  var visit = Progress { address: @address, call_out_number: @number }.job().visit
  visit.as_found = Settings { notches: @notches[..visit.home.rooms.size], water: @water }
  visit
}

// Some of the bakery's rooms.
pub const kitchen = 0
pub const nursery = 5
pub const loft = 7

// The expert's valves at the bakery, from the kitchen to the loft, whose own can be set otherwise.
pub fn bakery_valves(loft_notch: Notch = 4) -> List<Notch> { [4, 5, 7, 3, 4, 4, 3, loft_notch] }

expect bakery_valves() == visits.bakery().expert.notches

// A position in the list of sizes that a room is offered. It wraps round in a shorter list.
pub type AnySize = Int where 0 <= it <= 15

const living = Room { name: "Living room", kind: :living, heat_loss: 900, catalog_watts: 4200 }
const study = Room { name: "Study", kind: :study, heat_loss: 500, catalog_watts: 2200 }

const bedroom = Room {
  name: "Bedroom",
  kind: :bedroom,
  heat_loss: 700,
  catalog_watts: 3200,
  tail_bore: :microbore,
  tail_meters: 12,
}

pub const flat = House { rooms: [living, study, bedroom], rooms_per_floor: 3 }

pub const flat_with_small_radiator = House {
  rooms: [living, Room { ..study, catalog_watts: 900 }, bedroom],
  rooms_per_floor: 3,
}
