// The houses that the trainee is sent to.
import ./catalog
import ./expert
import ./house { House, Settings, Water }
import ./room { Room }

// The trainee may be this many degrees above the expert's water.
const leeway = 1

pub data Visit {
  complaint: Text,
  original: House,
  as_found: Settings,
  // The expert's water for the original radiators, which sets the goal.
  original_expert_water: Water,
  // These two are for the radiators as they stand.
  home: House,
  expert: Settings,
} where home.rooms.size == original.rooms.size

pub fn Visit.new(complaint: Str, take home: House, take as_found: Settings) -> Visit {
  settings = expert.settings_for(home) else panic("every house can be warmed")
  Visit.with_expert(complaint, home, as_found, settings)
}

// For a caller that has already found the expert's settings.
pub fn Visit.with_expert(
  complaint: Str,
  home: House,
  as_found: Settings,
  expert: Settings,
) -> Visit {
  Visit { complaint, original: home, as_found, original_expert_water: expert.water, home, expert }
}

// The hottest water that counts as a success.
pub fn Visit.goal(self) -> Int { @original_expert_water + leeway }

// A house is known by how it was found, since fitting a radiator changes `home`.
pub fn Visit.is_same_house(self, other: Visit) -> Bool { @original == other.original }

pub fn Visit.offers(self, room: Int, watts: Int) -> Bool {
  claim result
    == (@original.rooms.get(room) is some(found)
      and (watts == found.catalog_watts or catalog.is_new_size(found, watts)))

  @original.rooms.get(room) is some(found) and catalog.on_offer(found).has(watts)
}

pub fn Visit.has_new_radiator(self, room: Int) -> Bool {
  @home.rooms[room].catalog_watts != @original.rooms[room].catalog_watts
}

pub fn Visit.fit(edit self, room: Int, watts: Int) {
  require @offers(room, watts)
  claim identical(self, Visit { ..old self, home: @home, expert: @expert })
  claim identical(@home, old @home.with_radiator(room, watts))
  claim expert.settings_for(@home) == @expert

  @home = @home.with_radiator(room, watts)
  @expert =
    expert.settings_for(@home) else panic("every house can be warmed, with any radiators on offer")
}

pub fn cottage() -> Visit {
  rooms: List<Room> = [
    Room { name: "Living room", kind: :living, heat_loss: 1000, catalog_watts: 4600 },
    Room { name: "Kitchen", kind: :kitchen, heat_loss: 650, catalog_watts: 2900 },
    Room { name: "Bathroom", kind: :bathroom, heat_loss: 380, catalog_watts: 1900 },
    Room { name: "Bedroom", kind: :bedroom, heat_loss: 760, catalog_watts: 3500 }.on_microbore(16),
  ]
  Visit(
    "The bedroom never gets warm. Can't you just turn the heat pump up?",
    House { rooms, rooms_per_floor: 2 },
    Settings { notches: [8, 8, 8, 8], water: 42 },
  )
}

pub fn alder_road() -> Visit {
  rooms: List<Room> = [
    Room { name: "Kitchen", kind: :kitchen, heat_loss: 560, catalog_watts: 2700 },
    Room { name: "Dining room", kind: :dining, heat_loss: 620, catalog_watts: 3200 },
    Room { name: "Living room", kind: :living, heat_loss: 1150, catalog_watts: 5600 },
    Room { name: "Bathroom", kind: :bathroom, heat_loss: 340, catalog_watts: 1900 },
    Room { name: "Study", kind: :study, heat_loss: 420, catalog_watts: 2000 },
    Room { name: "Bedroom", kind: :bedroom, heat_loss: 720, catalog_watts: 3500 }.on_microbore(10),
  ]
  Visit(
    "Your colleague fiddled with everything and turned it right up. "
      + "Half the house is roasting, and two rooms are freezing.",
    House { rooms, rooms_per_floor: 3 },
    Settings { notches: [8, 7, 1, 8, 0, 8], water: 54 },
  )
}

pub fn bakery() -> Visit {
  rooms: List<Room> = [
    Room { name: "Kitchen", kind: :kitchen, heat_loss: 540, catalog_watts: 2500 },
    Room { name: "Dining room", kind: :dining, heat_loss: 600, catalog_watts: 2900 },
    Room { name: "Living room", kind: :living, heat_loss: 1050, catalog_watts: 4900 },
    Room { name: "Bathroom", kind: :bathroom, heat_loss: 330, catalog_watts: 1700 },
    Room { name: "Bedroom", kind: :bedroom, heat_loss: 560, catalog_watts: 2400 },
    Room { name: "Nursery", kind: :bedroom, heat_loss: 430, catalog_watts: 1900 }.on_microbore(6),
    Room { name: "Study", kind: :study, heat_loss: 420, catalog_watts: 1900 },
    Room { name: "Loft", kind: :bedroom, heat_loss: 780, catalog_watts: 1700 },
  ]
  Visit(
    "Two of the bedrooms have been cold ever since we converted the loft.",
    House { rooms, rooms_per_floor: 3 },
    Settings { notches: [8, 8, 8, 8, 8, 8, 8, 8], water: 44 },
  )
}
