// Judges whether the valves give an undersized radiator its fair share of the water.
import ../house { House, Settings, Water }
import ../room
import ../valve

// The valves may cost an undersized radiator's room this many tenths of a degree.
const forgiven_tenths = 5

// Where a room would settle on its fair share of this water.
pub fn fair_air(home: House, index: Int, water: Water) -> F64 {
  home.rooms[index].settled_air(home.rooms[index].fair_share(), F64(water))
}

// What the claims mean by a room that's held back.
spec fn holds_back(home: House, index: Int, settings: Settings) -> Bool {
  require 0 <= index < home.rooms.size

  (heated, flow) = (home.rooms[index], home.flow(settings.notches))
  own = room.tenths(heated.settled_air(flow.through(index), F64(settings.water)))
  heated.most_watts() < heated.heat_loss
    and settings.notches.get(index) != valve.closed
    and own < heated.kind.target * 10
    and room.tenths(heated.settled_air(heated.fair_share(), F64(settings.water))) > own + 5
}

pub spec fn holds_none_back(home: House, settings: Settings) -> Bool {
  every index in 0..home.rooms.size { not holds_back(home, index, settings) }
}

// The cold rooms whose radiators are too small, and which the valves make colder still.
pub fn held_back_rooms(home: House, settings: Settings) -> List<Int> {
  claim result.is_empty() == holds_none_back(home, settings)
  claim every index: Int {
    result.has(index) == (0 <= index < home.rooms.size and holds_back(home, index, settings))
  }

  flow = home.flow(settings.notches)
  var held_back = List<Int>()
  for index, heated in home.rooms {
    invariant every found in held_back { 0 <= found < index and holds_back(home, found, settings) }
    invariant every done in 0..index { held_back.has(done) or not holds_back(home, done, settings) }

    if not heated.is_undersized() or settings.notches[index] == valve.closed { continue }
    air = home.settled_air(index, flow, settings.water)
    lost = room.tenths(fair_air(home, index, settings.water)) - room.tenths(air)
    if not heated.is_warm_at(air) and lost > forgiven_tenths { held_back.push(index) }
  }

  held_back
}
