// Judges whether the valves give an undersized radiator its fair share of the water.
import ../house { House, Settings, Water }
import ../network { Flow }
import ../room
import ../valve

// The valves may cost an undersized radiator's room this many tenths of a degree.
const forgiven_tenths = 5

// Checks whether `held_back_rooms` is empty.
pub spec fn holds_none_back(home: House, settings: Settings) -> Bool {
  every index in 0..home.rooms.size {
    not is_held_back_spec(home, settings, home.flow(settings.notches), index)
  }
}

pub fn held_back_rooms(home: House, settings: Settings) -> List<Int> {
  spec solved = home.flow(settings.notches)
  claim result.is_empty() == holds_none_back(home, settings)
  claim every index: Int {
    result.has(index)
      == (0 <= index < home.rooms.size and is_held_back_spec(home, settings, solved, index))
  }

  flow = home.flow(settings.notches)
  var held_back = List<Int>()
  for index in 0..home.rooms.size {
    if is_held_back(home, settings, flow, index) { held_back.push(index) }
  }

  held_back
}

// Where a room would settle on its fair share of this water.
pub fn fair_air(home: House, index: Int, water: Water) -> F64 {
  home.rooms[index].settled_air(home.rooms[index].fair_share(), F64(water))
}

spec fn is_held_back_spec(home: House, settings: Settings, flow: Flow, index: Int) -> Bool {
  require 0 <= index < home.rooms.size

  heated = home.rooms[index]
  own = room.tenths(heated.settled_air(flow.through(index), F64(settings.water)))
  heated.most_watts() < heated.heat_loss
    and settings.notches.get(index) != valve.closed
    and own < heated.kind.target * 10
    and room.tenths(heated.settled_air(heated.fair_share(), F64(settings.water))) > own + 5
}

// Whether a room is cold because its radiator is too small, and the valves make it colder still.
fn is_held_back(home: House, settings: Settings, flow: Flow, index: Int) -> Bool {
  claim result == is_held_back_spec(home, settings, flow, index)

  heated = home.rooms[index]
  if not heated.is_undersized() or settings.notches[index] == valve.closed { return false }
  air = home.settled_air(index, flow, settings.water)
  lost = room.tenths(fair_air(home, index, settings.water)) - room.tenths(air)
  not heated.is_warm_at(air) and lost > forgiven_tenths
}
