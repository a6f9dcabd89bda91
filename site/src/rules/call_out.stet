// Makes up a house from a number. The same number always gives the same house.
import random
import ./expert
import ./house { House, Settings }
import ./room { Kind, Room, design_water }
import ./valve { Notch }
import ./visits { Visit }

pub const last_number = 9999

pub type Number = Int where 1 <= it <= last_number

// A house is only worth a visit if balancing it saves this many degrees.
const least_saving = 6

// Each room's name, its kind, and a typical heat loss.
const downstairs: List<(Text, Kind, Int)> = [
  ("Kitchen", :kitchen, 560), ("Dining room", :dining, 600), ("Living room", :living, 1000),
]

const upstairs: List<(Text, Kind, Int)> = [
  ("Bathroom", :bathroom, 340), ("Bedroom", :bedroom, 620), ("Nursery", :bedroom, 420),
  ("Study", :study, 420), ("Guest room", :bedroom, 500), ("Playroom", :living, 560),
]

pub fn visit(number: Number) -> Visit {
  var dice = random.new(u64(number))
  loop {
    if worth_a_visit(invent_house(edit dice)) is some(found) { return found }
  }
}

fn worth_a_visit(take home: House) -> Visit? {
  expert_settings = try expert.settings_for(home)
  if expert_settings.water >= design_water { return none }

  notches = List.filled(home.rooms.size, Notch(valve.wide_open))
  as_found = Settings { notches, water: expert_settings.water + 3 }
  if (try home.lowest_water(notches)) < expert_settings.water + least_saving { return none }

  name = home.rooms[try most_starved(home, as_found)].name.lower_ascii()
  complaint = "We have to wear coats in the {name}. Is the heat pump broken?"
  Visit.with_expert(complaint, home, as_found, expert_settings)
}

// Of the rooms that balancing could warm, the one that's farthest below its target.
fn most_starved(home: House, settings: Settings) -> Int? {
  (flow, water) = (home.flow(settings.notches), settings.water)
  List
    .filled_by(home.rooms.size, index => Int(index))
    .filter(index => home.is_short(index, flow, water))
    .min_by(index => home.settled_air(index, flow, water) - F64(home.rooms[index].target()))
}

fn invent_house(edit dice: random.Rng) -> House {
  var lower = copy downstairs
  var upper: List<(Text, Kind, Int)> = upstairs[..2 + dice.below(upstairs.size - 1)]
  dice.shuffle(edit lower)
  dice.shuffle(edit upper)

  var rooms = List<Room>()
  for (name, kind, usual_loss) in lower + upper {
    heat_loss = usual_loss * (80 + dice.below(41)) / 1000 * 10
    rooms.push(sized(Room { name, kind, heat_loss, catalog_watts: 1000 }, 170 + dice.below(35)))
  }

  remote = lower.size + dice.below(upper.size)
  rooms[remote] = rooms[remote].on_microbore(4 + dice.below(12))
  if dice.below(3) == 0 {
    skimped = dice.below(rooms.size)
    rooms[skimped] = sized(rooms[skimped], 80 + dice.below(15))
  }

  House { rooms, rooms_per_floor: downstairs.size }
}

// Gives a room a radiator that covers this percentage of its loss at the design temperature.
fn sized(heated: Room, percent: Int) -> Room {
  wanted_watts = heated.heat_loss * percent / 100
  heated.with_radiator(heated.catalog_watts * wanted_watts / heated.most_watts())
}
