// Finds the expert's valves and water for a house, which set the trainee's goal.
import ./house { House, Settings, Water, coolest_water, hottest_water }
import ./network { Flow }
import ./valve { Notch }

// The coolest water at which every room can have its share, and the narrowest notches that allow
// it. It's none if the house can't be warmed at all.
//
// Every valve starts at its first notch, and is opened only when its room wants more. Opening the
// others or cooling the water could only make that room colder, so no notch is ever opened in vain,
// and a room that wants more while wide open shows that no setting works.
pub fn settings_for(home: House) -> Settings? {
  claim if result is some(found) { home.is_warm_spec(home.flow(found.notches), found.water) }

  var coolest: Settings? = none
  var notches = List.filled(home.rooms.size, Notch(1))
  for water in reverse coolest_water..=hottest_water {
    notches = opened_until_warm(home, notches, water) else break
    coolest = Settings { notches, water }
  }

  coolest
}

fn opened_until_warm(home: House, take notches: List<Notch>, water: Water) -> List<Notch>? {
  loop {
    flow = home.flow(notches)
    index = first_wanting(home, flow, water) else return notches
    notches[index] = try Notch.of(notches[index] + 1)
  }
}

fn first_wanting(home: House, flow: Flow, water: Water) -> Int? {
  claim if result is none { home.is_warm_spec(flow, water) }

  for index, room in home.rooms {
    // An undersized radiator can't warm its room, but the goal mustn't rely on starving it.
    is_stinted = room.is_undersized() and flow.through(index) < room.fair_share()
    if is_stinted or home.is_short(index, flow, water) { return index }
  }

  none
}
