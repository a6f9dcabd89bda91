// Finds the best that anyone could do in a house, which sets the trainee's goal.
import ./house { House, Settings, Water, coolest_water, hottest_water }
import ./valve { Notch }

// The coolest water that any setting of the valves allows, and the narrowest notches that allow it.
// It's none if the house can't be warmed at all.
//
// Every valve starts at its first notch, and is opened only when its room is short. Opening the
// others or cooling the water could only make that room colder, so no notch is ever opened in vain,
// and a room that's short while wide open shows that no setting works.
pub fn best_settings(home: House) -> Settings? {
  claim if result is some(best) { home.is_warm(home.flow(best.notches), best.water) }

  var best: Settings? = none
  var notches = List.filled(home.rooms.size, Notch(1))
  for water in reverse coolest_water..=hottest_water {
    notches = opened_until_warm(home, notches, water) else break
    best = Settings { notches, water }
  }

  best
}

fn opened_until_warm(home: House, take notches: List<Notch>, water: Water) -> List<Notch>? {
  loop {
    flow = home.flow(notches)
    if home.is_warm(flow, water) { return notches }
    for index in 0..home.rooms.size {
      if home.is_short(index, flow, water) { notches[index] = try Notch.of(notches[index] + 1) }
    }
  }
}
