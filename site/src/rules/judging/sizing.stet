// Judges the radiators that the trainee has fitted. That doesn't depend on his valves or water.
import ../catalog
import ../expert
import ../visits { Visit }

// A new radiator may be this many watts over the right size.
pub const forgiven_watts = 1000

pub type Mistake = too_small | too_big | needless

// `right_watts` is what belongs there: the right size, or the original if the new one is needless.
pub data WrongRadiator { room: Int, mistake: Mistake, right_watts: Int }

pub spec fn has_replaced_undersized_spec(visit: Visit, room: Int) -> Bool {
  require 0 <= room < visit.home.rooms.size

  found = visit.original.rooms[room]
  found.most_watts() < found.heat_loss
    and visit.home.rooms[room].catalog_watts != found.catalog_watts
}

pub fn has_replaced_undersized(visit: Visit, room: Int) -> Bool {
  claim result == has_replaced_undersized_spec(visit, room)

  visit.has_new_radiator(room) and visit.original.rooms[room].is_undersized()
}

// With the radiators as they stand, even an expert needs water that's hotter than the goal.
pub spec fn is_too_small_spec(visit: Visit, room: Int) -> Bool {
  require 0 <= room < visit.home.rooms.size

  has_replaced_undersized_spec(visit, room) and visit.expert.water > visit.original_expert_water + 1
}

pub fn is_too_small(visit: Visit, room: Int) -> Bool {
  claim result == is_too_small_spec(visit, room)

  has_replaced_undersized(visit, room) and visit.expert.water > visit.goal()
}

// Checks `right_size`.
spec fn would_do(visit: Visit, room: Int, watts: Int) -> Bool {
  require 0 <= room < visit.home.rooms.size

  catalog.is_new_size(visit.original.rooms[room], watts)
    and expert.settings_for(visit.original.with_radiator(room, watts)) is some(settings)
    and settings.water <= visit.original_expert_water + 1
}

// The smallest new radiator with which the goal can be met, with the others as they were found.
pub fn right_size(visit: Visit, room: Int) -> Int {
  require 0 <= room < visit.home.rooms.size
  claim would_do(visit, room, result)
  claim every watts: Int { watts >= result or not would_do(visit, room, watts) }

  for watts in catalog.new_sizes(visit.original.rooms[room]) {
    settings = expert.settings_for(visit.original.with_radiator(room, watts)) else continue
    if settings.water <= visit.goal() { return watts }
  }

  panic("every undersized radiator's room has a right size")
}

// This and the next two check `wrong_radiators`.
spec fn is_mistake(visit: Visit, room: Int, mistake: Mistake) -> Bool {
  require 0 <= room < visit.home.rooms.size

  (found, fitted) = (visit.original.rooms[room], visit.home.rooms[room].catalog_watts)
  match mistake {
    :too_small => is_too_small_spec(visit, room)
    :too_big => has_replaced_undersized_spec(visit, room)
      and not is_too_small_spec(visit, room)
      and fitted > right_size(visit, room) + 1000
    :needless => fitted != found.catalog_watts and found.most_watts() >= found.heat_loss
  }
}

pub spec fn has_none_wrong(visit: Visit) -> Bool {
  every room in 0..visit.home.rooms.size {
    every mistake: Mistake { not is_mistake(visit, room, mistake) }
  }
}

spec fn is_true_of(visit: Visit, wrong: WrongRadiator) -> Bool {
  0 <= wrong.room < visit.home.rooms.size
    and is_mistake(visit, wrong.room, wrong.mistake)
    and wrong.right_watts
      == if wrong.mistake == :needless {
        visit.original.rooms[wrong.room].catalog_watts
      } else {
        right_size(visit, wrong.room)
      }
}

// They're in the order of the rooms, as the debrief's table is.
pub fn wrong_radiators(visit: Visit) -> List<WrongRadiator> {
  claim result.is_empty() == has_none_wrong(visit)
  claim every wrong in result { is_true_of(visit, wrong) }
  claim every room in 0..visit.home.rooms.size {
    every mistake: Mistake {
      if is_mistake(visit, room, mistake) {
        any wrong in result { wrong.room == room }
      }
    }
  }

  claim every later in 1..result.size { result[later - 1].room < result[later].room }

  var found = List<WrongRadiator>()
  for room in 0..visit.home.rooms.size {
    if wrong_radiator_in(visit, room) is some(wrong) { found.push(wrong) }
  }

  found
}

// A trainee who fits just the size that he's told to, or fits nothing, is never told that it's
// wrong.
pub proof fn doing_as_told_is_never_wrong(visit: Visit, room: Int) {
  require 0 <= room < visit.home.rooms.size

  claim if visit.home == visit.original { has_none_wrong(visit) }
  claim if visit.original.rooms[room].is_undersized()
      and right_size(visit, room) returns watts
      and visit.home == visit.original.with_radiator(room, watts)
      and expert.settings_for(visit.home) == visit.expert {
    has_none_wrong(visit)
  }
}

fn wrong_radiator_in(visit: Visit, room: Int) -> WrongRadiator? {
  if not visit.has_new_radiator(room) { return none }
  original = visit.original.rooms[room]
  if not original.is_undersized() {
    return WrongRadiator { room, mistake: :needless, right_watts: original.catalog_watts }
  }

  right_watts = right_size(visit, room)
  if is_too_small(visit, room) {
    return WrongRadiator { room, mistake: :too_small, right_watts }
  }

  if visit.home.rooms[room].catalog_watts <= right_watts + forgiven_watts { return none }
  WrongRadiator { room, mistake: :too_big, right_watts }
}
