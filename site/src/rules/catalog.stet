// The radiators that an installer can order, each known by its catalog watts.
import ./room { Room }

const smallest = 1000
const largest = 8000
const step = 500

// Checks `new_sizes`, `on_offer` and `Visit.offers`. `original` is the room as it was found.
pub spec fn is_new_size(original: Room, watts: Int) -> Bool {
  1000 <= watts <= 8000
    and watts % 500 == 0
    and watts > original.catalog_watts
    and Room { ..original, catalog_watts: watts }.most_watts() >= original.heat_loss
}

// The sizes that could replace a room's original radiator, from the smallest up.
pub fn new_sizes(original: Room) -> List<Int> {
  claim every watts: Int { result.has(watts) == is_new_size(original, watts) }
  claim every later in 0..result.size {
    every earlier in 0..later { result[earlier] < result[later] }
  }

  var sizes = List<Int>()
  for watts in smallest..=largest by step {
    if watts > original.catalog_watts and not original.with_radiator(watts).is_undersized() {
      sizes.push(watts)
    }
  }

  sizes
}

// All that the trainee can choose from.
pub fn on_offer(original: Room) -> List<Int> {
  claim every watts: Int {
    result.has(watts) == (watts == original.catalog_watts or is_new_size(original, watts))
  }

  [original.catalog_watts] + new_sizes(original)
}
