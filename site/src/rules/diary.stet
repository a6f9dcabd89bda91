// A job is saved as the list of what the trainee did, and is rebuilt by doing it all again.
import json { Json }
import ./house { Water }
import ./job { Job }
import ./thermometers { Spot }
import ./valve { Notch }
import ./visits { Visit }

// A longer wait is written as several, so that one damaged number can't hang the page.
const longest_wait = 500

pub type Steps = Int where 1 <= it <= longest_wait

pub type Move =
  | turn(room: Size, notch: Notch)
  | set_water(Water)
  | clip(Spot)
  | wait(Steps)
  | hand_over
  | fit(room: Size, watts: Int)

pub Move is Json

pub fn perform(edit work: Job, move: Move) {
  spec was = old work.settings

  // A move sets the control that it names, and no other.
  claim work.settings.notches == match move {
    :turn(room, notch) if room < work.visit.home.rooms.size => was.notches.with_item_at(room, notch)
    else => was.notches
  }

  claim work.settings.water == if move is :set_water(water) { water } else { was.water }
  claim work.visit.home == match move {
    :fit(room, watts) if old work.visit.offers(room, watts) =>
      old work.visit.home.with_radiator(room, watts)
    else => old work.visit.home
  }

  claim work.visit.goal() == old work.visit.goal()
  claim if move is :clip(_) | :wait(_) | :hand_over { work.adjustments == old work.adjustments }

  // Handing over lists every adjustment and passes no time, and no move changes what's been listed.
  claim if move == :hand_over {
    work.listed == work.adjustments.size and work.past.size == old work.past.size
  }

  claim work.keeps_listed(old work)

  // Saved text can be edited by hand, and so may name a room or a size that isn't there.
  room_count = work.visit.home.rooms.size
  match move {
    :turn(room, notch) => if room < room_count { work.turn_valve(room, notch) }
    :set_water(water) => work.set_water(water)
    :clip(spot) => if spot.room < room_count { work.toggle_clip(spot) }
    :wait(steps) => for _ in 0..steps { work.wait_a_step() }
    :hand_over => work.hand_over()
    :fit(room, watts) => if work.visit.offers(room, watts) { work.fit_radiator(room, watts) }
  }
}

pub fn write(edit moves: List<Move>, move: Move) {
  if move is :wait(more) and moves.last() is some(:wait(steps)) and steps + more <= longest_wait {
    moves[moves.size - 1] = :wait(steps + more)
  } else {
    moves.push(move)
  }
}

pub fn replay(take visit: Visit, moves: [Move]) -> Job {
  var work = Job(visit)
  for move in moves { perform(edit work, move) }

  work
}
