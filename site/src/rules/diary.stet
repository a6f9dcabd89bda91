// A job is saved as the list of what the trainee did, and is rebuilt by doing it all again.
import json { Json }
import ./house { Water }
import ./job { Job }
import ./thermometers { Spot }
import ./valve { Notch }
import ./visits { Visit }

// A longer wait is written as several, so that one damaged number can't hang the page.
const longest_wait = 500

pub type Steps = Int where 1 <= it <= longest_wait

pub type Move =
  | turn(room: Size, notch: Notch)
  | set_water(Water)
  | clip(Spot)
  | wait(Steps)
  | hand_over
  | fit(room: Size, watts: Int)

pub Move is Json

pub fn perform(edit job: Job, move: Move) {
  spec was = old job.settings

  // A move sets the control that it names, and no other.
  claim job.settings.notches == match move {
    :turn(room, notch) if room < job.visit.home.rooms.size => was.notches.with_item_at(room, notch)
    else => was.notches
  }

  claim job.settings.water == if move is :set_water(water) { water } else { was.water }
  claim job.visit.home == match move {
    :fit(room, watts) if old job.visit.offers(room, watts) =>
      old job.visit.home.with_radiator(room, watts)
    else => old job.visit.home
  }

  claim job.visit.goal() == old job.visit.goal()
  claim if move is :clip(_) | :wait(_) | :hand_over { job.adjustments == old job.adjustments }

  // Handing over lists every adjustment and passes no time, and no move changes what's been listed.
  claim if move == :hand_over {
    job.listed == job.adjustments.size and job.past.size == old job.past.size
  }

  claim job.keeps_listed(old job)

  // Saved text can be edited by hand, and so may name a room or a size that isn't there.
  room_count = job.visit.home.rooms.size
  match move {
    :turn(room, notch) => if room < room_count { job.turn_valve(room, notch) }
    :set_water(water) => job.set_water(water)
    :clip(spot) => if spot.room < room_count { job.toggle_clip(spot) }
    :wait(steps) => for _ in 0..steps { job.wait_a_step() }
    :hand_over => job.hand_over()
    :fit(room, watts) => if job.visit.offers(room, watts) { job.fit_radiator(room, watts) }
  }
}

pub fn write(edit moves: List<Move>, move: Move) {
  if move is :wait(more) and moves.last() is some(:wait(steps)) and steps + more <= longest_wait {
    moves[moves.size - 1] = :wait(steps + more)
  } else {
    moves.push(move)
  }
}

pub fn replay(take visit: Visit, moves: [Move]) -> Job {
  var job = Job(visit)
  for move in moves { perform(edit job, move) }

  job
}
