// Judges a job. Nothing here is told the time or the present temperatures, so a verdict can only
// depend on where the rooms settle.
import ./house { Settings }
import ./network { Flow }
import ./valve
import ./visits { Visit }

// Why a room is as it is. Only `starved` puts it down to the balancing.
pub type Finding = warm | shut_off | undersized | water_too_cool | starved

pub type Outcome = balanced | running_hot | left_cold

pub data Verdict { outcome: Outcome, findings: List<Finding> }

pub fn judge(visit: Visit, settings: Settings) -> Verdict {
  spec home = visit.home
  spec solved = home.flow(settings.notches)
  claim result.findings.size == home.rooms.size

  // The job succeeds just when the water meets the goal, no radiator is shut off, and every room
  // settles at its target unless its radiator is undersized.
  claim (result.outcome == :balanced)
    == (settings.water <= visit.goal()
      and (every index, room in home.rooms {
        settings.notches[index] != valve.closed
          and (room.is_undersized()
            or room.is_warm_at(home.settled_air(index, solved, settings.water)))
      }))

  // An undersized radiator is never blamed on the balancing.
  claim every index, room in home.rooms {
    if room.is_undersized() { result.findings[index] != :starved }
  }

  // Nor is any room, if the water is cooler than the best balance could manage with.
  claim if settings.water < visit.best.water { not result.findings.has(:starved) }

  flow = visit.home.flow(settings.notches)
  findings =
    List.filled_by(visit.home.rooms.size, index => finding_for(visit, settings, flow, index))
  outcome: Outcome = if findings.any(it => it.is_fault()) {
    :left_cold
  } else if settings.water > visit.goal() {
    :running_hot
  } else {
    :balanced
  }

  Verdict { outcome, findings }
}

// Whether the trainee could have put this right.
pub fn Finding.is_fault(self) -> Bool {
  match self {
    :warm | :undersized => false
    :shut_off | :water_too_cool | :starved => true
  }
}

fn finding_for(visit: Visit, settings: Settings, flow: Flow, index: Int) -> Finding {
  room = visit.home.rooms[index]
  if settings.notches[index] == valve.closed { return :shut_off }
  if room.is_warm_at(visit.home.settled_air(index, flow, settings.water)) { return :warm }
  if room.is_undersized() { return :undersized }
  if settings.water < visit.best.water { :water_too_cool } else { :starved }
}
