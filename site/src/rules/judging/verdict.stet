// Judges a job. Nothing here is told the time or the present temperatures, so a verdict can only
// depend on where the rooms settle.
import ../house { Settings, Water }
import ../network { Flow }
import ../valve
import ../visits { Visit }
import ./sizing

// Why a room is as it is. Only the last two put it down to the balancing.
pub type Finding =
  | warm
  | shut_off
  | undersized
  | new_too_small
  | water_too_cool
  | starved
  | starved_and_too_cool

pub type Outcome = balanced | running_hot | left_cold

pub data Verdict { outcome: Outcome, findings: List<Finding> }

pub fn judge(visit: Visit, settings: Settings) -> Verdict {
  spec home = visit.home
  spec solved = home.flow(settings.notches)
  spec enough_water = min(visit.expert.water, visit.original_expert_water + 1)
  spec is_nobody_let_down = every index, room in home.rooms {
    settings.notches[index] != valve.closed
      and (room.most_watts() < room.heat_loss or home.reaches_target(index, solved, settings.water))
  }

  claim result.findings.size == home.rooms.size

  // The job succeeds just when the water is within a degree of the expert's for the original
  // radiators, no radiator is shut off, and every room settles at its target unless its radiator is
  // undersized.
  claim (result.outcome == :balanced)
    == (is_nobody_let_down and settings.water <= visit.original_expert_water + 1)

  // However hot the water is, an undersized radiator's room doesn't make it a cold house.
  claim (result.outcome == :running_hot)
    == (is_nobody_let_down and settings.water > visit.original_expert_water + 1)
  claim (result.outcome == :left_cold) == not is_nobody_let_down

  // What's said of each room is true of it. No two of these can hold at once.
  claim every index, room in home.rooms {
    is_open = settings.notches[index] != valve.closed
    is_cold = not home.reaches_target(index, solved, settings.water)
    is_big_enough = room.most_watts() >= room.heat_loss
    is_too_small = sizing.is_too_small_spec(visit, index)
    is_let_down = is_open and is_cold and is_big_enough and not is_too_small
    is_too_cool = settings.water < enough_water
    has_its_share = home.reaches_target(index, solved, enough_water)
    match result.findings[index] {
      :shut_off => not is_open
      :warm => is_open and not is_cold
      :undersized => is_open and is_cold and not is_big_enough
      :new_too_small => is_open and is_cold and is_big_enough and is_too_small
      :water_too_cool => is_let_down and is_too_cool and has_its_share
      :starved => is_let_down and not is_too_cool
      :starved_and_too_cool => is_let_down and is_too_cool and not has_its_share
    }
  }

  // Neither an undersized radiator nor a new one that's too small is blamed on the balancing.
  claim every index, room in home.rooms {
    if room.is_undersized() or sizing.is_too_small_spec(visit, index) {
      result.findings[index] is not :starved | :starved_and_too_cool
    }
  }

  // Nobody is sent to turn the heat pump up past the goal. If the water is said to be too cool,
  // there's a degree to spare, and if it alone is blamed, water that meets the goal warms the room.
  claim every finding in result.findings {
    if finding is :water_too_cool | :starved_and_too_cool { settings.water < visit.goal() }
  }

  claim every index, finding in result.findings {
    if finding == :water_too_cool {
      any water: Water {
        water <= visit.goal() and home.reaches_target(index, solved, water)
      }
    }
  }

  flow = visit.home.flow(settings.notches)
  findings =
    List.filled_by(visit.home.rooms.size, index => finding_for(visit, settings, flow, index))
  outcome: Outcome = if findings.any(it => it.is_fault()) {
    :left_cold
  } else if settings.water > visit.goal() {
    :running_hot
  } else {
    :balanced
  }

  Verdict { outcome, findings }
}

// The debrief never names a lowest water that the verdict would contradict. A trainee who turns the
// dial to it leaves nobody cold, and one who goes below it does.
pub proof fn lowest_water_agrees_with_verdict(visit: Visit, settings: Settings) {
  require settings.notches.size == visit.home.rooms.size

  claim if judge(visit, settings) returns judged
      and visit.home.lowest_water(settings.notches) returns lowest {
    if not (lowest is some(water) and settings.water >= water) {
      judged.outcome == :left_cold
    } else if lowest == settings.water {
      judged.outcome != :left_cold
    }
  }
}

// Whether the trainee could have put this right.
pub fn Finding.is_fault(self) -> Bool {
  // The debrief counts the faults, and the foreman acts on them.
  claim result == (self != :warm and self != :undersized)

  match self {
    :warm | :undersized => false
    :shut_off | :new_too_small | :water_too_cool | :starved | :starved_and_too_cool => true
  }
}

fn finding_for(visit: Visit, settings: Settings, flow: Flow, index: Int) -> Finding {
  room = visit.home.rooms[index]
  if settings.notches[index] == valve.closed { return :shut_off }
  if room.is_warm_at(visit.home.settled_air(index, flow, settings.water)) { return :warm }
  if room.is_undersized() { return :undersized }
  if sizing.is_too_small(visit, index) { return :new_too_small }

  // A new radiator that's too small lifts the expert's water above the goal.
  enough_water = Water(min(visit.expert.water, visit.goal()))
  if settings.water >= enough_water { return :starved }
  if visit.home.is_short(index, flow, enough_water) { return :starved_and_too_cool }
  :water_too_cool
}
