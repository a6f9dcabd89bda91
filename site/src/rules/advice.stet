// What an old hand would do next.
import ./job { Job }
import ./valve { Notch }
import ./verdict { Verdict }

pub type Advice =
  | measure(room: Int)
  | wait
  | open(room: Int)
  | throttle(room: Int, notch: Notch)
  | cool_water
  | heat_water
  | hand_over

// Every turn of a valve that this suggests is toward the best settings, so it can't go in circles.
pub fn next_step(work: Job) -> Advice {
  spec found = verdict.judge(work.visit, work.settings)
  claim if found.findings.has(:starved_and_too_cool) { result != :heat_water }

  if not work.is_settled() { return :wait }

  judged = work.verdict()
  if judged.outcome == :balanced { return :hand_over }
  cold = judged.findings.find_where(it => it.is_fault()) else return :cool_water
  if work.adjustments.is_empty() and work.kit.clips.size < 2 { return :measure(cold) }
  if judged.findings.has(:water_too_cool) and not judged.findings.has(:starved_and_too_cool) {
    return :heat_water
  }

  for index in 0..judged.findings.size {
    if wants_water(judged, index) and spare_notches(work, index) < 0 { return :open(index) }
  }

  // One notch down from wide open does almost nothing, so this goes most of the way.
  greedy = greediest(work, judged) else panic("a starved room's water must be going somewhere")
  :throttle(greedy, work.visit.best.notches[greedy] + spare_notches(work, greedy) / 3)
}

fn wants_water(judged: Verdict, room: Int) -> Bool {
  judged.findings[room] is :shut_off | :starved | :starved_and_too_cool
}

fn spare_notches(work: Job, room: Int) -> Int {
  work.settings.notches[room] - work.visit.best.notches[room]
}

// Of the rooms that could spare some water, the one that takes the most for its needs. A room
// that's only cold because the water is too cool comes last.
fn greediest(work: Job, judged: Verdict) -> Int? {
  (rooms, flow) = (work.visit.home.rooms, work.flow())
  var candidates = List<Int>()
  for index in 0..rooms.size {
    if not wants_water(judged, index) and spare_notches(work, index) > 0 { candidates.push(index) }
  }

  candidates.max_by(
    index => (not judged.findings[index].is_fault(), flow.through(index) / rooms[index].heat_loss)
  )
}
