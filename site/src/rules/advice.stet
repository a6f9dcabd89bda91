// What an old hand would do next.
import ./job { Job }
import ./valve { Notch }
import ./verdict { Finding }

pub type Advice =
  | measure(room: Int)
  | wait
  | open(room: Int)
  | throttle(room: Int, notch: Notch)
  | cool_water
  | heat_water
  | hand_over

// Every turn of a valve that this suggests is toward the best settings, so it can't go in circles.
pub fn next_step(work: Job) -> Advice {
  if not work.is_settled() { return :wait }

  judged = work.verdict()
  if judged.outcome == :balanced { return :hand_over }
  cold = judged.findings.find_where(it => it.is_fault()) else return :cool_water
  if work.adjustments.is_empty() and work.kit.clips.size < 2 { return :measure(cold) }
  if judged.findings.has(:water_too_cool) { return :heat_water }

  for index, finding in judged.findings {
    if finding.is_fault() and spare_notches(work, index) < 0 { return :open(index) }
  }

  // One notch down from wide open does almost nothing, so this goes most of the way.
  greedy =
    greediest(work, judged.findings) else panic("a starved room's water must be going somewhere")
  :throttle(greedy, work.visit.best.notches[greedy] + spare_notches(work, greedy) / 3)
}

fn spare_notches(work: Job, room: Int) -> Int {
  work.settings.notches[room] - work.visit.best.notches[room]
}

// Of the rooms that could spare some water, the one that takes the most for its needs.
fn greediest(work: Job, findings: [Finding]) -> Int? {
  (rooms, flow) = (work.visit.home.rooms, work.flow())
  var candidates = List<Int>()
  for index, finding in findings {
    if not finding.is_fault() and spare_notches(work, index) > 0 { candidates.push(index) }
  }

  candidates.max_by(index => flow.through(index) / rooms[index].heat_loss)
}
