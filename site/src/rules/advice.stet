// What an old hand would do next.
import ./job { Job }
import ./judging/fairness
import ./judging/sizing { WrongRadiator }
import ./judging/verdict { Finding }
import ./valve { Notch }

pub type Advice =
  | measure(room: Int)
  | wait
  | refit(WrongRadiator)
  | open(room: Int)
  | throttle(room: Int, notch: Notch)
  | cool_water
  | heat_water
  | hand_over

// Every turn of a valve that this suggests is toward the expert's, so it can't go in circles.
pub fn next_step(job: Job) -> Advice {
  spec found = verdict.judge(job.visit, job.settings)
  spec is_fair = fairness.holds_none_back(job.visit.home, job.settings)
  spec is_well_fitted = sizing.has_none_wrong(job.visit)
  claim (result == :hand_over)
    == (job.is_settled() and found.outcome == :balanced and is_fair and is_well_fitted)

  // In a settled house, the first wrong radiator comes before anything else.
  claim (result is :refit(_)) == (job.is_settled() and not is_well_fitted)
  claim if result is :refit(wrong) { sizing.wrong_radiators(job.visit).first() == wrong }

  // Where the valves are wrong as well as the water, they come before it.
  claim if found.findings.has(:starved_and_too_cool) or not is_fair {
    result is :wait | :refit(_) | :measure(_) | :open(_) | :throttle(_, _)
  }

  if not job.is_settled() { return :wait }
  if sizing.wrong_radiators(job.visit).first() is some(wrong) { return :refit(wrong) }

  (judged, held_back) = (job.verdict(), job.held_back_rooms())
  if judged.findings.find_where(it => it.is_fault()) is some(cold) {
    if job.adjustments.is_empty() and job.kit.clips.size < 2 { return :measure(cold) }
  }

  if held_back.is_empty() and not judged.findings.has(:starved_and_too_cool) {
    if judged.outcome == :balanced { return :hand_over }
    if judged.outcome == :running_hot { return :cool_water }
    if judged.findings.has(:water_too_cool) { return :heat_water }
  }

  valve_tip(job, judged.findings, held_back)
}

fn valve_tip(job: Job, findings: [Finding], held_back: [Int]) -> Advice {
  claim result is :open(_) | :throttle(_, _)

  var could_spare = List<Int>()
  for index, finding in findings {
    if finding is :shut_off | :starved | :starved_and_too_cool or held_back.has(index) {
      if spare_notches(job, index) < 0 { return :open(index) }
    } else if spare_notches(job, index) > 0 {
      could_spare.push(index)
    }
  }

  // One notch down from wide open does almost nothing, so this goes most of the way.
  greedy = greediest(job, findings, could_spare)
    else panic("a starved room's water must be going somewhere")
  :throttle(greedy, job.visit.expert.notches[greedy] + spare_notches(job, greedy) / 3)
}

fn spare_notches(job: Job, room: Int) -> Int {
  job.settings.notches[room] - job.visit.expert.notches[room]
}

// The one that takes the most for its needs. A room that the cool water leaves cold comes last.
fn greediest(job: Job, findings: [Finding], candidates: [Int]) -> Int? {
  (rooms, flow) = (job.visit.home.rooms, job.flow())
  candidates.max_by(
    index => (not findings[index].is_fault(), flow.through(index) / rooms[index].heat_loss)
  )
}
