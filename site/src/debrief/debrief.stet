// What the trainee is told when he hands the house over.
import icons { Icon }
import widgets/dialog
import ../rules/job { Job }
import ../rules/judging/awards
import ../rules/judging/fairness
import ../rules/judging/sizing { WrongRadiator }
import ../rules/judging/verdict { Outcome, Verdict }
import ../rules/progress { Address }
import ../session/controls
import ../session/questions
import ../session/screen
import ../session/store
import ../wording { degrees }
import ./rooms { RoomTable }
import ./timeline { Timeline }
import ./water { LowestWater }

pub view Debrief(job: Job) {
  live judged = job.verdict()

  <dialog.Dialog class="debrief" aria-label="Debrief" on.close={screen.close_debrief()}>
    <header class="outcome {@judged.outcome.name}">
      <Icon
        name={match @judged.outcome {
          :balanced => icons.circle_check
          :running_hot => icons.flame
          :left_cold => icons.snowflake
        }}
      />
      <div>
        <h2 tabindex="-1" autofocus>{headline(@judged.outcome)}</h2>
        <p>{summary(job, @judged)}</p>
        for wrong in sizing.wrong_radiators(job.visit) key wrong.room {
          <p class="wrong-radiator">{wrong_radiator_note(job, wrong)}</p>
        }
        for room in job.held_back_rooms() { <p class="held-back">{held_back_note(job, room)}</p> }
        <Timing job={job}/>
      </div>
    </header>
    if not job.is_settled() {
      <p class="alert warning unsettled">
        "The house hadn't settled. It's judged on where each room will end up, "
        "which may not be what you last saw."
      </p>
    }
    <LowestWater job={job}/>
    <RoomTable job={job} findings={@judged.findings}/>
    <Timeline job={job}/>
    <footer class="choices">
      <button on.click={screen.close_debrief()}>"Back to the valves"</button>
      if @judged.outcome == :balanced { <NextHouse/> }
    </footer>
  </dialog.Dialog>
}

// The list of adjustments is a long way down, so its gist goes at the top.
view Timing(job: Job) {
  award = awards.award_for(job)

  if award == :two_stars {
    <p class="timing">
      "★★ You let every change settle before the next, and chose the new radiator well."
    </p>
  } else if award == :one_star {
    <p class="timing">"★ You let every change settle before the next."</p>
  } else if job.early_count() > 0 {
    <p class="timing">"You made {job.early_count().with_noun("adjustment")} too early."</p>
  }
}

view NextHouse() {
  if Address.all.get(Int(store.address) + 1) is some(next) {
    <button class="primary" on.click={controls.go_to(next)}>"Next house"</button>
  } else {
    <button class="primary" on.click={questions.take_new_house()}>"Next house"</button>
  }
}

table headline(outcome: Outcome) -> Str {
  :balanced    => "Balanced"
  :running_hot => "Warm, but running hot"
  :left_cold   => "Someone will be cold tonight"
}

fn summary(job: Job, judged: Verdict) -> Text {
  water =
    "You left the water at {job.settings.water}°, and the goal was {job.visit.goal()}° or cooler."
  faults = judged.findings.count(it => it.is_fault())
  match judged.outcome {
    :balanced if judged.findings.has(:undersized) =>
      "Every room that has a big enough radiator settles warm. {water}"
    :balanced => "Every room settles warm. {water}"
    :running_hot => water
    :left_cold => "{faults.with_noun("room")} will settle needlessly cold. {water}"
  }
}

fn held_back_note(job: Job, room: Int) -> Text {
  (home, water) = (job.visit.home, job.settings.water)
  own_air = home.settled_air(room, job.flow(), water)
  "The {home.rooms[room].name.lower_ascii()}'s radiator is too small, which isn't your fault. "
    + "But as the valves stand it settles at {degrees(own_air)}, "
    + "where a fair share of water gives {degrees(fairness.fair_air(home, room, water))}."
}

fn wrong_radiator_note(job: Job, wrong: WrongRadiator) -> Text {
  heated = job.visit.home.rooms[wrong.room]
  (name, fitted, right) = (heated.name.lower_ascii(), heated.catalog_watts, wrong.right_watts)
  match wrong.mistake {
    :too_small => "With {fitted} W in the {name}, no valves can meet the goal. Fit {right} W."
    :too_big => "The {name} didn't need {fitted} W. {right} W would do."
    :needless => "The {name}'s radiator was big enough. Balancing would have done."
  }
}
