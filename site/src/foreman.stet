// The foreman's tips, which the trainee can turn on and off.
import icons { Icon }
import ./rules/advice
import ./rules/job { Job }
import ./rules/judging/sizing { WrongRadiator }
import ./session/screen

pub view Foreman(starts_on: Bool) {
  var is_on = starts_on

  <section class="foreman">
    <Icon name={icons.hard_hat}/>
    <p class="tip" class.muted={not @is_on} aria-live="polite">
      if @is_on { {tip(screen.job)} } else { "The foreman is in the van if you need him." }
    </p>
    <label><input type="checkbox" role="switch" checked={edit @is_on}/>"Tips"</label>
  </section>
}

fn tip(job: Job) -> Text {
  names = job.visit.home.rooms.map(room => room.name.lower_ascii())
  match advice.next_step(job) {
    :measure(room) => "Measure first. Press the two dashed buttons in the {names[room]} to clip "
      + "a thermometer to each of its pipes."
    :wait => "Once you've set it, let time pass. The pipes answer in minutes, but rooms take hours."
    :refit(wrong) => refit_tip(names[wrong.room], wrong)
    :open(room) => "The {names[room]} valve is too tight. Open it a little."
    :throttle(room, notch) =>
      "The {names[room]} is taking more than its share, so compare its drop. "
        + "Try that valve at {notch}, and the water will go to the others."
    :cool_water => "No room is short of water. Turn the heat pump down, and see which cools first."
    :heat_water => "That water is too cool to warm the whole house. Turn it up a little."
    :hand_over => if job.verdict().findings.find(:undersized) is some(room) {
      "That's balanced, so hand it over. The {names[room]} needs a bigger radiator."
    } else {
      "Warm rooms and cool water. Hand it over."
    }
  }
}

fn refit_tip(name: Str, wrong: WrongRadiator) -> Text {
  match wrong.mistake {
    :too_small => "The {name}'s new radiator is too small for the goal. Fit {wrong.right_watts} W."
    :too_big => "The {name}'s new radiator is bigger than it needs. Fit {wrong.right_watts} W."
    :needless => "The {name}'s radiator was big enough. Put the original back."
  }
}
