// The page's state, and all that can change it.
import ./rules/house { Water }
import ./rules/job { Job }
import ./rules/temperatures { step_minutes }
import ./rules/thermometers { Spot }
import ./rules/valve { Notch }
import ./rules/visits

// The real time that one step of pretend time takes.
const step_time = 40ms

type Wait = stopped | minutes(Int) | until_settled

pub var current = Job(visits.cottage())
pub var is_debriefing = false
var waiting = Wait.stopped

pub live home = @current.visit.home
pub live settings = @current.settings
pub live flow = @home.flow(@settings.notches)

// Touching a control stops the clock, so that a few quick clicks count as one adjustment.
pub fn turn_valve(room: Int, notches: Int) {
  notch = Notch.of(@settings.notches[room] + notches) else return
  @waiting = :stopped
  @current.turn_valve(room, notch)
}

pub fn turn_water(degrees: Int) {
  water = Water.of(@settings.water + degrees) else return
  @waiting = :stopped
  @current.set_water(water)
}

pub fn toggle_clip(spot: Spot) { @current.toggle_clip(spot) }

pub fn wait_minutes(minutes: Int) {
  @waiting = :minutes(if @waiting is :minutes(left) { left + minutes } else { minutes })
}

pub fn wait_until_settled() { @waiting = :until_settled }

pub fn hand_over() {
  @waiting = :stopped
  @is_debriefing = true
}

pub fn close_debrief() { @is_debriefing = false }

task pass_time {
  run while @waiting != :stopped

  loop {
    await sleep(step_time)
    @current.wait_a_step()
    @waiting = match @waiting {
      :minutes(left) if left > step_minutes => :minutes(left - step_minutes)
      :until_settled if not @current.is_settled() => :until_settled
      else => :stopped
    }
  }
}
