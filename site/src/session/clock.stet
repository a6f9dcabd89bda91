// Lets pretend time pass, a step at a time.
import ../rules/temperatures { step_minutes }
import ./screen
import ./store

// The real time that one step of pretend time takes.
const step_time = 40ms

type Wait = stopped | minutes(Int) | until_settled

var waiting = Wait.stopped

pub fn wait_minutes(minutes: Int) {
  @waiting = :minutes(if @waiting is :minutes(left) { left + minutes } else { minutes })
}

pub fn wait_until_settled() { @waiting = :until_settled }

pub fn stop() { @waiting = :stopped }

task pass_time {
  run while @waiting != :stopped

  loop {
    await sleep(step_time)

    // Finding that another tab has moved on stops this clock.
    store.catch_up()
    if @waiting == :stopped { return }

    store.save_clock_step()
    screen.perform(:wait(1))
    @waiting = match @waiting {
      :minutes(left) if left > step_minutes => :minutes(left - step_minutes)
      :until_settled if not screen.job.is_settled() => :until_settled
      else => :stopped
    }
  }
}
