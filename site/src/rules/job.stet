// A visit in progress: the settings, the pretend time, and all that has happened so far.
import ./house { Settings, Water }
import ./logbook { Adjustment, Control }
import ./network { Flow }
import ./temperatures { Reading, step_minutes }
import ./thermometers { Kit, Spot }
import ./valve { Notch }
import ./verdict { Verdict }
import ./visits { Visit }

pub type Job {
  pub readonly visit: Visit,
  pub readonly settings: Settings,
  pub readonly now: List<Reading>,
  // The readings at each earlier step, from the trainee's arrival on.
  pub readonly past: List<List<Reading>> = [],
  pub readonly adjustments: List<Adjustment> = [],
  pub readonly kit: Kit = Kit(),
  // Where the readings are heading. It's kept because it's slow to work out at every step.
  settled: List<Reading>,
}
  // A verdict depends on these alone, so a trainee gains nothing by when he asks for it.
  claim every method { identical(@visit, old @visit) }
  claim every pub method except [turn_valve, set_water] { identical(@settings, old @settings) }

// The house has been left alone for days, so it starts out settled.
pub fn Job.new(take visit: Visit) -> Job {
  settings = copy visit.as_found
  settled = temperatures.settled(visit.home, visit.home.flow(settings.notches), settings.water)
  Job { visit, settings, now: settled, settled }
}

pub fn Job.minute(self) -> Int { @past.size * step_minutes }

pub fn Job.readings_at(self, step: Int) -> [Reading] {
  if step == @past.size { @now } else { @past[step] }
}

pub fn Job.flow(self) -> Flow { @visit.home.flow(@settings.notches) }

pub fn Job.is_settled(self) -> Bool { @now == @settled }

pub fn Job.early_count(self) -> Int { @adjustments.count(it => it.was_early) }

pub fn Job.verdict(self) -> Verdict { verdict.judge(@visit, @settings) }

pub fn Job.turn_valve(edit self, room: Int, notch: Notch) {
  spec count = old @adjustments.size
  spec is_same_turn = old @adjustments.last() is some(last)
    and last.control == :valve(room)
    and last.minute == old @minute()

  // No other valve moves, and nor does the dial.
  claim @settings.notches == (old @settings.notches).with_item_at(room, notch)
  claim @settings.water == old @settings.water
  claim if old @settings.notches[room] != notch and not is_same_turn {
    @adjustments.size == count + 1 and @adjustments[count].was_early == not old @is_settled()
  }

  from = @settings.notches[room]
  if from == notch { return }
  @settings.notches[room] = notch
  @note_change(:valve(room), from, notch)
}

pub fn Job.set_water(edit self, water: Water) {
  spec count = old @adjustments.size
  spec is_same_turn = old @adjustments.last() is some(last)
    and last.control == :heat_pump
    and last.minute == old @minute()
  claim @settings.water == water and @settings.notches == old @settings.notches
  claim if old @settings.water != water and not is_same_turn {
    @adjustments.size == count + 1 and @adjustments[count].was_early == not old @is_settled()
  }

  from = @settings.water
  if from == water { return }
  @settings.water = water
  @note_change(:heat_pump, from, water)
}

pub fn Job.toggle_clip(edit self, spot: Spot) { @kit.toggle(spot, @past.size) }

pub fn Job.wait_a_step(edit self) {
  next = temperatures.after_step(@visit.home, @flow(), @settings.water, @now)
  @past.push(@now)

  // The last sliver is skipped, so that a settled house shows just what will be judged.
  @now = if temperatures.have_reached(next, @settled) { @settled } else { next }
}

fn Job.note_change(edit self, control: Control, from: Int, to: Int) {
  click = Adjustment { minute: @minute(), control, from, to, was_early: not @is_settled() }
  logbook.record(edit @adjustments, click)
  @settled = temperatures.settled(@visit.home, @flow(), @settings.water)
}
