// A visit in progress: the settings, the pretend time, and all that has happened so far.
import ./expert
import ./house { House, Settings, Water }
import ./judging/fairness
import ./judging/verdict { Verdict }
import ./logbook { Adjustment, Control }
import ./network { Flow }
import ./temperatures { Reading, step_minutes }
import ./thermometers { Kit, Spot }
import ./valve { Notch }
import ./visits { Visit }

pub type Job {
  pub readonly visit: Visit,
  pub readonly settings: Settings,
  pub readonly now: List<Reading>,
  // The readings at each earlier step, from the trainee's arrival on.
  pub readonly past: List<List<Reading>> = [],
  pub readonly adjustments: List<Adjustment> = [],
  // How many of the adjustments, from the first on, a debrief has listed.
  pub readonly listed: Size = 0,
  pub readonly kit: Kit = Kit(),
  // Where the readings are heading. It's kept because it's slow to work out at every step.
  settled: List<Reading>,
}
  // The stored readings always belong to the present settings and radiators.
  claim identical(@settled, resting_readings(@visit.home, @settings))
  claim @settled.size == @visit.home.rooms.size
  claim every index, reading in @settled {
    identical(reading.air, judged_air(@visit.home, @settings, index))
  }
  // A verdict depends on these alone, so a trainee gains nothing by when he asks for it.
  claim every method except [fit_radiator] { identical(@visit, old @visit) }
  claim every pub method except [turn_valve, set_water] { identical(@settings, old @settings) }
  // The goal never moves, and nor does the record of how the house was found.
  claim every method {
    identical(@visit, Visit { ..old @visit, home: @visit.home, expert: @visit.expert })
  }
  // Waiting, clipping and handing over leave the adjustments and their marks alone.
  claim every pub method except [turn_valve, set_water, fit_radiator] {
    @adjustments == old @adjustments
  }
  // Once time has passed since an adjustment, nothing can change it or take it off the list.
  claim every pub method {
    every index, made in old @adjustments {
      if made.minute < old @minute() { @adjustments.get(index) == made }
    }
  }
  // Nor can anything once a debrief has listed it.
  claim @listed <= @adjustments.size
  claim every pub method { @keeps_listed(old self) }
  claim every method except [hand_over] { @listed == old @listed }
  // Only waiting moves the clock or the readings, so nothing else can hurry a house to rest.
  claim every method except [wait_a_step] {
    identical(@now, old @now) and identical(@past, old @past)
  }

// Where the verdict takes a room to settle. This checks the readings that a job comes to rest at.
spec fn judged_air(home: House, settings: Settings, index: Size) -> F64 {
  home.settled_air(index, home.flow(settings.notches), settings.water)
}

// All that a debrief had listed is still listed, just as it was, marks and all.
pub spec fn Job.keeps_listed(self, was: Job) -> Bool {
  @listed >= was.listed
    and (every index in 0..was.listed { @adjustments.get(index) == was.adjustments.get(index) })
}

// The house has been left alone for days, so it starts out settled.
pub fn Job.new(take visit: Visit) -> Job {
  claim identical(result.visit, old visit) and result.settings == old visit.as_found
  claim identical(result.now, result.settled) and result.adjustments.is_empty()

  settings = copy visit.as_found
  settled = resting_readings(visit.home, settings)
  Job { visit, settings, now: settled, settled }
}

pub fn Job.minute(self) -> Int { @past.size * step_minutes }

pub fn Job.readings_at(self, step: Int) -> [Reading] {
  if step == @past.size { @now } else { @past[step] }
}

pub fn Job.flow(self) -> Flow { @visit.home.flow(@settings.notches) }

pub fn Job.is_settled(self) -> Bool {
  claim result == (@now == resting_readings(@visit.home, @settings))

  // A house that's called settled shows just the temperatures that will be judged.
  claim if result {
    @now.size == @visit.home.rooms.size
      and (every index, reading in @now {
        reading.air == judged_air(@visit.home, @settings, index)
      })
  }

  @now == @settled
}

pub fn Job.early_count(self) -> Int { @adjustments.count(it => it.was_early) }

pub fn Job.verdict(self) -> Verdict { verdict.judge(@visit, @settings) }

pub fn Job.held_back_rooms(self) -> List<Int> { fairness.held_back_rooms(@visit.home, @settings) }

// All that a click does to the list of adjustments. This checks the three methods after it.
spec fn logs_click(job: Job, log: [Adjustment], control: Control, from: Int, to: Int) -> Bool {
  (earlier, minute) = (job.adjustments, job.past.size * step_minutes)
  if from == to { return log == earlier }

  // Another click on the same control keeps that adjustment's mark, or takes it back altogether,
  // unless he has handed over since.
  if earlier.size > job.listed
      and earlier.last() is some(last)
      and last.control == control
      and last.minute == minute {
    others = earlier[..earlier.size - 1]
    return if last.from == to { log == others } else { log == others + [Adjustment { ..last, to }] }
  }

  // Any other click is a new adjustment, which is marked just when the house hasn't settled.
  log.last() is some(made)
    and log == earlier + [made]
    and (made.minute, made.control, made.from, made.to) == (minute, control, from, to)
    and made.was_early == (job.now != job.settled)
}

pub fn Job.turn_valve(edit self, room: Int, notch: Notch) {
  // No other valve moves, and nor does the dial.
  claim @settings.notches == (old @settings.notches).with_item_at(room, notch)
  claim @settings.water == old @settings.water
  claim logs_click(old self, @adjustments, :valve(room), old @settings.notches[room], notch)

  from = @settings.notches[room]
  if from == notch { return }
  @note_change(:valve(room), from, notch)
  @settings.notches[room] = notch
  @settled = resting_readings(@visit.home, @settings)
}

pub fn Job.set_water(edit self, water: Water) {
  claim @settings.water == water and @settings.notches == old @settings.notches
  claim logs_click(old self, @adjustments, :heat_pump, old @settings.water, water)

  from = @settings.water
  if from == water { return }
  @note_change(:heat_pump, from, water)
  @settings.water = water
  @settled = resting_readings(@visit.home, @settings)
}

pub fn Job.fit_radiator(edit self, room: Int, watts: Int) {
  require @visit.offers(room, watts)
  spec was = old @visit.home.rooms[room].catalog_watts

  // No other radiator changes, and nor does a pipe or a thermometer.
  claim @visit.home == old @visit.home.with_radiator(room, watts)
  claim identical(@kit, old @kit)
  claim if watts != was { expert.settings_for(@visit.home) == @visit.expert }
  claim logs_click(old self, @adjustments, :radiator(room), was, watts)

  from = @visit.home.rooms[room].catalog_watts
  if from == watts { return }
  @note_change(:radiator(room), from, watts)
  @visit.fit(room, watts)
  @settled = resting_readings(@visit.home, @settings)
}

pub fn Job.toggle_clip(edit self, spot: Spot) { @kit.toggle(spot, @past.size) }

// The debrief shows where the rooms will settle, so it ends the adjustment before it.
pub fn Job.hand_over(edit self) {
  claim @listed == @adjustments.size

  @listed = @adjustments.size
}

pub fn Job.wait_a_step(edit self) {
  spec stepped = old temperatures.after_step(
    @visit.home,
    @visit.home.flow(@settings.notches),
    @settings.water,
    @now,
  )
  claim @past.size == old @past.size + 1

  // The house comes to rest just when the simulation has brought it nearly there.
  claim identical(
    @now,
    if temperatures.have_reached_spec(stepped, @settled) { @settled } else { stepped },
  )

  next = temperatures.after_step(@visit.home, @flow(), @settings.water, @now)
  @past.push(@now)

  // The last sliver is skipped, so that a settled house shows just what will be judged.
  @now = if temperatures.have_reached(next, @settled) { @settled } else { next }
}

fn Job.note_change(edit self, control: Control, from: Int, to: Int) {
  click = Adjustment { minute: @minute(), control, from, to, was_early: not @is_settled() }
  logbook.record(edit @adjustments, @listed, click)
}

fn resting_readings(home: House, settings: Settings) -> List<Reading> {
  temperatures.settled(home, home.flow(settings.notches), settings.water)
}
