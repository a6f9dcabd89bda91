import ./catalog
import ./samples { AnyHouse, AnySize, loft }
import ./thermometers { Side }

// This wraps round in a smaller house.
type AnyRoom = Int where 0 <= it <= 8
type Steps = Int where 0 <= it <= 80

type Act =
  | turn(AnyRoom, Notch)
  | set_water(Water)
  | clip(AnyRoom, Side)
  | wait(Steps)
  | hand_over
  | fit(AnyRoom, AnySize)

fn settle(edit job: Job) {
  for _ in 0..12 * 60 / step_minutes {
    if job.is_settled() { return }
    job.wait_a_step()
  }

  panic("the house didn't settle in twelve hours")
}

fn after(visit: Visit, acts: [Act]) -> Job {
  var job = Job(visit)
  room_count = visit.home.rooms.size
  for act in acts {
    match act {
      :turn(room, notch) => job.turn_valve(room % room_count, notch)
      :set_water(water) => job.set_water(water)
      :clip(room, side) => job.toggle_clip(Spot { room: room % room_count, side })
      :wait(steps) => for _ in 0..steps { job.wait_a_step() }
      :hand_over => job.hand_over()
      :fit(room, size) => {
        sizes = catalog.on_offer(visit.original.rooms[room % room_count])
        job.fit_radiator(room % room_count, sizes[size % sizes.size])
      }
    }
  }

  job
}

fn cottage_after(acts: [Act]) -> Job { after(visits.cottage(), acts) }

fn marks(job: Job) -> List<Bool> { job.adjustments.map(it => it.was_early) }

test "whatever was done, the rooms come to rest at the temperatures that are judged" (
  sample: AnyHouse,
  acts: List<Act>,
) {
  set_time_limit(2m)
  var job = after(sample.visit(), acts)
  settle(edit job)
  for index, reading in job.now {
    expect reading.air == job.visit.home.settled_air(index, job.flow(), job.settings.water)
  }

  job.wait_a_step()
  expect job.is_settled()
}

test "the log leads from the settings and radiators that were found to those that were left" (
  sample: AnyHouse,
  acts: List<Act>,
) {
  set_time_limit(2m)
  job = after(sample.visit(), acts)
  var settings = copy job.visit.as_found
  var rooms = copy job.visit.original.rooms
  for change in job.adjustments {
    expect change.from != change.to
    match change.control {
      :valve(room) => expect replace(edit settings.notches[room], change.to) == change.from
      :heat_pump => expect replace(edit settings.water, change.to) == change.from
      :radiator(room) => expect replace(edit rooms[room].catalog_watts, change.to) == change.from
    }
  }

  expect settings == job.settings and rooms == job.visit.home.rooms
  expect marks(job).first() != true
}

test "an adjustment is early unless the one before has settled" {
  var job = cottage_after([:turn(0, 4), :turn(1, 3), :wait(3), :set_water(40)])
  settle(edit job)
  job.turn_valve(2, 2)
  expect marks(job) == [false, true, true, false]
}

test "clicks on one valve are one adjustment, until time passes" {
  job = cottage_after([:turn(0, 7), :turn(0, 6), :turn(0, 3), :wait(1), :turn(0, 2)])
  expect job.adjustments == [
    Adjustment { minute: 0, control: :valve(0), from: 8, to: 3, was_early: false },
    Adjustment { minute: 5, control: :valve(0), from: 3, to: 2, was_early: true },
  ]
}

test "a click that's taken back at once leaves the house settled" {
  job = cottage_after([:turn(0, 7), :turn(0, 8)])
  expect job.adjustments.is_empty() and job.is_settled()
}

test "after a hand-over, putting the dial back is a new adjustment, and an early one" {
  expect cottage_after([:set_water(41), :hand_over, :set_water(42)]).adjustments == [
    Adjustment { minute: 0, control: :heat_pump, from: 42, to: 41, was_early: false },
    Adjustment { minute: 0, control: :heat_pump, from: 41, to: 42, was_early: true },
  ]
}

test "clicks after a hand-over continue or take back the new adjustment, and never the listed one" {
  var job = cottage_after([:turn(0, 4), :hand_over, :turn(0, 3), :turn(0, 2)])
  expect job.adjustments.map(it => (it.from, it.to)) == [(8, 4), (4, 2)]
  job.turn_valve(0, 4)
  expect job.adjustments.map(it => (it.from, it.to)) == [(8, 4)]
  job.turn_valve(0, 5)
  expect job.adjustments.map(it => (it.from, it.to)) == [(8, 4), (4, 5)]
  expect marks(job) == [false, true]
}

test "a room that's still warm from hotter water earns nothing" {
  job = cottage_after([:set_water(60), :wait(80), :set_water(40), :wait(1)])
  expect job.visit.home.rooms[3].is_warm_at(job.now[3].air)
  expect job.verdict().outcome == :left_cold
}

test "a return pipe shows an adjustment before its room does" {
  var job = cottage_after([:turn(0, 2), :wait(3)])
  (start, soon) = (job.past[0][0], job.now[0])
  settle(edit job)
  end = job.now[0]
  expect (soon.outlet - start.outlet) / (end.outlet - start.outlet) > 0.5
  expect (soon.air - start.air) / (end.air - start.air) < 0.25
}

test "a house isn't called settled while a room still has a tenth of a degree to go" {
  var job = cottage_after([each(Act.turn(2, 2), Act.turn(0, 0), Act.set_water(60))])
  settle(edit job)
  for index, reading in job.past[job.past.size - 1] {
    expect reading.air.is_near(job.now[index].air, 0.1)
  }
}

test "a room's air or either of its pipes is enough to keep a house from settling" {
  goal = Reading { air: 20.0, inlet: 40.0, outlet: 35.0, watts: 500.0 }
  (gap, is_near) = each((0.04, true), (-0.04, true), (0.06, false), (-0.06, false))
  off = each(
    Reading { ..goal, air: 20.0 + gap },
    Reading { ..goal, inlet: 40.0 + gap },
    Reading { ..goal, outlet: 35.0 + gap },
  )
  expect temperatures.have_reached([off, goal], [goal, goal]) == is_near
  expect temperatures.have_reached([goal, off], [goal, goal]) == is_near
}

// A job skips the last sliver, which would hide a simulation that was heading somewhere else.
test "left to itself, the simulation ends up at the settled readings" (
  sample: AnyHouse,
  acts: List<Act>,
) {
  set_time_limit(2m)
  job = after(sample.visit(), acts)
  flow = job.flow()
  var readings = copy job.now
  for _ in 0..24 * 60 / step_minutes {
    readings = temperatures.after_step(job.visit.home, flow, job.settings.water, readings)
  }

  for index, reading in readings {
    goal = job.settled[index]
    expect reading.air.is_near(goal.air, 0.001)
    for side in Side.all { expect reading.on(side).is_near(goal.on(side), 0.001) }

    // A closed valve passes no heat either, so its pipes end up as cold as the room.
    if job.settings.notches[index] == 0 {
      expect (goal.inlet, goal.outlet, goal.watts) == (goal.air, goal.air, 0.0)
    }
  }
}

test "however little a valve changed, going straight on to another is too early" (
  sample: AnyHouse,
) {
  set_time_limit(2m)
  visit = sample.visit()
  nudged = visit.as_found.notches.map(notch => Notch(if notch == 0 { 1 } else { notch - 1 }))
  for room, notch in nudged {
    next = (room + 1) % nudged.size
    expect marks(after(visit, [:turn(room, notch), :turn(next, nudged[next])])) == [false, true]
  }
}

test "fitting moves no reading, flow or goal, and two fittings with no wait are one adjustment" {
  var job = after(visits.bakery(), [:clip(loft, :outlet), :wait(2)])
  before = copy job
  job.fit_radiator(loft, 3000)
  job.fit_radiator(loft, 3500)
  expect (job.now, job.past, job.kit) == (before.now, before.past, before.kit)
  expect job.flow() == before.flow() and job.visit.goal() == 40
  expect not job.is_settled()
  expect job.adjustments
    == [Adjustment { minute: 10, control: :radiator(loft), from: 1700, to: 3500, was_early: false }]

  job.fit_radiator(loft, 1700)
  expect job == before
}

test "a fitting is marked, and ended by a wait or a hand-over, as a turn of a valve is" {
  var job = after(visits.bakery(), [:turn(0, 4)])
  job.fit_radiator(loft, 3500)
  if each(true, false) { job.wait_a_step() } else { job.hand_over() }
  job.fit_radiator(loft, 1700)
  expect job.adjustments.map(it => (it.from, it.to)) == [(8, 4), (1700, 3500), (3500, 1700)]
  expect marks(job) == [false, true, true]
}

test "the expert's water follows the radiators, and the goal doesn't" {
  (watts, water) = each((1700, 39), (2500, 41), (3000, 40), (3500, 39))
  var job = Job(visits.bakery())
  job.fit_radiator(loft, watts)
  expect (job.visit.expert.water, job.visit.goal()) == (water, 40)
}

test "the biggest radiators come to rest in the smallest rooms, after the biggest changes" (
  sample: AnyHouse,
) {
  set_time_limit(2m)
  var job = Job(sample.visit())
  for room in 0..job.visit.home.rooms.size { job.fit_radiator(room, 8000) }
  for water in [60, 30] {
    job.set_water(water)
    settle(edit job)
  }
}
