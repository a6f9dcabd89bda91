// How warm the rooms and their pipes are at one moment, and how that changes.
import ./house { House, Water }
import ./network { Flow, Rate }
import ./room { Room }
import ./thermometers { Side }

pub const step_minutes = 5

// The time constants of a flow pipe, a radiator and a room's walls. So a pipe shows what an
// adjustment did well before the room does.
const pipe_minutes = 5.0
const radiator_minutes = 12.0
const wall_minutes = 170.0

// When nothing is farther than this from where it's heading, the house has settled.
const settling_degrees = 0.05

pub data Reading { air: F64, inlet: F64, outlet: F64, watts: F64 }

pub fn Reading.on(self, side: Side) -> F64 {
  match side {
    :inlet => @inlet
    :outlet => @outlet
  }
}

pub fn settled(home: House, flow: Flow, water: Water) -> List<Reading> {
  claim result.size == home.rooms.size
  claim every index, reading in result {
    identical(reading.air, home.settled_air(index, flow, water))
  }

  List.filled_by(home.rooms.size, index => {
    room = home.rooms[index]
    steady(room, flow.through(index), water, home.settled_air(index, flow, water))
  })
}

pub fn after_step(home: House, flow: Flow, water: Water, now: [Reading]) -> List<Reading> {
  List.filled_by(
    home.rooms.size,
    index => now[index].next(home.rooms[index], flow.through(index), water),
  )
}

// Every room, and both of its pipes, are within a twentieth of a degree of where they're heading.
pub spec fn have_reached_spec(now: [Reading], goals: [Reading]) -> Bool {
  every index, reading in now {
    goals.get(index) is some(goal)
      and reading.air.is_near(goal.air, 0.05)
      and reading.inlet.is_near(goal.inlet, 0.05)
      and reading.outlet.is_near(goal.outlet, 0.05)
  }
}

pub fn have_reached(now: [Reading], goals: [Reading]) -> Bool {
  claim result == have_reached_spec(now, goals)

  for index, reading in now {
    if not reading.is_near(goals[index]) { return false }
  }

  true
}

// Where a radiator would end up if its room's air stayed as it is.
fn steady(room: Room, rate: Rate, water: Water, air: F64) -> Reading {
  inlet = if rate == 0 { air } else { F64(water) }
  Reading {
    air,
    inlet,
    outlet: room.outlet(rate, inlet, air),
    watts: room.watts_given(rate, inlet, air),
  }
}

fn Reading.next(self, room: Room, rate: Rate, water: Water) -> Reading {
  goal = steady(room, rate, water, @air)
  watts = approach(@watts, goal.watts, radiator_minutes)
  degrees_a_minute = (watts - room.watts_lost(@air)) / (room.watts_per_degree() * wall_minutes)
  Reading {
    air: @air + degrees_a_minute * F64(step_minutes),
    inlet: approach(@inlet, goal.inlet, pipe_minutes),
    outlet: approach(@outlet, goal.outlet, radiator_minutes),
    watts,
  }
}

fn Reading.is_near(self, other: Reading) -> Bool {
  @air.is_near(other.air, settling_degrees)
    and @inlet.is_near(other.inlet, settling_degrees)
    and @outlet.is_near(other.outlet, settling_degrees)
}

fn approach(value: F64, goal: F64, time_constant: F64) -> F64 {
  goal + (value - goal) * (-F64(step_minutes) / time_constant).exp()
}
