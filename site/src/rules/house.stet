// A house, its pipework, and where its rooms settle for given settings.
import ./network { Flow, Network }
import ./pipe { Pipe, Route }
import ./room { Room }
import ./valve { Notch }

part plumbing

pub const coolest_water = 30
pub const hottest_water = 60

const riser_meters = 3.0
const main_meters = 4.0

// The temperature of the water that leaves the heat pump, in whole degrees.
pub type Water = Int where coolest_water <= it <= hottest_water

// The valves and the dial. There's a notch for each room.
pub data Settings { notches: List<Notch>, water: Water }

pub data House {
  // These go from the ground floor up, and along each floor away from the heat pump.
  rooms: List<Room>,
  rooms_per_floor: Int,
} where rooms.size > 0 and rooms_per_floor > 0

pub fn House.floor_count(self) -> Int { @rooms.size.ceil_div(@rooms_per_floor) }

pub fn House.floor_of(self, index: Int) -> Int { index / @rooms_per_floor }

pub fn House.column_of(self, index: Int) -> Int { index % @rooms_per_floor }

pub fn House.with_radiator(self, index: Int, watts: Int) -> House {
  claim result.rooms == @rooms.with_item_at(index, Room { ..@rooms[index], catalog_watts: watts })
  claim result.rooms_per_floor == @rooms_per_floor

  var changed = copy self
  changed.rooms[index] = @rooms[index].with_radiator(watts)
  changed
}

pub fn House.flow(self, notches: [Notch]) -> Flow {
  claim every index, notch in notches {
    if notch == valve.closed { result.through(index) == 0 }
  }

  // Every room is fed exactly once, and their radiators' flows add up to the pump's.
  claim result.network().radiators() == range_list(0, @rooms.size)
  claim result.total_through(range_list(0, @rooms.size)) == result.rate

  // Every pipe is there once, and carries just what the radiators beyond it get.
  claim every route: Route {
    result.route_rates().map(it => it.0).count_of(route) == if @has_route(route) { 1 } else { 0 }
  }

  claim every load in result.route_rates() { load.1 == @drawn_through(load.0, result) }

  pipework = @riser_to(0)
  solved = network.solve(pipework, notches)
  proof feeds_each_room_once(self, pipework, 0, @rooms.size)
  proof network.radiators_take_it_all(solved)
  proof loads_follow_routes(self, pipework, 0, @rooms.size, solved)
  solved
}

pub fn House.settled_air(self, index: Int, flow: Flow, water: Water) -> F64 {
  @rooms[index].settled_air(flow.through(index), F64(water))
}

// Once a room has settled, its thermometer reads its target or more. This checks what the code
// makes of `Room.is_warm_at`, in `is_short` and in the verdict.
pub spec fn House.reaches_target(self, index: Int, flow: Flow, water: Water) -> Bool {
  require 0 <= index < @rooms.size

  heated = @rooms[index]
  room.tenths(heated.settled_air(flow.through(index), F64(water))) >= heated.kind.target * 10
}

// Whether a room settles below its target, although its radiator is large enough.
pub fn House.is_short(self, index: Int, flow: Flow, water: Water) -> Bool {
  not @rooms[index].is_undersized()
    and not @rooms[index].is_warm_at(@settled_air(index, flow, water))
}

// Every room reaches its target, apart from any whose radiator can't cover its loss.
pub spec fn House.is_warm_spec(self, flow: Flow, water: Water) -> Bool {
  every index, heated in @rooms {
    heated.most_watts() < heated.heat_loss or @reaches_target(index, flow, water)
  }
}

pub fn House.is_warm(self, flow: Flow, water: Water) -> Bool {
  claim result == @is_warm_spec(flow, water)

  for index in 0..@rooms.size {
    if @is_short(index, flow, water) { return false }
  }

  true
}

// The coolest water that leaves no room short. It's none if even the hottest does, or if a radiator
// of any size is shut off.
pub fn House.lowest_water(self, notches: [Notch]) -> Water? {
  spec solved = @flow(notches)
  claim if result is some(lowest) {
    not notches.has(valve.closed) and @is_warm_spec(solved, lowest)
  }

  claim every water in coolest_water..(result else hottest_water + 1) {
    notches.has(valve.closed) or not @is_warm_spec(solved, water)
  }

  if notches.has(valve.closed) { return none }
  flow = @flow(notches)
  for water in coolest_water..=hottest_water {
    if @is_warm(flow, water) { return water }
  }

  none
}

fn House.riser_to(self, floor: Int) -> Network {
  proved require @has_route(:riser(floor))
  claim @is_plumbed(result, floor * @rooms_per_floor, @rooms.size)
  claim every route: Route {
    is_beyond = @has_route(route) and @rooms_beyond(route).0 >= floor * @rooms_per_floor
    result.routes().count_of(route) == if is_beyond { 1 } else { 0 }
  }

  run = Pipe { route: :riser(floor), bore: :wide, meters: riser_meters }
  along = @main_to(floor * @rooms_per_floor)
  :pipe(run, if floor + 1 < @floor_count() { :tee(along, @riser_to(floor + 1)) } else { along })
}

fn House.main_to(self, index: Int) -> Network {
  proved require @has_route(:main(index))
  claim @is_plumbed(result, index, @end_of_floor(index))
  claim every route: Route {
    is_beyond = route is not :riser(_) and index <= @rooms_beyond(route).0 < @end_of_floor(index)
    result.routes().count_of(route) == if is_beyond { 1 } else { 0 }
  }

  run = Pipe { route: :main(index), bore: :standard, meters: main_meters }
  tail = @tail_to(index)
  goes_on = index + 1 < @rooms.size and @floor_of(index + 1) == @floor_of(index)
  :pipe(run, if goes_on { :tee(tail, @main_to(index + 1)) } else { tail })
}

fn House.tail_to(self, index: Int) -> Network {
  fed = @rooms[index]
  run = Pipe { route: :tail(index), bore: fed.tail_bore, meters: F64(fed.tail_meters) }
  :pipe(run, :radiator(index))
}
