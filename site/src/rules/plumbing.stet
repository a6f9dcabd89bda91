// Proves that a house's network is the pipework that the page draws, and that its water adds up.
part of house

// The house has one pipe for each of these routes.
pub spec fn House.has_route(self, route: Route) -> Bool {
  match route {
    :riser(floor) => 0 <= floor and floor * @rooms_per_floor < @rooms.size
    :main(index) | :tail(index) => 0 <= index < @rooms.size
  }
}

// The water that the radiators beyond a pipe get between them.
pub spec fn House.drawn_through(self, route: Route, flow: Flow) -> Int {
  (from, to) = @rooms_beyond(route)
  flow.total_through(range_list(from, to))
}

// A pipe feeds the rooms from the first of these numbers up to, but not including, the second.
spec fn House.rooms_beyond(self, route: Route) -> (Int, Int) {
  match route {
    :riser(floor) => (floor * @rooms_per_floor, @rooms.size)
    :main(index) => (index, @end_of_floor(index))
    :tail(index) => (index, index + 1)
  }
}

spec fn House.end_of_floor(self, index: Int) -> Int {
  min((index / @rooms_per_floor + 1) * @rooms_per_floor, @rooms.size)
}

// The branch ends in one radiator for each of the rooms `from..to`, in order, and each of its pipes
// feeds just the rooms that its route says.
spec fn House.is_plumbed(self, branch: Network, from: Int, to: Int) -> Bool {
  claim if result { branch.radiator_count() == to - from }

  match branch {
    :radiator(index) => index == from and to == from + 1
    :pipe(run, beyond) => @rooms_beyond(run.route) == (from, to) and @is_plumbed(beyond, from, to)
    :tee(first, second) => {
      middle = from + first.radiator_count()
      @is_plumbed(first, from, middle) and @is_plumbed(second, middle, to)
    }
  }
}

proof fn feeds_each_room_once(home: House, branch: Network, from: Int, to: Int) {
  require home.is_plumbed(branch, from, to)

  claim branch.radiators() == range_list(from, to) and branch.feeds_no_room_twice()

  match branch {
    :radiator(_) => {}
    :pipe(_, beyond) => feeds_each_room_once(home, beyond, from, to)
    :tee(first, second) => {
      middle = from + first.radiator_count()
      feeds_each_room_once(home, first, from, middle)
      feeds_each_room_once(home, second, middle, to)
    }
  }
}

proof fn loads_follow_routes(home: House, branch: Network, from: Int, to: Int, flow: Flow) {
  require home.is_plumbed(branch, from, to)

  claim every load in branch.loads(flow) { load.1 == home.drawn_through(load.0, flow) }

  match branch {
    :radiator(_) => {}
    :pipe(_, beyond) => {
      feeds_each_room_once(home, beyond, from, to)
      loads_follow_routes(home, beyond, from, to, flow)
    }
    :tee(first, second) => {
      middle = from + first.radiator_count()
      loads_follow_routes(home, first, from, middle, flow)
      loads_follow_routes(home, second, middle, to, flow)
    }
  }
}
