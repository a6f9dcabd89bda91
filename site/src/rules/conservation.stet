// Proves that the radiators of any network get all of its water between them.
part of network

// The room of each radiator, in order.
pub spec fn Network.radiators(self) -> [Int] {
  match self {
    :radiator(room) => [Int(room)]
    :pipe(_, beyond) => beyond.radiators()
    :tee(first, second) => first.radiators() + second.radiators()
  }
}

pub spec fn Network.radiator_count(self) -> Int {
  claim result >= 1

  match self {
    :radiator(_) => 1
    :pipe(_, beyond) => beyond.radiator_count()
    :tee(first, second) => first.radiator_count() + second.radiator_count()
  }
}

pub spec fn Network.routes(self) -> [Route] {
  match self {
    :radiator(_) => []
    :pipe(run, beyond) => [run.route] + beyond.routes()
    :tee(first, second) => first.routes() + second.routes()
  }
}

// Each pipe, with the sum of what the radiators beyond it get.
pub spec fn Network.loads(self, flow: Flow) -> [(Route, Int)] {
  claim result.map(load => load.0) == @routes()

  match self {
    :radiator(_) => []
    :pipe(run, beyond) => [(run.route, flow.total_through(beyond.radiators()))] + beyond.loads(flow)
    :tee(first, second) => first.loads(flow) + second.loads(flow)
  }
}

// What `pipes` gives, with each pipe known by its route.
pub spec fn Flow.route_rates(self) -> [(Route, Int)] {
  match @onward {
    :radiator(_) => []
    :pipe(run, beyond) => [(run.route, Int(@rate))] + beyond.route_rates()
    :tee(first, second) => first.route_rates() + second.route_rates()
  }
}

// The network that the water is flowing through.
pub spec fn Flow.network(self) -> Network {
  match @onward {
    :radiator(room) => :radiator(room)
    :pipe(run, beyond) => :pipe(run, beyond.network())
    :tee(first, second) => :tee(first.network(), second.network())
  }
}

spec fn Flow.through_spec(self, room: Int) -> Int {
  claim if not @network().radiators().has(room) { result == 0 }

  match @onward {
    :radiator(fed) => if fed == room { @rate } else { 0 }
    :pipe(_, beyond) => beyond.through_spec(room)
    :tee(first, second) => first.through_spec(room) + second.through_spec(room)
  }
}

// The sum of `through` over some rooms.
pub spec fn Flow.total_through(self, rooms: [Int]) -> Int { rooms.sum(room => @through_spec(room)) }

pub spec fn Network.feeds_no_room_twice(self) -> Bool {
  match self {
    :radiator(_) => true
    :pipe(_, beyond) => beyond.feeds_no_room_twice()
    :tee(first, second) => first.feeds_no_room_twice()
      and second.feeds_no_room_twice()
      and (every room in first.radiators() { not second.radiators().has(room) })
  }
}

pub proof fn radiators_take_it_all(flow: Flow) {
  require flow.network().feeds_no_room_twice()

  claim flow.rate == flow.total_through(flow.network().radiators())
  claim flow.route_rates() == flow.network().loads(flow)

  branch_adds_up(flow, flow)
}

proof fn branch_adds_up(branch: Flow, whole: Flow) {
  require branch.network().feeds_no_room_twice()
  require every room in branch.network().radiators() {
    whole.through_spec(room) == branch.through_spec(room)
  }

  claim branch.rate == whole.total_through(branch.network().radiators())
  claim branch.route_rates() == branch.network().loads(whole)

  match branch.onward {
    :radiator(_) => {}
    :pipe(_, beyond) => branch_adds_up(beyond, whole)
    :tee(first, second) => {
      branch_adds_up(first, whole)
      branch_adds_up(second, whole)
    }
  }
}
