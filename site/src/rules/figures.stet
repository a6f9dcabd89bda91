// The figures that "Show flows" puts on the pipes.
import ./house { House }
import ./network { Flow, liters_an_hour, shown_tolerance_liters }
import ./pipe { Route }
import ./valve { Notch }

pub data Figure { route: Route, liters: Int }

pub fn on_pipes(home: House, notches: [Notch]) -> List<Figure> {
  // Each of the house's pipes has one figure.
  claim every route: Route {
    result.map(it => it.route).count_of(route) == if home.has_route(route) { 1 } else { 0 }
  }

  // They add up at every junction, to within the tolerance that the page states.
  claim every inflow in result {
    every first in result {
      every second in result {
        if branches(home, inflow.route) == [first.route, second.route] {
          (inflow.liters - first.liters - second.liters).abs() <= shown_tolerance_liters
        }
      }
    }
  }

  // Where one pipe just leads to another, they're equal.
  claim every inflow in result {
    every onward in result {
      if branches(home, inflow.route) == [onward.route] { inflow.liters == onward.liters }
    }
  }

  // A radiator's figure is the flow that heats its room, to the nearest liter.
  claim every figure in result {
    if figure.route is :tail(room) {
      (figure.liters * 1000 - home.flow(notches).through(room)).abs() <= 500
    }
  }

  flow = home.flow(notches)
  prove every route: Route {
    if home.has_route(route) { adds_up(home, flow, route) }
  } by {
    junction_adds_up(home, flow, route)
  }

  flow.pipes().map(((run, rate)) => Figure { route: run.route, liters: liters_an_hour(rate) })
}

// The pipes that leave the far end of a pipe, in the picture.
spec fn branches(home: House, route: Route) -> [Route] {
  (width, count) = (home.rooms_per_floor, home.rooms.size)
  if not home.has_route(route) { return [] }
  match route {
    :riser(floor) if (floor + 1) * width < count => [:main(floor * width), :riser(floor + 1)]
    :riser(floor) => [:main(floor * width)]
    :main(room) if room + 1 < count and (room + 1) % width != 0 => [:tail(room), :main(room + 1)]
    :main(room) => [:tail(room)]
    :tail(_) => []
  }
}

// The claims above miss no junction: each pipe but a radiator's leads on, to pipes that are there.
pub proof fn branches_are_there(home: House, route: Route) {
  require home.has_route(route)

  claim branches(home, route).is_empty() == (route is :tail(_))
  claim every onward in branches(home, route) { home.has_route(onward) }
}

spec fn adds_up(home: House, flow: Flow, route: Route) -> Bool {
  inflow = home.drawn_through(route, flow)
  match branches(home, route) {
    [onward] => inflow == home.drawn_through(onward, flow)
    [first, second] => inflow == home.drawn_through(first, flow) + home.drawn_through(second, flow)
    else => true
  }
}

proof fn junction_adds_up(home: House, flow: Flow, route: Route) {
  require home.has_route(route)

  claim adds_up(home, flow, route)
}
