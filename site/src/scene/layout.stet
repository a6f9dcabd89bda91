// Where things are in the picture, in the units of its viewBox.
import ../rules/house { House }
import ../rules/pipe { Route }
import ../rules/room { Room }

pub const room_width = 280
pub const room_height = 150

// The pipes run in a gap under each floor, and climb a shaft inside the left wall.
pub const gap_height = 38
pub const shaft_left = 154
pub const rooms_left = 200

// These are measured from the top of a room.
pub const radiator_top = 72
pub const radiator_height = 50
pub const valve_y = 113
pub const radiator_center = 174

const sky_height = 104
const story_height = room_height + gap_height

// The flow pipe and the return pipe run side by side.
pub table Line | depth: Int | shaft_x: Int | pump_x: Int {
  supply       | 11         | 186          | 96
  back         | 27         | 168          | 60
}

pub fn width(home: House) -> Int {
  max(940, rooms_left + home.rooms_per_floor * room_width + 40)
}

pub fn height(home: House) -> Int { sky_height + home.floor_count() * story_height + 20 }

// The level that people stand on.
pub fn floor_y(home: House, floor: Int) -> Int {
  sky_height + (home.floor_count() - floor) * story_height - gap_height
}

pub fn floor_right(home: House, floor: Int) -> Int {
  count = min(home.rooms_per_floor, home.rooms.size - floor * home.rooms_per_floor)
  rooms_left + count * room_width
}

pub fn room_x(home: House, index: Int) -> Int { rooms_left + home.column_of(index) * room_width }

pub fn room_y(home: House, index: Int) -> Int { floor_y(home, home.floor_of(index)) - room_height }

pub const fin_width = 10

pub fn fin_count(heated: Room) -> Int { (6 + heated.catalog_watts / 750).clamp(8, 13) }

// Where a radiator's pipe comes up through the floor, from the left of its room.
pub fn tail_x(heated: Room, line: Line) -> Int {
  reach = fin_count(heated) * fin_width / 2 + 12
  match line {
    :supply => radiator_center - reach
    :back => radiator_center + reach
  }
}

// An SVG path along a pipe, which starts at the end that's nearer the heat pump.
pub fn path(home: House, route: Route, line: Line) -> Text {
  match route {
    :riser(0) => "M{line.pump_x} {floor_y(home, 0) - 10} V{pipe_y(home, 0, line)} H{line.shaft_x}"
    :riser(floor) => "M{line.shaft_x} {pipe_y(home, floor - 1, line)} V{pipe_y(home, floor, line)}"
    :main(index) => {
      start = if home.column_of(index) == 0 { line.shaft_x } else { tee_x(home, index - 1, line) }
      "M{start} {pipe_y(home, home.floor_of(index), line)} H{tee_x(home, index, line)}"
    }
    :tail(index) => {
      start = "M{tee_x(home, index, line)} {pipe_y(home, home.floor_of(index), line)}"
      "{start} V{room_y(home, index) + valve_y} h{if line == :supply { 14 } else { -14 }}"
    }
  }
}

// A tail is too short to carry its label, so that goes on its radiator.
pub fn label_point(home: House, route: Route) -> (Int, Int) {
  match route {
    :riser(0) => (shaft_left - 28, floor_y(home, 0) + gap_height / 2)
    :riser(floor) => ((shaft_left + rooms_left) / 2, floor_y(home, floor - 1) - room_height / 2)
    :main(index) => (room_x(home, index) + 36, room_y(home, index) + room_height + gap_height / 2)
    :tail(index) => (room_x(home, index) + radiator_center, room_y(home, index) + radiator_top + 25)
  }
}

fn pipe_y(home: House, floor: Int, line: Line) -> Int { floor_y(home, floor) + line.depth }

fn tee_x(home: House, index: Int, line: Line) -> Int {
  room_x(home, index) + tail_x(home.rooms[index], line)
}
