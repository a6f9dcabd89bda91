// The winter night, and the shell of the house.
import ../rules/house { House }
import ../rules/room
import ./layout { floor_right, floor_y, gap_height, room_height, shaft_left }

const wall = 8

pub view Backdrop(home: House) {
  (width, height, ground) = (layout.width(home), layout.height(home), floor_y(home, 0))

  <linearGradient id="sky" x2="0" y2="1">
    <stop offset="0" stop-color="#121d38"/>
    <stop offset="1" stop-color="#48638f"/>
  </linearGradient>
  <rect class="sky" width={width} height={height}/>
  for flake in 0..90 {
    <circle
      class="flake"
      cx={(flake * flake * 37 + flake * 211) % width}
      cy={flake * 97 % ground}
      r={1.0 + F64(flake % 3) * 0.5}
    />
  }
  <path class="moon" d="M58 56 a22 22 0 1 0 22 30 a19 19 0 0 1 -22 -30"/>
  <text class="weather" x="20" y="34">"{room.outdoors.to_fixed(0)}° outside"</text>
  <Fir x={40} ground={ground}/>
  if floor_right(home, 0) + 160 < width { <Fir x={width - 80} ground={ground}/> }
  <rect class="earth" y={ground} width={width} height={height - ground}/>
  <rect class="snow" y={ground - 5} width={width} height="9"/>
  for floor in reverse 0..home.floor_count() { <Story home={home} floor={floor}/> }
}

view Story(home: House, floor: Int) {
  top = floor_y(home, floor) - room_height
  (left, right) = (shaft_left - wall, floor_right(home, floor) + wall)

  if floor + 1 == home.floor_count() {
    <Roof
      outline="M{left - 22} {top - 4} L{left + 90} {top - 76} H{right - 90} L{right + 22} {top - 4}"
      base={top}
      left={left - 22}
    />
  } else if floor_right(home, floor + 1) + wall < right {
    start = floor_right(home, floor + 1) + wall
    <Roof
      outline="M{start + 3} {top - 76} H{right - 90} L{right + 22} {top - 4}"
      base={top}
      left={start}
    />
  }
  <rect class="brick" x={left} y={top} width={right - left} height={room_height + gap_height + 1}/>
  <rect
    class="gap"
    x={shaft_left}
    y={top}
    width={right - left - 2 * wall}
    height={room_height + gap_height + 1}
  />
}

view Roof(outline: Str, base: Int, left: Int) {
  <path class="roof" d="{outline} V{base} H{left} Z"/>
  <path class="roof-snow" d={outline}/>
}

view Fir(x: Int, ground: Int) {
  <path
    class="fir"
    d="M{x} {ground - 210} l34 66 h-16 l34 62 h-20 l34 62 h-58 v20 h-16 v-20 h-58 l34 -62 h-20 l34 -62 h-16 Z"
  />
}
