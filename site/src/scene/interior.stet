// What's drawn inside a room. Both views take the room's top left corner as their origin.
import ../rules/room { Kind, Room }
import ../rules/temperatures { Reading }
import ../rules/valve { Notch }
import ./layout { fin_width, radiator_height, radiator_top, room_height, room_width }

// The walls go from blue, through cream at the room's target, to orange.
pub view Walls(heated: Room, air: F64) {
  excess = air - F64(heated.target())
  strength = (excess.abs() / 5.0).sqrt().clamp(0.0, 1.0)

  <rect class="wall" x="2" width={room_width - 4} height={room_height}/>
  <rect
    class={if excess < 0.0 { "chill" } else { "glow" }}
    x="2"
    width={room_width - 4}
    height={room_height}
    opacity={strength.round_to(2)}
  />
  <path class="furniture" transform="translate(10 {room_height})" d={furniture(heated.kind)}/>
}

pub view Radiator(heated: Room, reading: Reading, notch: Notch, is_new: Bool) {
  count = layout.fin_count(heated)
  left = layout.radiator_center - count * fin_width / 2

  <rect
    class="radiator-back"
    x={left}
    y={radiator_top + 5}
    width={count * fin_width}
    height={radiator_height - 10}
  />
  for fin in 0..count {
    water = reading.inlet + (reading.outlet - reading.inlet) * F64(fin) / F64(count - 1)
    <rect
      class="fin"
      x={left + fin * fin_width + 1}
      y={radiator_top}
      width={fin_width - 2}
      height={radiator_height}
      rx="4"
      style.--heat="{heat_percent(water)}%"
    />
  }
  if is_new {
    <g class="new-tag" transform="translate({left + count * fin_width + 4} {radiator_top + 9})">
      <rect x="-19" y="-9" width="38" height="18" rx="5"/>
      <text>"New"</text>
    </g>
  }
  <g transform="translate({layout.tail_x(heated, :supply)} {layout.valve_y})">
    // The spindle rises as the valve opens.
    <path class="spindle" d="M0 0 v{-9 - 2 * notch} m-5 0 h10"/>
    <rect class="valve-body" x="-7" y="-7" width="14" height="15" rx="3"/>
  </g>
}

fn heat_percent(water: F64) -> Int { ((water - 22.0) * 4.0).to_int_clamped(0, 100) }

// A sofa, a stove, a table, a desk, a bath and a bed, each standing on y = 0.
table furniture(kind: Kind) -> Str {
  :living   => "M8 -24 v-10 q0 -6 6 -6 h32 q6 0 6 6 v10 h-4 v7 h-36 v-7 Z M0 -22 h10 v7 h40 v-7 h10 v18 h-4 v4 h-4 v-4 h-44 v4 h-4 v-4 h-4 Z"
  :kitchen  => "M4 0 v-40 h48 v40 Z M11 -7 h34 v-20 h-34 Z M11 -31 h34 v-4 h-34 Z M12 -42 v-11 h30 v3 h-11 v8 Z"
  :dining   => "M16 -32 h44 v4 h-5 v28 h-4 v-28 h-24 v28 h-4 v-28 h-7 Z M0 -44 h3 v25 h16 v19 h-3 v-15 h-13 v15 h-3 Z M35 -34 q-5 -7 1 -14 h5 q6 7 1 14 Z"
  :study    => "M0 -30 h60 v30 h-20 v-26 h-36 v26 h-4 Z M14 -54 h28 v18 h-11 v4 h-6 v-4 h-11 Z"
  :bathroom => "M0 -27 h60 v4 h-3 q0 16 -10 18 v5 h-4 v-4 h-26 v4 h-4 v-5 q-10 -2 -10 -18 h-3 Z M5 -29 v-24 h16 v8 h-5 v-5 h-8 v21 Z"
  :bedroom  => "M0 -38 h4 v24 h52 v-12 h4 v26 h-4 v-7 h-52 v7 h-4 Z M6 -16 v-9 q13 -3 13 9 Z M21 -16 v-10 h27 q6 0 6 10 Z"
}
