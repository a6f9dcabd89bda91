// A room's temperature and controls.
import ../rules/room { Room }
import ../rules/temperatures { Reading }
import ../rules/valve
import ../session/controls
import ../session/screen
import ../stepper { Stepper }
import ../wording { degrees }
import ./clips { Clips }
import ./layout
import ./radiator_menu { RadiatorMenu }

// A room is called hot when it's this far above its target.
const hot_excess = 3.0

pub view RoomPanel(index: Int, heated: Room, reading: Reading) {
  is_cold = not heated.is_warm_at(reading.air)

  <section
    class="room light"
    class.cold={is_cold}
    aria-label={heated.name}
    style.--inlet-x={layout.tail_x(heated, :supply)}
    style.--outlet-x={layout.tail_x(heated, :back)}
    style.--x={layout.room_x(screen.home, index)}
    style.--y={layout.room_y(screen.home, index)}
  >
    <div class="climate">
      <h3>{heated.name}</h3>
      <p class="air">{degrees(reading.air)}</p>
      <p class="target">{comfort(heated, reading.air)}</p>
    </div>
    <Valve index={index} name={heated.name}/>
    <Clips index={index} name={heated.name} reading={reading}/>
    <RadiatorMenu index={index}/>
  </section>
}

fn comfort(heated: Room, air: F64) -> Text {
  target = heated.target()
  if not heated.is_warm_at(air) { return "Cold, needs {target}°" }
  if heated.is_warm_at(air - hot_excess) { "Hot, needs {target}°" } else { "Needs {target}° ✓" }
}

view Valve(index: Int, name: Str) {
  notch = screen.settings.notches[index]

  <div class="valve">
    <Stepper
      down="Close the {name} valve a notch"
      up="Open the {name} valve a notch"
      is_lowest={notch == valve.closed}
      is_highest={notch == valve.wide_open}
      on.step={controls.turn_valve(index, value)}
    >
      <span class="notch">
        if notch == valve.closed { "Closed" } else { "Valve {notch}" }
      </span>
      <span class="pips">
        for pip in 1..=valve.wide_open { <i class.lit={pip <= notch}></i> }
      </span>
    </Stepper>
  </div>
}
