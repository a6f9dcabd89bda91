// A room's temperature and controls.
import ../rules/room { Room }
import ../rules/temperatures { Reading }
import ../session
import ../wording { degrees }
import ./layout

pub view RoomPanel(index: Int, heated: Room, reading: Reading) {
  is_cold = not heated.is_warm_at(reading.air)

  <section
    class="room"
    class.cold={is_cold}
    aria-label={heated.name}
    style.--x={layout.room_x(session.home, index)}
    style.--y={layout.room_y(session.home, index)}
  >
    <div class="climate">
      <h3>{heated.name}</h3>
      <p class="air">{degrees(reading.air)}</p>
      <p class="target">
        if is_cold { "Cold, needs {heated.target()}°" } else { "Needs {heated.target()}° ✓" }
      </p>
    </div>
  </section>
}
