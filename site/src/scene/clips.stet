// The places on a radiator's two pipes where a thermometer can be clipped.
import icons { Icon }
import ../rules/room { tenths }
import ../rules/temperatures { Reading }
import ../rules/thermometers { Side, Spot }
import ../session/controls
import ../session/screen
import ../wording { degrees }

pub view Clips(index: Int, name: Str, reading: Reading) {
  <div class="clips">
    for side in Side.all {
      <ClipButton spot={Spot { room: index, side }} name={name} water={reading.on(side)}/>
    }
    if Side.all.all(side => screen.job.kit.is_on(Spot { room: index, side })) {
      // The readings are rounded first, so that this is the difference between the two on show.
      <span class="drop">
        "{degrees(F64(tenths(reading.inlet) - tenths(reading.outlet)) / 10.0)} drop"
      </span>
    }
  </div>
}

view ClipButton(spot: Spot, name: Str, water: F64) {
  is_on = screen.job.kit.is_on(spot)

  <button
    class="plain clip {spot.side.name}"
    aria-pressed={is_on}
    aria-label="Thermometer on the {name} {spot.side.label} pipe"
    aria-describedby="pipe-{spot.room}-{spot.side.name}"
    on.click={controls.toggle_clip(spot)}
  >
    <Icon name={icons.thermometer}/>
    <span class="side">{spot.side.label}</span>
    <span id="pipe-{spot.room}-{spot.side.name}" class.reading={is_on}>
      if is_on { {degrees(water)} }
    </span>
  </button>
}
