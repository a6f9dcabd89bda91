// The cutaway house. It's a picture with a panel of controls laid over each room.
import ../rules/network { shown_tolerance_liters }
import ../session/screen
import ./backdrop { Backdrop }
import ./flow_labels { FlowLabels }
import ./interior { Radiator, Walls }
import ./layout { room_x, room_y }
import ./pipework { HeatPump, Pipework }
import ./room_panel { RoomPanel }

pub view Scene() {
  var shows_flow = false

  home = screen.home

  <div class="scene" style.--picture-width={layout.width(home)}>
    <svg
      viewBox="0 0 {layout.width(home)} {layout.height(home)}"
      role="img"
      aria-label="The house, cut away to show its pipes and radiators"
    >
      <Backdrop home={home}/>
      for index, room in home.rooms key index {
        <g transform="translate({room_x(home, index)} {room_y(home, index)})">
          <Walls heated={room} air={screen.job.now[index].air}/>
        </g>
      }
      <Pipework home={home} flow={screen.flow}/>
      <HeatPump home={home} water={screen.settings.water} is_running={screen.flow.rate > 0}/>
      for index, room in home.rooms key index {
        <g transform="translate({room_x(home, index)} {room_y(home, index)})">
          <Radiator
            heated={room}
            reading={screen.job.now[index]}
            notch={screen.settings.notches[index]}
            is_new={screen.job.visit.has_new_radiator(index)}
          />
        </g>
      }
      if @shows_flow {
        <FlowLabels home={home} notches={screen.settings.notches}/>
      }
    </svg>
    <label class="flow-switch">
      <input type="checkbox" role="switch" checked={edit @shows_flow}/>"Show flows"
    </label>
    if @shows_flow {
      <p class="flow-note muted">
        "Flows are in liters an hour. At every junction, what goes in comes out, to within "
        "{shown_tolerance_liters} L/h of rounding."
      </p>
    }
    for index, room in home.rooms key index {
      <RoomPanel index={index} heated={room} reading={screen.job.now[index]}/>
    }
  </div>
}
