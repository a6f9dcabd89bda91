// The heat pump and the pipes, which are drawn from the network that was solved.
import ../rules/house { House }
import ../rules/network { Flow, Rate }
import ../rules/pipe { Pipe }
import ./layout { Line }

pub view Pipework(home: House, flow: Flow) {
  for line in [Line.back, Line.supply] {
    for index, (run, rate) in flow.pipes() key index {
      <PipeRun home={home} run={run} rate={rate} line={line}/>
    }
  }
}

view PipeRun(home: House, run: Pipe, rate: Rate, line: Line) {
  path = layout.path(home, run.route, line)

  <path class="pipe {line.name} bore-{run.bore.name}" d={path}/>
  if rate > 0 {
    <path class="current {line.name}" d={path} style.animation-duration="{seconds_per_dot(rate)}s"/>
  }
}

// The dots speed up less than the water does, so that both a trickle and a torrent can be followed.
fn seconds_per_dot(rate: Rate) -> F64 { (80_000.0 / F64(rate)).pow(0.7).round_to(2) }

pub view HeatPump(home: House, water: Int, is_running: Bool) {
  <g transform="translate(14 {layout.floor_y(home, 0) - 92})">
    <path class="pump-feet" d="M14 78 v10 M108 78 v10"/>
    <rect class="pump-case" width="122" height="82" rx="8"/>
    <circle class="pump-grille" cx="39" cy="41" r="31"/>
    <g transform="translate(39 41)">
      <g class="fan" class.turning={is_running}>
        for angle in [0, 120, 240] {
          <path d="M0 0 C-16 -10 -10 -28 3 -26 C14 -23 8 -8 0 0" transform="rotate({angle})"/>
        }
      </g>
    </g>
    <rect class="pump-grille" x="76" y="12" width="40" height="26" rx="4"/>
    <text class="pump-display" x="97" y="31">"{water}°"</text>
    <path class="pump-vents" d="M78 50 h36 M78 58 h36 M78 66 h36"/>
  </g>
}
