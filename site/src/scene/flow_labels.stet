// The liters an hour in every pipe, which a real installer would never get to see.
import ../rules/house { House }
import ../rules/network { Flow, liters_an_hour }
import ./layout

pub view FlowLabels(home: House, flow: Flow) {
  for index, (run, rate) in flow.pipes() key index {
    (x, y) = layout.label_point(home, run.route)
    <g class="flow-label" transform="translate({x} {y})">
      <rect x="-20" y="-11" width="40" height="22" rx="6"/>
      <text>"{liters_an_hour(rate)}"</text>
    </g>
  }
}
