// The liters an hour in every pipe, which a real installer would never get to see.
import ../rules/figures
import ../rules/house { House }
import ../rules/valve { Notch }
import ./layout

pub view FlowLabels(home: House, notches: [Notch]) {
  for index, figure in figures.on_pipes(home, notches) key index {
    (x, y) = layout.label_point(home, figure.route)
    <g class="flow-label" transform="translate({x} {y})">
      <rect x="-20" y="-11" width="40" height="22" rx="6"/>
      <text>"{figure.liters}"</text>
    </g>
  }
}
