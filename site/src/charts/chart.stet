// A line chart of temperatures over pretend time, with a flag for each adjustment.
import ../rules/logbook { Adjustment }
import ./plot { Axis, Series }

const height = 150
const left = 44
const right_margin = 14
const top = 20
const bottom = 130

type Frame { time: Axis, values: Axis, right: Int }

fn Frame.x(self, minute: Int) -> F64 { @time.place(F64(minute), left, @right) }

fn Frame.y(self, value: F64) -> F64 { @values.place(value, bottom, top) }

// With `is_relative`, the values are degrees above a target.
pub view Chart(
  label: Str,
  lines: [Series],
  time: Axis,
  adjustments: [Adjustment],
  width: Int,
  is_relative: Bool,
) {
  values = lines.flat_map(line => line.points.map(point => point.value))
  frame = Frame {
    time,
    values: plot.value_axis(if is_relative { values + [0.0] } else { values }),
    right: width - right_margin,
  }

  <svg class="chart" viewBox="0 0 {width} {height}" role="img" aria-label={label}>
    <Grid frame={frame} is_relative={is_relative}/>
    for index, change in adjustments key index {
      if change.minute >= time.low {
        <Flag x={frame.x(change.minute)} was_early={change.was_early}/>
      }
    }
    for line in lines key line.label { <Trace frame={frame} line={line}/> }
  </svg>
  <ul class="legend">
    for line in lines key line.label {
      <li class="room-{line.room}" class.dashed={line.is_dashed}>{line.label}</li>
    }
  </ul>
}

view Grid(frame: Frame, is_relative: Bool) {
  for tick in frame.values.ticks() {
    y = frame.y(F64(tick))
    <line
      class="rule"
      class.zero={is_relative and tick == 0}
      x1={left}
      x2={frame.right}
      y1={y}
      y2={y}
    />
    <text class="value-tick" x={left - 6} y={y}>{tick_label(tick, is_relative)}</text>
  }
  for minute in frame.time.ticks() {
    <text class="time-tick" x={frame.x(minute)} y={height - 4}>"{minute / 60} h"</text>
  }
}

fn tick_label(tick: Int, is_relative: Bool) -> Text {
  if is_relative and tick == 0 { return "target" }
  if is_relative and tick > 0 { "+{tick}°" } else { "{tick}°" }
}

view Flag(x: F64, was_early: Bool) {
  <g class="flag" class.early={was_early}>
    <line x1={x} x2={x} y1="8" y2={bottom}/>
    <circle cx={x} cy="8" r={if was_early { 7 } else { 3 }}/>
    if was_early { <text x={x} y="12">"!"</text> }
  </g>
}

view Trace(frame: Frame, line: Series) {
  <g class="trace room-{line.room}" class.dashed={line.is_dashed}>
    <polyline points={line.points.map(it => "{frame.x(it.minute)},{frame.y(it.value)}").join(" ")}/>
    if line.points.last() is some(latest) {
      <circle cx={frame.x(latest.minute)} cy={frame.y(latest.value)} r="3"/>
    }
  </g>
}
