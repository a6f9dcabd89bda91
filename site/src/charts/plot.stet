// Turns a job's history into lines, and fits them to a chart's axes.
import ../rules/job { Job }
import ../rules/temperatures { step_minutes }

// A line has about this many points at most, however long the job has gone on.
const most_points = 240

pub data Point { minute: Int, value: F64 }

pub data Series { label: Text, room: Int, is_dashed: Bool = false, points: List<Point> }

pub data Axis { low: Int, high: Int, tick: Int }

// How far each room has been above its target.
pub fn room_series(job: Job, from_step: Int) -> List<Series> {
  List.filled_by(job.visit.home.rooms.size, index => {
    room = job.visit.home.rooms[index]
    points = trace_of(job, from_step, step => job.readings_at(step)[index].air - F64(room.target()))
    Series { label: room.name, room: index, points }
  })
}

// What each thermometer has read since it was clipped on.
pub fn pipe_series(job: Job, from_step: Int) -> List<Series> {
  job.kit.clips.map(clip => {
    (room, side) = (clip.spot.room, clip.spot.side)
    points = trace_of(job, max(from_step, clip.since), step => job.readings_at(step)[room].on(side))
    label = "{job.visit.home.rooms[room].name} {side.label}"
    Series { label, room, is_dashed: side == :inlet, points }
  })
}

pub fn value_axis(values: [F64]) -> Axis {
  low = (values.min() else 0.0).floor().to_int_clamped()
  high = max(low + 2, (values.max() else 0.0).ceil().to_int_clamped())
  tick = [1, 2, 5, 10].first_where(size => high - low <= size * 5) else 20
  Axis { low: low.floor_div(tick) * tick, high: high.ceil_div(tick) * tick, tick }
}

// In minutes, with ticks on whole hours. It leaves room for the first few hours to be drawn into.
pub fn time_axis(from_minute: Int, to_minute: Int) -> Axis {
  high = max(to_minute, from_minute + 240)
  Axis { low: from_minute, high, tick: (high - from_minute).ceil_div(6 * 60) * 60 }
}

pub fn Axis.ticks(self) -> List<Int> {
  first = @low.ceil_div(@tick)
  List.filled_by(@high.floor_div(@tick) - first + 1, index => (first + index) * @tick)
}

// Where a value goes, if the axis is drawn from `start` to `end`.
pub fn Axis.place(self, value: F64, start: Int, end: Int) -> F64 {
  (F64(start) + F64(end - start) * (value - F64(@low)) / F64(@high - @low)).round_to(1)
}

fn trace_of(job: Job, from_step: Int, value_at: fn(Int) -> F64) -> List<Point> {
  span = job.past.size - from_step
  stride = span / most_points + 1
  List.filled_by(span.ceil_div(stride) + 1, index => {
    step = min(from_step + index * stride, job.past.size)
    Point { minute: step * step_minutes, value: value_at(step) }
  })
}
