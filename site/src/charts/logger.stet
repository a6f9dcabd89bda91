// The charts that the trainee watches while he works.
import ../rules/temperatures { step_minutes }
import ../rules/thermometers { kit_size }
import ../session/screen
import ./chart { Chart }
import ./plot

const steps_shown = 12 * 60 / step_minutes
const width = 310

pub view Logger() {
  job = screen.job
  from_step = max(0, job.past.size - steps_shown)
  time = plot.time_axis(from_step * step_minutes, job.minute())

  <section class="room-log">
    <h2>"Rooms"</h2>
    <Chart
      label="How far each room has been from its target"
      lines={plot.room_series(job, from_step)}
      time={time}
      adjustments={job.adjustments}
      width={width}
      is_relative={true}
    />
  </section>
  <section class="pipe-log">
    <h2>
      "Pipes" <small class="muted">"{job.kit.clips.size} of {kit_size} thermometers in use"</small>
    </h2>
    if job.kit.clips.is_empty() {
      <p class="unclipped muted">
        "Clip a thermometer to each of a radiator's pipes. A small drop between them "
        "means a lot of water, and a large drop means little."
      </p>
    } else {
      <Chart
        label="What the thermometers have read"
        lines={plot.pipe_series(job, from_step)}
        time={time}
        adjustments={job.adjustments}
        width={width}
        is_relative={false}
      />
    }
  </section>
}
