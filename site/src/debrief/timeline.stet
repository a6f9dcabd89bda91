// Every adjustment, with a mark on those that were made before the previous one had settled.
import fields
import extra/data_table { column }
import ../charts/chart { Chart }
import ../charts/plot
import ../rules/house { House }
import ../rules/job { Job }
import ../rules/logbook { Adjustment }
import ../wording

data Line { number: Int, time: Text, change: Text, was_early: Bool }
Line is fields.Fields

pub view Timeline(job: Job) {
  live columns = [
    column("change", "Adjustment", sortable: false),
    column("time", "Made at", sortable: false, numeric: true),
    column("was_early", "Timing", sortable: false),
  ]
  live table = data_table.table(lines(job), line => "{line.number}", @columns, is_paged: false)

  <section class="timeline">
    <h3>"Your adjustments"</h3>
    <p class="patience">{patience(job)}</p>
    if not job.adjustments.is_empty() {
      <div class="wide-only"><WholeJob job={job} width={760}/></div>
      <div class="narrow-only"><WholeJob job={job} width={320}/></div>
      <data_table.Table table={@table} label="Your adjustments">
        view cell(line, field) {
          match field {
            "was_early" if line.was_early => <span class="badge danger">"Too early"</span>
            "was_early" => <span class="muted">"House had settled"</span>
            else => "{@table.cell_text(line, field)}"
          }
        }
      </data_table.Table>
    }
  </section>
}

view WholeJob(job: Job, width: Int) {
  <Chart
    label="How far each room was from its target, through the whole job"
    lines={plot.room_series(job, 0)}
    time={plot.time_axis(0, job.minute())}
    adjustments={job.adjustments}
    width={width}
    is_relative={true}
  />
}

fn patience(job: Job) -> Text {
  (early, total) = (job.early_count(), job.adjustments.size)
  if total == 0 { return "You didn't adjust anything." }
  if early == 0 { return "The house had settled before every one of them." }
  "You made {early} of {total} before the previous one had settled. "
    + "Readings that are still moving can't tell you what the last change did."
}

fn lines(job: Job) -> List<Line> {
  List.filled_by(job.adjustments.size, number => {
    made = job.adjustments[number]
    Line {
      number,
      time: wording.time(made.minute),
      change: describe(job.visit.home, made),
      was_early: made.was_early,
    }
  })
}

fn describe(home: House, made: Adjustment) -> Text {
  match made.control {
    :valve(room) => "{home.rooms[room].name} valve, {made.from} → {made.to}"
    :heat_pump => "Water, {made.from}° → {made.to}°"
    :radiator(room) => "{home.rooms[room].name} radiator, {made.from} W → {made.to} W"
  }
}
