// Where each room settles, and why.
import fields
import extra/data_table { column }
import ../rules/job { Job }
import ../rules/judging/verdict { Finding }
import ../rules/network { liters_an_hour }
import ../rules/room { Room, design_water }
import ../wording { degrees }

data Line {
  index: Int,
  name: Text,
  notch: Int,
  flow: Text,
  settles: Text,
  needs: Text,
  finding: Text,
}

Line is fields.Fields

pub view RoomTable(job: Job, findings: [Finding]) {
  live columns = [
    column("name", "Room", sortable: false),
    column("notch", "Valve", sortable: false, numeric: true),
    column("flow", "Flow", sortable: false, numeric: true),
    column("settles", "Settles at", sortable: false, numeric: true),
    column("needs", "Needs", sortable: false, numeric: true),
    column("finding", "Finding", sortable: false),
  ]
  live table = data_table.table(lines(job, findings), line => line.name, @columns)

  <section class="room-table">
    <h3>"Room by room"</h3>
    <data_table.Table table={@table} label="Room by room">
      view cell(line, field) {
        if field == "finding" {
          <span class="status {tone(findings[line.index])}">{line.finding}</span>
        } else {
          {@table.cell_text(line, field)}
        }
      }
    </data_table.Table>
    for heated in job.visit.home.rooms key heated.name {
      if heated.is_undersized() { <p class="alert sizing">{sizing_note(heated)}</p> }
    }
  </section>
}

fn lines(job: Job, findings: [Finding]) -> List<Line> {
  (home, flow) = (job.visit.home, job.flow())
  List.filled_by(home.rooms.size, index => Line {
    index,
    name: home.rooms[index].name,
    notch: job.settings.notches[index],
    flow: "{liters_an_hour(flow.through(index))} L/h",
    settles: degrees(home.settled_air(index, flow, job.settings.water)),
    needs: "{home.rooms[index].target()}°",
    finding: describe(findings[index]),
  })
}

table describe(finding: Finding) -> Str {
  :warm                 => "Warm"
  :shut_off             => "Left shut off"
  :undersized           => "Radiator too small, not your fault"
  :new_too_small        => "New radiator too small"
  :water_too_cool       => "Water too cool"
  :starved              => "Short of water"
  :starved_and_too_cool => "Short of water, and water too cool"
}

table tone(finding: Finding) -> Literal {
  :warm       => "success"
  :undersized => "muted"
  :shut_off or :new_too_small or :water_too_cool or :starved or :starved_and_too_cool => "danger"
}

fn sizing_note(heated: Room) -> Text {
  "The {heated.name.lower_ascii()} loses {heated.heat_loss} W, and its radiator gives "
    + "{heated.most_watts()} W at most with water at {design_water}°. No balancing can make "
    + "that up, so quote for a bigger radiator."
}
