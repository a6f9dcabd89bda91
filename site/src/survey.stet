// The heat-loss survey, from which a trainee can spot an undersized radiator before he starts.
import fields
import extra/data_table { column }
import widgets/dialog
import ./rules/room { design_water, outdoors }
import ./rules/visits { Visit }

data Line { name: Text, loss: Text, output: Text, pipe: Text }
Line is fields.Fields

pub view Survey(visit: Visit, on.close) {
  live columns = [
    column("name", "Room", sortable: false),
    column("loss", "Loses", sortable: false, numeric: true),
    column("output", "Radiator gives", sortable: false, numeric: true),
    column("pipe", "Fed by", sortable: false),
  ]
  live table = data_table.table(lines(visit), line => line.name, @columns)

  <dialog.Dialog class="survey" aria-label="Survey" on.close={on.close()}>
    <h2 tabindex="-1" autofocus>"Survey"</h2>
    <p>
      "This is the heat that each room loses at {outdoors.to_fixed(0)}° outside, and the most that "
      "its radiator can give with water at {design_water}°. A radiator that gives less than its "
      "room loses is too small. Leave it on, and that room won't be held against you. If you "
      "replace it, the new one has to warm the room with water at the goal."
    </p>
    <data_table.Table table={@table} label="Rooms and radiators"/>
    <footer><button on.click={on.close()}>"Close"</button></footer>
  </dialog.Dialog>
}

fn lines(visit: Visit) -> List<Line> {
  List.filled_by(visit.home.rooms.size, index => {
    heated = visit.home.rooms[index]
    note = if visit.has_new_radiator(index) {
      " (new {heated.catalog_watts} W radiator)"
    } else {
      ""
    }

    Line {
      name: "{heated.name}{note}",
      loss: "{heated.heat_loss} W",
      output: "{heated.most_watts()} W",
      pipe: "{heated.tail_meters} m of {heated.tail_bore.name} pipe",
    }
  })
}
