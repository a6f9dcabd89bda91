// The heat-loss survey, from which a trainee can spot an undersized radiator before he starts.
import fields
import extra/data_table { column }
import widgets/dialog
import ./rules/room { Room, design_water, outdoors }

data Line { name: Text, loss: Text, output: Text, pipe: Text }
Line is fields.Fields

pub view Survey(rooms: [Room], on.close) {
  live columns = [
    column("name", "Room", sortable: false),
    column("loss", "Loses", sortable: false, numeric: true),
    column("output", "Radiator gives", sortable: false, numeric: true),
    column("pipe", "Fed by", sortable: false),
  ]
  live table = data_table.table(rooms.map(line_for), line => line.name, @columns)

  <dialog.Dialog class="survey" aria-label="Survey" on.close={on.close()}>
    <h2 tabindex="-1" autofocus>"Survey"</h2>
    <p>
      "This is the heat that each room loses at {outdoors.to_fixed(0)}° outside, and the most that "
      "its radiator can give with water at {design_water}°. A radiator that gives less than its "
      "room loses is too small. Leave it on, and that room won't be held against you."
    </p>
    <data_table.Table table={@table} label="Rooms and radiators"/>
    <footer><button on.click={on.close()}>"Close"</button></footer>
  </dialog.Dialog>
}

fn line_for(heated: Room) -> Line {
  Line {
    name: heated.name,
    loss: "{heated.heat_loss} W",
    output: "{heated.most_watts()} W",
    pipe: "{heated.tail_meters} m of {heated.tail_bore.name} pipe",
  }
}
