import ./job { Job }
import ./judging/verdict { judge }

test "a call-out starts cold, and can be put right at any water that the trainee is blamed for" (
  number: Number,
) {
  set_time_limit(2m)
  made = visit(number)
  expect judge(made, made.as_found).findings.has(:starved)
  expect made.goal() <= design_water
  expect judge(made, made.expert).outcome == :balanced
  flow = made.home.flow(made.expert.notches)
  for water in made.expert.water..=house.hottest_water { expect made.home.is_warm(flow, water) }
}

test "the customer complains of a nursery at 16.8°, and not of a living room at 20.8°" {
  expect visit(8).complaint.contains("coats in the nursery.")
}

test "the room that's complained of is starved, and no starved room is farther below its target" (
  number: Number,
) {
  set_time_limit(2m)
  job = Job(visit(number))
  (rooms, findings) = (job.visit.home.rooms, job.verdict().findings)
  named = rooms.find_where(it => job.visit.complaint.contains("the {it.name.lower_ascii()}."))
    else panic("a complaint names a room")
  shortfalls = List.filled_by(rooms.size, index => F64(rooms[index].target()) - job.now[index].air)

  expect findings[named] == :starved
  for index, finding in findings {
    if finding == :starved { expect shortfalls[index] <= shortfalls[named] }
  }
}

test "call-outs vary in size, and some have an undersized radiator" {
  homes = List.filled_by(40, index => visit(index + 1).home)
  for size in 5..=9 { expect homes.any(home => home.rooms.size == size) }
  expect 5 <= homes.count(home => home.rooms.any(it => it.is_undersized())) <= 20
}

// Only a call-out's number is saved, so a change here would replay saved work in the wrong house.
test "a number gives the house that it always has" {
  expect [1, 8, 4911, 9999].map(number => outline(visit(number))) == [
    "Ki Li Di Gu St Ba Nu Be: 4570 W, 20703 W, 22 m, 43°",
    "Ki Li Di St Nu Gu Ba Be Pl: 5270 W, 25322 W, 25 m, 42°",
    "Ki Di Li Be Nu Gu Ba St: 4660 W, 21330 W, 25 m, 42°",
    "Di Li Ki Gu St Ba Nu Be: 3950 W, 17921 W, 19 m, 42°",
  ]
}

fn outline(made: Visit) -> Text {
  rooms = made.home.rooms
  initials = rooms.map(it => Text(it.name.first_bytes(2))).join(" ")
  (loss, output) = (rooms.sum(it => it.heat_loss), rooms.sum(it => it.catalog_watts))
  "{initials}: {loss} W, {output} W, {rooms.sum(it => it.tail_meters)} m, {made.as_found.water}°"
}
