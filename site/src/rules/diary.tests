import ./samples { loft }

test "a job that's rebuilt from its diary is the same job" (moves: List<Move>) {
  set_time_limit(2m)
  var job = Job(visits.cottage())
  var written = List<Move>()
  for move in moves {
    perform(edit job, move)
    write(edit written, move)
  }

  expect replay(visits.cottage(), json.decode<List<Move>>(json.encode(written))) == job
}

test "waits are joined, up to the longest that can be written" {
  var written: List<Move> = [:wait(499)]
  for _ in 0..3 { write(edit written, :wait(1)) }
  expect written == [:wait(500), :wait(2)]
}

test "a fitting is saved, and a size or a room that isn't on offer is ignored" {
  (room, watts, fitted) = each(
    (loft, 3500, 3500),
    (loft, 1500, 1700),
    (loft, 3200, 1700),
    (loft, 8500, 1700),
    (loft, -500, 1700),
    (8, 3500, 1700),
  )
  saved = json.encode<List<Move>>([:fit(room, watts)])
  job = replay(visits.bakery(), json.decode<List<Move>>(saved))
  expect job.visit.home.rooms[loft].catalog_watts == fitted
  expect job.adjustments.is_empty() == (fitted == 1700)
}
