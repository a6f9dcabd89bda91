test "a job that's rebuilt from its diary is the same job" (moves: List<Move>) {
  set_time_limit(2m)
  var work = Job(visits.cottage())
  var written = List<Move>()
  for move in moves {
    perform(edit work, move)
    write(edit written, move)
  }

  expect replay(work.visit, json.decode<List<Move>>(json.encode(written))) == work
}

test "waits are joined, up to the longest that can be written" {
  var written: List<Move> = [:wait(499)]
  for _ in 0..3 { write(edit written, :wait(1)) }
  expect written == [:wait(500), :wait(2)]
}
