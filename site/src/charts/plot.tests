import ../rules/visits

test "a long job's line is thinned, but still runs from its start to the present" {
  steps = each(239, 240, 1001)
  var job = Job(visits.cottage())
  for _ in 0..steps { job.wait_a_step() }
  points = room_series(job, 0)[0].points
  expect points.size <= 241
  expect points.first()?.minute == 0 and points.last()?.minute == steps * 5
}
