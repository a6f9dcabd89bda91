test "time that's saved apart from the work gives the same job as time that's in it" {
  var whole = Progress { address: :alder_road, revision: 3 }
  whole.note(:turn(0, 2))
  whole.note(:wait(each(1, 499)))
  progress = copy whole

  // This step belongs to the work as it was before its last change.
  var waited = Waited {}.after_step(Progress { ..progress, revision: 2 })
  for _ in 0..each(0, 1, 30, 501) {
    waited = waited.after_step(progress)
    whole.note(:wait(1))
  }

  expect json.decode<Waited>(json.encode(waited)).added_to(progress).job() == whole.job()
}
