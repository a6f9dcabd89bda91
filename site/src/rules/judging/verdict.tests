import ../samples { loft }

test "as it's found, the cottage's bedroom is starved" {
  visit = visits.cottage()
  expect judge(visit, visit.as_found)
    == Verdict { outcome: :left_cold, findings: [:warm, :warm, :warm, :starved] }
}

test "turning up the heat pump warms the bedroom, but isn't a success" {
  expect judge(visits.cottage(), Settings { notches: [8, 8, 8, 8], water: 55 }).outcome
    == :running_hot
}

test "every house can be balanced, with one degree to spare" {
  visit = each(visits.cottage(), visits.alder_road(), visits.bakery())
  outcomes = [-1, 0, 1, 2].map(
    extra => judge(visit, Settings { ..visit.expert, water: visit.expert.water + extra }).outcome
  )
  expect outcomes == [:left_cold, :balanced, :balanced, :running_hot]
}

test "water that no balance could work with is blamed, and not the valves" {
  visit = visits.cottage()
  expect judge(visit, Settings { ..visit.expert, water: 32 }).findings
    .all(it => it == :water_too_cool)
}

test "the cold loft doesn't spoil a success, unless it's shut off" {
  visit = visits.bakery()
  expect judge(visit, visit.expert).findings[loft] == :undersized

  var settings = copy visit.expert
  settings.notches[loft] = 0
  expect judge(visit, settings).findings[loft] == :shut_off
  expect judge(visit, settings).outcome == :left_cold
}

test "the valves are blamed as well, if they'd leave a room cold at the expert's water" {
  (notches, water, findings) = each(
    ([8, 8, 8, 8], 39, [Finding.warm, :warm, :warm, :starved_and_too_cool]),
    ([8, 8, 8, 8], 35, [:water_too_cool, :water_too_cool, :water_too_cool, :starved_and_too_cool]),
    ([8, 8, 8, 8], 40, [:warm, :warm, :warm, :starved]),
    ([4, 3, 2, 5], 39, [:water_too_cool, :warm, :water_too_cool, :water_too_cool]),
  )
  settings = Settings { notches: notches.map(it => valve.Notch(it)), water }
  expect judge(visits.cottage(), settings) == Verdict { outcome: :left_cold, findings }
}
