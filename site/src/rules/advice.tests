import ./call_out
import ./catalog
import ./judging/awards
import ./samples { AnyHouse, AnySize, bakery_valves, loft }
import ./thermometers { Side, Spot }

fn follow(edit job: Job, step: Advice) {
  match step {
    :measure(room) => for side in Side.all { job.toggle_clip(Spot { room, side }) }
    :wait => job.wait_a_step()
    :refit(wrong) => job.fit_radiator(wrong.room, wrong.right_watts)
    :open(room) => job.turn_valve(room, job.settings.notches[room] + 1)
    :throttle(room, notch) => job.turn_valve(room, notch)
    :cool_water => job.set_water(job.settings.water - 1)
    :heat_water => job.set_water(job.settings.water + 1)
    :hand_over => {}
  }
}

// A cold room is only throttled if the water alone is to blame, and no other room has any to spare.
fn expect_can_spare_water(job: Job, room: Int) {
  (findings, held_back) = (job.verdict().findings, job.held_back_rooms())
  expect not held_back.has(room)
  if not findings[room].is_fault() { return }
  expect findings[room] == :water_too_cool
  for index, finding in findings {
    if finding.is_fault() or held_back.has(index) { continue }
    expect job.settings.notches[index] <= job.visit.expert.notches[index]
  }
}

fn follow_to_the_end(edit job: Job) {
  for _ in 0..20_000 {
    step = next_step(job)
    if step == :hand_over { break }
    if step is :throttle(room, _) { expect_can_spare_water(job, room) }
    follow(edit job, step)
  }

  expect next_step(job) == :hand_over
}

fn expect_good_advice(sample: AnyHouse) {
  var job = Job(sample.visit())
  follow_to_the_end(edit job)
  expect awards.award_for(job) == :one_star
}

// Each room gets one of the sizes that it's offered.
fn expect_good_advice_after_fitting(sample: AnyHouse, sizes: [AnySize]) {
  var visit = sample.visit()
  var has_upsized = false
  for room, original in copy visit.original.rooms {
    offered = catalog.on_offer(original)
    visit.fit(room, offered[sizes[room] % offered.size])
    if original.is_undersized() and visit.has_new_radiator(room) { has_upsized = true }
  }

  var job = Job(visit)
  follow_to_the_end(edit job)
  expect awards.award_for(job) == if has_upsized { :two_stars } else { :one_star }
}

test "following the advice earns a star, from any settings in any house" (sample: AnyHouse) {
  set_time_limit(5m)
  expect_good_advice(sample)
}

test "following the advice earns a star or two, from any radiators as well" (
  sample: AnyHouse,
  sizes: [AnySize; 9],
) {
  set_time_limit(5m)
  expect_good_advice_after_fitting(sample, sizes)
}

test "a radiator that only needless ones let meet the goal is replaced after they've gone" {
  var visit = call_out.visit(12)
  for room in 0..7 {
    visit.fit(room, if room == 1 { 4500 } else { 8000 })
  }

  var job = Job(visit)
  follow_to_the_end(edit job)
  expect job.visit.home == job.visit.original.with_radiator(1, 5000)
  expect awards.award_for(job) == :two_stars
}

test "a cold room isn't throttled, even when it takes the most water for its needs" {
  expect_good_advice(AnyHouse {
    address: :call_out,
    number: 30,
    notches: [0, 0, 0, 7, 0, 3, 6, 0, 0],
    water: 30,
  })
}

test "a loft that's held back is opened before the water is touched, and that leads to a star" {
  var sample = AnyHouse { address: :bakery, number: 1, notches: [0; 9], water: each(34, 40, 44) }
  for room, notch in bakery_valves(loft_notch: each(1, 2)) { sample.notches[room] = notch }

  var job = Job(sample.visit())
  follow(edit job, :measure(0))
  expect next_step(job) == :open(loft)
  expect_good_advice(sample)
}

test "a room that's held back isn't throttled, even when its valve is wider than an expert's" {
  expect_good_advice(AnyHouse {
    address: :call_out,
    number: 2137,
    notches: [7, 8, 5, 3, 4, 7, 6, 4, 0],
    water: 37,
  })
}
