import ../call_out
import ../expert
import ../house { Settings }
import ../room
import ../samples { bakery_valves, loft, nursery }
import ../visits { Visit }

// Makes each change in a settled house, so that none is marked.
fn patient_job(take visit: Visit, fittings: [(Int, Int)], settings: Settings) -> Job {
  visit.as_found = settings
  var job = Job(visit)
  for (room, watts) in fittings {
    while not job.is_settled() { job.wait_a_step() }
    job.fit_radiator(room, watts)
  }

  job
}

fn bakery_job(fittings: [(Int, Int)], loft_notch: Int, water: Int) -> Job {
  settings = Settings { notches: bakery_valves(loft_notch), water }
  patient_job(visits.bakery(), fittings, settings)
}

test "the loft's radiator decides the bakery's award" {
  (watts, notch, water, award) = each(
    (1700, 4, 40, Award.one_star),
    (2500, 5, 40, :unearned),
    (2500, 5, 43, :unearned),
    (3000, 4, 40, :unearned),
    (3000, 5, 40, :two_stars),
    (3500, 4, 40, :two_stars),
    (3500, 4, 41, :unearned),
    (4000, 4, 40, :two_stars),
    (4500, 4, 40, :tick),
  )
  expect award_for(bakery_job([(loft, watts)], notch, water)) == award
}

test "a needless radiator costs the stars, but only while it's on the wall" {
  expect award_for(bakery_job([(loft, 3500), (nursery, 2500)], 4, 40)) == :tick
  expect award_for(
    bakery_job([(loft, 8000), (nursery, 2500), (loft, 3500), (nursery, 1900)], 4, 40)
  ) == :two_stars

  bedroom = 3
  settings = Settings { notches: [4, 3, 2, 5], water: 41 }
  expect award_for(patient_job(visits.cottage(), [(bedroom, 4000)], settings)) == :tick
  job = patient_job(visits.cottage(), [(bedroom, 4000), (bedroom, 3500)], settings)
  expect award_for(job) == :one_star
  expect room.tenths(job.visit.home.settled_air(bedroom, job.flow(), 41)) == 195
}

test "a mark costs both stars" {
  var job = bakery_job([(loft, 3500)], 4, 41)
  job.set_water(40)
  expect award_for(job) == :tick
}

// The bakery is the only set house that has one, and it's tested above.
test "two stars can be earned in every call-out that has an undersized radiator" {
  set_time_limit(3m)
  first = 1 + 1000 * each(0..10)
  for number in first..=min(first + 999, call_out.last_number) {
    visit = call_out.visit(number)

    // The rules for a new radiator take it that no house has two.
    expect visit.home.rooms.count(it => it.is_undersized()) <= 1
    small = visit.home.rooms.find_where(it => it.is_undersized()) else continue
    right = sizing.right_size(visit, small)
    settings =
      expert.settings_for(visit.home.with_radiator(small, right)) else panic("it can be warmed")
    expect award_for(patient_job(visit, [(small, right)], settings)) == :two_stars
  }
}
