// What the trainee can do that asks no question.
import ../rules/diary { Move }
import ../rules/house { Water }
import ../rules/judging/awards
import ../rules/progress { Address }
import ../rules/thermometers { Spot }
import ../rules/valve { Notch }
import ./clock
import ./screen
import ./store

// Touching a control stops the clock, so that a few quick clicks count as one adjustment.
pub fn turn_valve(room: Int, notches: Int) {
  notch = Notch.of(screen.settings.notches[room] + notches) else return
  clock.stop()
  make(:turn(room, notch))
}

pub fn turn_water(degrees: Int) {
  water = Water.of(screen.settings.water + degrees) else return
  clock.stop()
  make(:set_water(water))
}

pub fn fit_radiator(room: Size, watts: Int) {
  clock.stop()
  if watts != screen.home.rooms[room].catalog_watts { make(:fit(room, watts)) }
}

pub fn toggle_clip(spot: Spot) { make(:clip(spot)) }

pub fn hand_over() {
  award = awards.award_for(screen.job)
  if not store.save(it => it.earn(award)) { return }

  // With nothing new to list there's nothing to save, so an untouched house stays untouched.
  if screen.job.listed < screen.job.adjustments.size { make(:hand_over) }
  clock.stop()
  screen.open_debrief()
}

pub fn go_to(place: Address) {
  if store.save(it => it.address = place) { screen.resume() }
}

fn make(move: Move) {
  if store.save(it => it.note(move)) { screen.perform(move) }
}
