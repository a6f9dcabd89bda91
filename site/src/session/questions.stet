// The three ways to discard work, and the question that each asks first.
import widgets/dialog
import ../rules/call_out
import ./screen
import ./store

pub action start_over() {
  skip if running

  if not await may_discard("You keep any award that it has earned.") { return }
  if store.save(it => it.start_over()) { screen.resume() }
}

pub action take_new_house() {
  skip if running

  await open_call_out(
    store.progress.next_call_out(),
    "You can't get the work back, and any award goes with it.",
  )
}

// The question names the call-out, since a set house may be on screen behind it.
pub fn open_linked_call_out(number: call_out.Number) {
  await open_call_out(
    number,
    "This link opens call-out {number} in its place. Any award goes with the work.",
    house: "call-out {store.progress.call_out_number}",
  )
}

// A question goes when the code that's waiting for its answer is stopped. For a link's, that's
// `links.withdraw`.
pub fn withdraw() {
  start_over.stop()
  take_new_house.stop()
}

fn open_call_out(number: call_out.Number, warning: Str, house: Str = "this house") {
  if not store.progress.loses_nothing_by_opening(number) {
    if not await may_discard(warning, house: house) { return }
  }

  if store.save(it => it.open_call_out(number)) { screen.resume() }
}

fn may_discard(warning: Str, house: Str = "this house") -> Bool {
  await dialog.confirm(
    "Discard your work on {house}?",
    detail: warning,
    accept: "Discard",
    is_destructive: true,
  )
}
