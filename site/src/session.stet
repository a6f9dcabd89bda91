// The page's state, and all that can change it.
import browser
import router
import storage
import widgets/dialog
import ./rules/call_out
import ./rules/diary { Move }
import ./rules/house { Water }
import ./rules/job { Job }
import ./rules/judging/awards { Award }
import ./rules/link
import ./rules/progress { Address, Progress }
import ./rules/temperatures { step_minutes }
import ./rules/thermometers { Spot }
import ./rules/valve { Notch }
import ./rules/waited { Waited }

// The real time that one step of pretend time takes.
const step_time = 40ms

type Wait = stopped | minutes(Int) | until_settled

// Why a link didn't open a call-out.
pub type LinkFailure = no_such_call_out | withdrawn(call_out.Number)

live saved = storage.slot("progress", Progress {}, on.outside_change: follow_other_tab())
live saved_time = storage.slot("waited", Waited {}, on.outside_change: follow_other_clock())
live kept = @saved_time.value.added_to(@saved.value)

pub var current = @kept.job()
pub var is_debriefing = false
pub var link_failure: LinkFailure? = none
var linked_number: call_out.Number? = none
var waiting = Wait.stopped

// The debrief shows no adjustment that a later click could change.
tested claim if @is_debriefing { @current.listed == @current.adjustments.size }

pub live address = @kept.address
pub live house_number = @kept.house_number()
pub live has_begun = not @kept.record_at(@address).moves.is_empty()
pub live home = @current.visit.home
pub live settings = @current.settings
pub live flow = @home.flow(@settings.notches)

pub fn award_at(place: Address) -> Award { @kept.record_at(place).award }

// Touching a control stops the clock, so that a few quick clicks count as one adjustment.
pub fn turn_valve(room: Int, notches: Int) {
  notch = Notch.of(@settings.notches[room] + notches) else return
  @waiting = :stopped
  make(:turn(room, notch))
}

pub fn turn_water(degrees: Int) {
  water = Water.of(@settings.water + degrees) else return
  @waiting = :stopped
  make(:set_water(water))
}

pub fn fit_radiator(room: Size, watts: Int) {
  @waiting = :stopped
  if watts != @home.rooms[room].catalog_watts { make(:fit(room, watts)) }
}

pub fn toggle_clip(spot: Spot) { make(:clip(spot)) }

pub fn wait_minutes(minutes: Int) {
  @waiting = :minutes(if @waiting is :minutes(left) { left + minutes } else { minutes })
}

pub fn wait_until_settled() { @waiting = :until_settled }

pub fn hand_over() {
  award = awards.award_for(@current)
  if not save(it => it.earn(award)) { return }

  // With nothing new to list there's nothing to save, so an untouched house stays untouched.
  if @current.listed < @current.adjustments.size { make(:hand_over) }
  @waiting = :stopped
  @is_debriefing = true
}

pub fn close_debrief() { @is_debriefing = false }

pub fn go_to(place: Address) {
  if save(it => it.address = place) { resume() }
}

pub action start_over() {
  skip if running

  if not await may_discard("You keep any award that it has earned.") { return }
  if save(it => it.start_over()) { resume() }
}

pub action take_next_call_out() {
  skip if running

  number = @kept.next_call_out()
  if not @kept.loses_nothing_by_opening(number) {
    if not await may_discard("You can't get the work back, and any award goes with it.") { return }
  }

  if save(it => it.open_call_out(number)) { resume() }
}

// The link is taken out of the address first, so that a reload doesn't follow it again.
task follow_link {
  named = router.query(link.parameter) else return
  router.replace(page_path())
  @linked_number = link.number_in(named)
  match @linked_number {
    some(number) => open_call_out(number)
    none => @link_failure = :no_such_call_out
  }
}

pub fn link_to(number: call_out.Number) -> Text {
  link.to_call_out("{window.origin}{page_path()}", number)
}

// The page's own address on its site, with no query or fragment.
fn page_path() -> Href { Href.on_this_site(window.location.pathname) else "/" }

action open_call_out(number: call_out.Number) {
  skip if running

  // The question names the call-out, since a set house may be on screen behind it.
  if not @kept.loses_nothing_by_opening(number) {
    detail = "This link opens call-out {number} in its place. Any award goes with the work."
    if not await may_discard(detail, house: "call-out {@kept.call_out_number}") { return }
  }

  if save(it => it.open_call_out(number)) { resume() }
}

fn may_discard(detail: Str, house: Str = "this house") -> Bool {
  await dialog.confirm(
    "Discard your work on {house}?",
    detail: detail,
    accept: "Discard",
    is_destructive: true,
  )
}

fn make(move: Move) {
  if save(it => it.note(move)) { diary.perform(edit @current, move) }
}

// Saves a change, along with the time that has passed before it. It was meant for the work on
// screen, so if another tab turns out to have changed that, this returns false and saves nothing.
fn save(make_change: fn(edit Progress)) -> Bool {
  seen = copy @saved.value
  hear_other_tabs()
  if @saved.value != seen { return false }

  var changed = copy @kept
  make_change(edit changed)
  if changed != @kept {
    @saved.set(Progress { ..changed, revision: changed.revision + 1 })

    // Left there, the time could count again if the work became unreadable and began afresh.
    @saved_time.set(Waited {})
  }

  true
}

// Another tab's write can be read a moment before the browser says that it's there.
fn hear_other_tabs() {
  @saved.read_again()
  @saved_time.read_again()
}

// A question that's still open is withdrawn, since it was about the work as it stood.
fn follow_other_tab() {
  unopened = if open_call_out.running { @linked_number } else { none }
  start_over.stop()
  take_next_call_out.stop()
  open_call_out.stop()
  resume()
  if unopened is some(number) and @house_number != number { @link_failure = :withdrawn(number) }
}

// Time withdraws no question, and a step that was saved too late to count changes nothing.
fn follow_other_clock() {
  resumed = @kept.job()
  if resumed != @current { show(resumed) }
}

fn resume() { show(@kept.job()) }

fn show(take resumed: Job) {
  if resumed.visit.original != @current.visit.original { @link_failure = none }
  @current = resumed
  @waiting = :stopped
  @is_debriefing = false
}

task pass_time {
  run while @waiting != :stopped

  loop {
    await sleep(step_time)
    hear_other_tabs()
    if @waiting == :stopped { return }
    @saved_time.set(@saved_time.value.after_step(@saved.value))
    diary.perform(edit @current, :wait(1))
    @waiting = match @waiting {
      :minutes(left) if left > step_minutes => :minutes(left - step_minutes)
      :until_settled if not @current.is_settled() => :until_settled
      else => :stopped
    }
  }
}
