// The job that this tab shows. This file and store.stet are in a cycle of imports, which the page
// has to enter here, so that the store has started before the job is first read from it.
import ../rules/diary { Move }
import ../rules/job { Job }
import ./clock
import ./links
import ./store

// This is always what `store.progress.job()` would give. That replays every move, so it's kept
// here, and a move that has been saved is then performed on it.
pub var job = store.progress.job()
pub var is_debriefing = false

// The debrief shows no adjustment that a later click could change.
tested claim if @is_debriefing { @job.listed == @job.adjustments.size }

pub live home = @job.visit.home
pub live settings = @job.settings
pub live flow = @home.flow(@settings.notches)

pub fn perform(move: Move) { diary.perform(edit @job, move) }

pub fn open_debrief() { @is_debriefing = true }

pub fn close_debrief() { @is_debriefing = false }

// Shows the job as it's saved, after a change that wasn't just one more move.
pub fn resume() { show(store.progress.job()) }

// Puts another job in this one's place, with the clock stopped and the debrief closed.
pub fn show(take resumed: Job) {
  // What's said of a link stays until the house changes. The store already names the new house, so
  // only the job that's going can tell which the old one was.
  if not resumed.visit.is_same_house(@job.visit) { links.forget_failure() }
  @job = resumed
  clock.stop()
  close_debrief()
}
