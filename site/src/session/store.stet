// The work that the browser keeps, which every tab shares.
import storage
import ../rules/judging/awards { Award }
import ../rules/progress { Address, Progress }
import ../rules/waited { Waited }
import ./other_tabs

// The work is stored in two parts: as it stood at its last change, and the time that has passed
// since. Neither is the whole of it, so only this file reads them.
live last_change =
  storage.slot("progress", Progress {}, on.outside_change: other_tabs.follow_change())

live time_since = storage.slot("waited", Waited {}, on.outside_change: other_tabs.follow_clock())

// The whole of the work, and the one to trust. The job on screen is rebuilt from this.
pub live progress = @time_since.value.added_to(@last_change.value)

pub live address = @progress.address
pub live house_number = @progress.house_number()
pub live has_begun = not @progress.record_at(@address).moves.is_empty()

pub fn award_at(place: Address) -> Award { @progress.record_at(place).award }

// Saves a change, along with the time that has passed before it. It was meant for the work on
// screen, so if another tab turns out to have changed that, this saves nothing and returns false.
// The caller then has nothing to put right, since `catch_up` has shown the other tab's change.
pub fn save(make_change: fn(edit Progress)) -> Bool {
  seen = copy @last_change.value
  catch_up()
  if @last_change.value != seen { return false }

  var changed = copy @progress
  make_change(edit changed)
  if changed != @progress {
    @last_change.set(Progress { ..changed, revision: changed.revision + 1 })

    // Left there, the time could count again if the work became unreadable and began afresh.
    @time_since.set(Waited {})
  }

  true
}

// The clock never goes through `save`, so it can't undo another tab's change.
pub fn save_clock_step() {
  @time_since.set(@time_since.value.after_step(@last_change.value))
}

// Another tab's write can be read a moment before the browser says that it's there. A slot that
// finds one runs its `on.outside_change` before `read_again` returns. So after this call, the
// screen may show another job, with the clock stopped and a question withdrawn (other_tabs.stet).
pub fn catch_up() {
  @last_change.read_again()
  @time_since.read_again()
}
