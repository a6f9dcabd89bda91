// The time that has passed since the work was last changed. It's saved apart from the work, because
// a browser can't lock its storage, and a running clock would save over another tab's change.
import json { Json }
import ./call_out
import ./diary { Move }
import ./progress { Address, Progress }

// Which work the time passed in. The house is named too, since two tabs that change the work at the
// same moment give it the same revision.
pub data Stamp { revision: Int, address: Address, call_out_number: call_out.Number }

pub data Waited { stamp: Stamp? = none, waits: List<Move> = [] }

pub Waited is Json

// Time that was saved for any other work is dropped.
pub fn Waited.after_step(self, progress: Progress) -> Waited {
  var later = if @stamp == stamp_of(progress) { self } else { Waited { stamp: stamp_of(progress) } }
  diary.write(edit later.waits, :wait(1))
  later
}

pub fn Waited.added_to(self, progress: Progress) -> Progress {
  // Work that has no time saved apart from it opens just as it is.
  claim if @stamp != stamp_of(progress) { identical(result, progress) }
  claim result.differs_only_at(progress, progress.address)
  claim result.record_at(progress.address).award == progress.record_at(progress.address).award

  var whole = copy progress
  if @stamp == stamp_of(progress) {
    for wait in @waits { whole.note(wait) }
  }

  whole
}

// However late a tab's clock is in hearing of a change, its time counts in no other house, and in
// no later work on the same one.
pub proof fn stays_where_it_passed(earlier: Waited, timed: Progress, opened: Progress) {
  require opened.address != timed.address
    or opened.call_out_number != timed.call_out_number
    or opened.revision != timed.revision
  claim identical(earlier.after_step(timed).added_to(opened), opened)
}

fn stamp_of(progress: Progress) -> Stamp {
  Stamp {
    revision: progress.revision,
    address: progress.address,
    call_out_number: progress.call_out_number,
  }
}
