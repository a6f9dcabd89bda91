// The record of what the trainee adjusted, and when.

pub type Control = valve(room: Int) | heat_pump | radiator(room: Int)

// `was_early` says that the house hadn't settled from the adjustment before.
pub data Adjustment { minute: Int, control: Control, from: Int, to: Int, was_early: Bool }

// Clicks on one control with no time between them are one adjustment, and no adjustment at all if
// they end where they began. The first `listed` have been in a debrief, so no click continues them.
pub fn record(edit log: List<Adjustment>, listed: Size, take click: Adjustment) {
  claim if not continues(old log, listed, click) { log == old log + [click] }

  // No later click can add a mark to an adjustment, or take one off.
  claim every index in 0..min(log.size, (old log).size) {
    log[index].was_early == (old log)[index].was_early
  }

  if not continues(log, listed, click) {
    log.push(click)
  } else if log[log.size - 1].from == click.to {
    log.truncate(log.size - 1)
  } else {
    log[log.size - 1].to = click.to
  }
}

fn continues(log: [Adjustment], listed: Size, click: Adjustment) -> Bool {
  if log.size == listed { return false }
  log.last() is some(last) and last.minute == click.minute and last.control == click.control
}
