// What a job earns. A balanced one earns the tick (verdict.stet). That becomes a star if it has no
// adjustment made too early, no room held back (fairness.stet) and no wrong radiator (sizing.stet),
// and two stars if it has also replaced an undersized radiator.
import json { Json }
import ../job { Job }
import ./fairness
import ./sizing
import ./verdict

// From the lowest up.
pub type Award = unearned | tick | one_star | two_stars

// Saved work has older names for these two awards.
pub Award is Json {
  tick as "balanced"
  one_star as "flawless"
}

pub fn award_for(job: Job) -> Award {
  spec is_balanced = verdict.judge(job.visit, job.settings).outcome == :balanced
  spec is_unmarked = every made in job.adjustments { not made.was_early }
  spec is_fair = fairness.holds_none_back(job.visit.home, job.settings)
  spec earns_a_star = is_balanced and is_unmarked and is_fair and sizing.has_none_wrong(job.visit)
  spec has_upsized = any room in 0..job.visit.home.rooms.size {
    sizing.has_replaced_undersized_spec(job.visit, room)
  }

  claim (result == :two_stars) == (earns_a_star and has_upsized)
  claim (result == :one_star) == (earns_a_star and not has_upsized)
  claim (result == :unearned) == not is_balanced

  if job.verdict().outcome != :balanced { return :unearned }
  if job.early_count() > 0 or not job.held_back_rooms().is_empty() { return :tick }
  if not sizing.wrong_radiators(job.visit).is_empty() { return :tick }
  for room in 0..job.visit.home.rooms.size {
    if sizing.has_replaced_undersized(job.visit, room) { return :two_stars }
  }

  :one_star
}
