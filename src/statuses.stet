// What became of each correction and each ruling.
import ./changes { Change }
import ./corrections { Corrections }
import ./entries { Entry }
import ./job { Job }
import ./settling { Decision }

pub type Status = applied | overruled | unused

fn status_of_correction(correction: Change, decision: Decision) -> Status {
  if decision.overruled.has(correction) { return :overruled }

  holds_ballot = correction is :hold and decision.verdict.held_for == :reviewer_hold
  if decision.is_set_aside and not holds_ballot { :unused } else { :applied }
}

// Finds the copy that stands. If none does, a correction still waits on any copy that's held.
fn corrected_copies(all_corrections: Corrections, decisions: [Decision]) -> Map<Text, Int> {
  var positions = Map<Text, Int>()
  for at, decision in decisions {
    id = decision.ballot.id
    if not all_corrections.by_ballot.has(id) or decision.verdict.reasons.has(:superseded) {
      continue
    }

    if not positions.has(id) or decision.verdict.outcome is :held { positions[id] = at }
  }

  positions
}

// Visits each correction and then each ruling, in the order that they were read.
pub fn for_each(job: Job, decisions: [Decision], visit: fn(Entry, Status)) {
  positions = corrected_copies(job.corrections, decisions)
  for entry in job.corrections.entries {
    visit(entry, status_of_correction(entry.change, decisions[positions[entry.ballot_id]]))
  }

  // If any of the copies that a ruling matches stands, the first one does.
  for ruling in job.rulings.entries {
    visit(ruling.entry, if decisions[ruling.first_match].is_set_aside { :unused } else { :applied })
  }
}
