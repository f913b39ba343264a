// Adds up what became of each batch's ballots and marks.
import ./settling { Decision }
import ./verdict { Reason }

pub type Tally {
  pub readonly received: Int = 0,
  pub readonly exported: Int = 0,
  pub readonly blank: Int = 0,
  pub readonly invalid: Int = 0,
  pub readonly held: Int = 0,
  pub readonly marks_entered: Int = 0,
  pub readonly marks_added: Int = 0,
  pub readonly marks_exported: Int = 0,
  pub readonly marks_discarded: Int = 0,
  pub readonly marks_held: Int = 0,
}
  claim @received == @exported + @blank + @invalid + @held

pub data Reconciliation { batches: Map<Text, Tally>, total: Tally }

fn Tally.add(edit self, decision: Decision) {
  @received += 1
  match decision.verdict.outcome {
    :exported => @exported += 1
    :blank => @blank += 1
    :invalid => @invalid += 1
    :held => @held += 1
  }

  @marks_entered += decision.marks_entered
  @marks_added += decision.marks_added
  @marks_exported += decision.verdict.ranked.size
  @marks_discarded += decision.verdict.discards.size
  @marks_held += decision.verdict.held.size
}

pub fn reconcile(decisions: [Decision]) -> Reconciliation {
  var batches = Map<Text, Tally>(), total = Tally {}
  for decision in decisions {
    batches.get_or_insert(decision.ballot.batch, Tally {}).add(decision)
    total.add(decision)
  }

  Reconciliation { batches, total }
}

// The ballots that one reason affected, and the marks that were discarded for it.
pub data Effect { ballots: Tally, marks_discarded: Int }

pub fn effect_of(reason: Reason, decisions: [Decision]) -> Effect {
  var ballots = Tally {}, marks_discarded = 0
  for decision in decisions {
    if decision.verdict.reasons.has(reason) { ballots.add(decision) }
    marks_discarded += decision.verdict.discards.count(discard => discard.reason == reason)
  }

  Effect { ballots, marks_discarded }
}
