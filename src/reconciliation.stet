// Adds up what became of each batch's ballots and marks.
import ./settling { Decision }

pub type Tally {
  pub readonly received: Int = 0,
  pub readonly exported: Int = 0,
  pub readonly blank: Int = 0,
  pub readonly invalid: Int = 0,
  pub readonly held: Int = 0,
  pub readonly marks_entered: Int = 0,
  pub readonly marks_exported: Int = 0,
  pub readonly marks_discarded: Int = 0,
  pub readonly marks_held: Int = 0,
}
  claim @received == @exported + @blank + @invalid + @held

pub data Reconciliation { batches: Map<Text, Tally>, total: Tally }

fn Tally.add(edit self, decision: Decision) {
  @received += 1
  match decision.verdict.outcome {
    :exported => @exported += 1
    :blank => @blank += 1
    :invalid => @invalid += 1
    :held => @held += 1
  }

  @marks_entered += decision.marks_entered
  @marks_exported += decision.verdict.ranked.size
  @marks_discarded += decision.verdict.discards.size
  @marks_held += decision.verdict.held.size
}

pub fn reconcile(decisions: [Decision]) -> Reconciliation {
  var batches = Map<Text, Tally>(), total = Tally {}
  for decision in decisions {
    batches.get_or_insert(decision.ballot.batch, Tally {}).add(decision)
    total.add(decision)
  }

  Reconciliation { batches, total }
}
