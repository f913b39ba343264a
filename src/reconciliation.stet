// Adds up what became of each batch's ballots and marks.
import ./input { bad_input }
import ./manifest { Manifest }
import ./settling { Decision }
import ./verdict { Outcome, Reason }

pub type Tally {
  pub readonly received: Int = 0,
  pub readonly exported: Int = 0,
  pub readonly blank: Int = 0,
  pub readonly invalid: Int = 0,
  pub readonly held: Int = 0,
  pub readonly missing: Int = 0,  // the held ballots that were received but never entered
  pub readonly marks_entered: Int = 0,
  pub readonly marks_added: Int = 0,
  pub readonly marks_exported: Int = 0,
  pub readonly marks_discarded: Int = 0,
  pub readonly marks_held: Int = 0,
}
  claim @received == @exported + @blank + @invalid + @held
  claim @marks_entered + @marks_added == @marks_exported + @marks_discarded + @marks_held

pub data Reconciliation { batches: Map<Text, Tally>, total: Tally }

spec fn Tally.count(self, outcome: Outcome) -> Int {
  match outcome {
    :exported => @exported
    :blank => @blank
    :invalid => @invalid
    :held => @held
  }
}

fn Tally.add(edit self, decision: Decision) {
  @received += 1
  match decision.verdict.outcome {
    :exported => @exported += 1
    :blank => @blank += 1
    :invalid => @invalid += 1
    :held => @held += 1
  }

  @marks_entered += decision.marks_entered
  @marks_added += decision.marks_added
  @marks_exported += decision.verdict.ranked.size
  @marks_discarded += decision.verdict.discards.size
  @marks_held += decision.verdict.held.size
}

pub fn reconcile(decisions: [Decision]) -> Reconciliation {
  claim result.total.received == decisions.size
  claim every outcome: Outcome {
    result.total.count(outcome) == decisions.count(each => each.verdict.outcome == outcome)
  }

  claim every decision in decisions { result.batches.has(decision.ballot.batch) }
  claim every batch, tally in result.batches {
    tally.received == decisions.count(each => each.ballot.batch == batch)
  }

  var batches = Map<Text, Tally>(), total = Tally {}
  for decision in decisions {
    batches.get_or_insert(decision.ballot.batch, Tally {}).add(decision)
    total.add(decision)
  }

  Reconciliation { batches, total }
}

fn Tally.hold_missing(edit self, count: Size) {
  @received += count
  @held += count
  @missing += count
}

// A ballot that arrived but was never entered is held. One that was entered but never arrived stops
// the run, since nothing says which of the batch's ballots it is.
pub fn with_manifest(entered: Reconciliation, manifest: Manifest) -> Reconciliation {
  claim if succeeds {
    every batch, received in manifest.received { result.batches.get(batch)?.received == received }
  }

  claim if succeeds { result.total.exported == entered.total.exported }

  for batch, _ in entered.batches {
    if not manifest.received.has(batch) { fail bad_input("batch \"{batch}\" isn't listed") }
  }

  var batches = Map<Text, Tally>(), total = entered.total
  for batch, received in manifest.received {
    var tally = entered.batches.get(batch) else Tally {}
    missing = Size.of(received - tally.received) else fail bad_input(
      "batch \"{batch}\" has {tally.received} entered, but only {received} received"
    )
    tally.hold_missing(missing)
    total.hold_missing(missing)
    batches[batch] = tally
  }

  Reconciliation { batches, total }
}

// The ballots that one reason affected, and the marks that were discarded for it.
pub data Effect { ballots: Tally, marks_discarded: Int }

pub fn effect_of(reason: Reason, decisions: [Decision]) -> Effect {
  var ballots = Tally {}, marks_discarded = 0
  for decision in decisions {
    if decision.verdict.reasons.has(reason) { ballots.add(decision) }
    marks_discarded += decision.verdict.discards.count(discard => discard.reason == reason)
  }

  Effect { ballots, marks_discarded }
}
