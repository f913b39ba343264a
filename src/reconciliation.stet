// Adds up what became of each batch's ballots and marks.
import ./input { bad_input }
import ./manifest { Manifest }
import ./settling { Decision }
import ./verdict { Outcome, Reason }

pub type Tally {
  pub readonly received: Int = 0,
  pub readonly exported: Int = 0,
  pub readonly blank: Int = 0,
  pub readonly invalid: Int = 0,
  pub readonly held: Int = 0,
  pub readonly missing: Int = 0,  // the held ballots that were received but never entered
  pub readonly marks_entered: Int = 0,
  pub readonly marks_added: Int = 0,
  pub readonly marks_exported: Int = 0,
  pub readonly marks_discarded: Int = 0,
  pub readonly marks_held: Int = 0,
}
  claim @received == @exported + @blank + @invalid + @held
  claim @exported >= 0 and @blank >= 0 and @invalid >= 0 and 0 <= @missing <= @held
  claim @marks_entered + @marks_added == @marks_exported + @marks_discarded + @marks_held

pub type Reconciliation { pub readonly batches: Map<Text, Tally>, pub readonly total: Tally }
  claim every column: Column {
    @total.figure(column) == @batches.values().sum(tally => tally.figure(column))
  }

type Column =
  | received
  | ended(Outcome)
  | missing
  | marks_entered
  | marks_added
  | marks_exported
  | marks_discarded
  | marks_held

spec fn Tally.count(self, outcome: Outcome) -> Int {
  match outcome {
    :exported => @exported
    :blank => @blank
    :invalid => @invalid
    :held => @held
  }
}

spec fn Tally.figure(self, column: Column) -> Int {
  match column {
    :received => @received
    :ended(outcome) => @count(outcome)
    :missing => @missing
    :marks_entered => @marks_entered
    :marks_added => @marks_added
    :marks_exported => @marks_exported
    :marks_discarded => @marks_discarded
    :marks_held => @marks_held
  }
}

// What one ballot adds to a column.
spec fn share(decision: Decision, column: Column) -> Int {
  match column {
    :received => 1
    :ended(outcome) => Int(decision.verdict.outcome == outcome)
    :missing => 0
    :marks_entered => decision.marks_entered
    :marks_added => decision.marks_added
    :marks_exported => decision.verdict.ranked.size
    :marks_discarded => decision.verdict.discards.size
    :marks_held => decision.verdict.held.size
  }
}

spec fn batch_figure(decisions: [Decision], batch: Str, column: Column) -> Int {
  decisions.sum(each => if each.ballot.batch == batch { share(each, column) } else { 0 })
}

fn Tally.add(edit self, decision: Decision) {
  claim every column: Column {
    @figure(column) == (old self).figure(column) + share(decision, column)
  }

  @received += 1
  match decision.verdict.outcome {
    :exported => @exported += 1
    :blank => @blank += 1
    :invalid => @invalid += 1
    :held => @held += 1
  }

  @marks_entered += decision.marks_entered
  @marks_added += decision.marks_added
  @marks_exported += decision.verdict.ranked.size
  @marks_discarded += decision.verdict.discards.size
  @marks_held += decision.verdict.held.size
}

pub fn reconcile(decisions: [Decision]) -> Reconciliation {
  claim result.total.received == decisions.size
  claim every outcome: Outcome {
    result.total.count(outcome) == decisions.count(each => each.verdict.outcome == outcome)
  }

  claim every decision in decisions { result.batches.has(decision.ballot.batch) }
  claim every batch, tally in result.batches {
    tally.received == decisions.count(each => each.ballot.batch == batch)
  }

  // Each of a batch's figures comes from that batch's own ballots.
  claim every batch, tally in result.batches {
    every column: Column {
      tally.figure(column) == batch_figure(decisions, batch, column)
    }
  }

  var batches = Map<Text, Tally>(), total = Tally {}
  for at, decision in decisions {
    invariant every done in decisions[..at] { batches.has(done.ballot.batch) }
    invariant every batch, tally in batches {
      every column: Column {
        tally.figure(column) == batch_figure(decisions[..at], batch, column)
      }
    }

    invariant every batch, tally in batches {
      tally.received == decisions[..at].count(each => each.ballot.batch == batch)
    }

    invariant every column: Column {
      total.figure(column) == batches.values().sum(tally => tally.figure(column))
    }

    batches.get_or_insert(decision.ballot.batch, Tally {}).add(decision)
    total.add(decision)
  }

  Reconciliation { batches, total }
}

// What some missing ballots add to a column.
spec fn missing_share(count: Int, column: Column) -> Int {
  if column is :received | :ended(:held) | :missing { count } else { 0 }
}

fn Tally.hold_missing(edit self, count: Size) {
  claim every column: Column {
    @figure(column) == (old self).figure(column) + missing_share(count, column)
  }

  @received += count
  @held += count
  @missing += count
}

// A ballot that arrived but was never entered is held. One that was entered but never arrived stops
// the run, since nothing says which of the batch's ballots it is.
pub fn with_manifest(entered: Reconciliation, manifest: Manifest) -> Reconciliation {
  claim if succeeds {
    every batch, received in manifest.received { result.batches.get(batch)?.received == received }
  }

  claim if succeeds { result.total.exported == entered.total.exported }
  claim succeeds == every batch, tally in entered.batches {
    manifest.received.get(batch) is some(received) and tally.received <= received
  }

  // Each batch keeps its figures, apart from the missing ballots, and no batch is made up.
  claim if succeeds {
    every batch, tally in result.batches {
      had = entered.batches.get(batch) else Tally {}
      manifest.received.has(batch) and every column: Column {
        tally.figure(column)
          == had.figure(column) + missing_share(tally.received - had.received, column)
      }
    }
  }

  for batch, _ in entered.batches {
    if not manifest.received.has(batch) { fail bad_input("batch \"{batch}\" isn't listed") }
  }

  var batches = Map<Text, Tally>(), total = entered.total
  for batch, received in manifest.received {
    invariant every name: Text {
      batches.has(name) == (manifest.received.has(name) and not _rest.has(name))
    }

    invariant every column: Column {
      total.figure(column)
        == batches.values().sum(each => each.figure(column))
          + entered.batches.entry_list()
            .sum(entry => if batches.has(entry.key) { 0 } else { entry.value.figure(column) })
    }

    var tally = entered.batches.get(batch) else Tally {}
    missing = Size.of(received - tally.received) else fail bad_input(
      "batch \"{batch}\" has {tally.received} entered, but only {received} received"
    )
    tally.hold_missing(missing)
    total.hold_missing(missing)
    batches[batch] = tally
  }

  Reconciliation { batches, total }
}

// The ballots that one reason affected, and the marks that were discarded for it.
pub data Effect { ballots: Tally, marks_discarded: Int }

pub fn effect_of(reason: Reason, decisions: [Decision]) -> Effect {
  claim every column: Column {
    result.ballots.figure(column) == decisions.sum(each => if each.verdict.reasons.has(reason) {
      share(each, column)
    } else {
      0
    })
  }

  claim result.marks_discarded
    == decisions.sum(each => each.verdict.discards.count(discard => discard.reason == reason))

  var ballots = Tally {}, marks_discarded = 0
  for decision in decisions {
    if decision.verdict.reasons.has(reason) { ballots.add(decision) }
    marks_discarded += decision.verdict.discards.count(discard => discard.reason == reason)
  }

  Effect { ballots, marks_discarded }
}
