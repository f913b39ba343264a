import ./choices { MaxChoices }
import ./changes { Change }
import ./grid { Mark }
import ./job { Job }
import ./reading { Rules }
import ./samples { ballot, sample_job }

// Few values are used, so that identifiers, batches and corrections often collide.
type Small = Int where 0 <= it <= 3
type Boxes = Int where 0 <= it < 512
type Correction = mark(Small, Small) | erase(Small, Small) | layout(Bool) | invalid | hold

data Entry {
  batch: Small,
  id: u8,
  boxes: Boxes,
  is_faint: Bool,
  first: Correction?,
  second: Correction?,
}

fn Correction.change(self) -> Change {
  match self {
    :mark(row, rank) => :mark(Mark { row: row + 1, rank: rank + 1 })
    :erase(row, rank) => :erase(Mark { row: row + 1, rank: rank + 1 })
    :layout(is_right) => :layout(if is_right { "web" } else { "A" })
    :invalid => :invalid
    :hold => :hold
  }
}

fn Entry.grid(self) -> Text {
  var text = ""
  for at in 0..9 {
    if at == 3 or at == 6 { text.add("/") }
    text.add(
      if ((@boxes >> at) & 1) == 0 { "." } else if @is_faint and at == 0 { "?" } else { "x" }
    )
  }

  text
}

test "ballots and marks add up under any rules and corrections" (
  rules: Rules,
  entries: List<Entry>,
) {
  received = entries.map(entry => ballot("{entry.id}", "web", entry.grid(), "{entry.batch}"))
  var job = sample_job()
  job.contest.rules = rules
  for entry in entries {
    for correction in [entry.first, entry.second] {
      given = correction else continue
      job.corrections.by_ballot.get_or_insert("{entry.id}", []).push(given.change())
    }
  }

  decisions = settling.settle_all(job, received)
  counts = reconcile(decisions)
  for batch, tally in counts.batches {
    own = received.filter(each => each.batch == batch)
    expect tally.exported + tally.blank + tally.invalid + tally.held == own.size
    expect tally.marks_entered == own.sum(each => each.grid.count("x") + each.grid.count("?"))
    expect tally.marks_entered + tally.marks_added
      == tally.marks_exported + tally.marks_discarded + tally.marks_held
  }

  expect Reason.all.sum(reason => effect_of(reason, decisions).marks_discarded)
    == counts.total.marks_discarded

  // A limit only moves the marks that it cuts off from exported to discarded.
  for count in 1..=3 {
    cut = settling.settle_all(Job { ..job, max_choices: MaxChoices { count } }, received)
    for at, whole in decisions {
      expect cut[at].verdict.outcome == whole.verdict.outcome
      expect cut[at].ranking == whole.ranking.first_items(count)
    }

    kept = cut.sum(each => each.ranking.size)
    lost = counts.total.marks_exported - kept
    total = reconcile(cut).total
    expect total.marks_exported == kept
    expect total.marks_discarded == counts.total.marks_discarded + lost
    expect effect_of(:max_choices, cut).marks_discarded == lost
  }

  // The order of the corrections makes no difference.
  for id in job.corrections.by_ballot.keys() { job.corrections.by_ballot[id].reverse() }
  again = settling.settle_all(job, received)
  expect reconcile(again) == counts
  expect again.map(each => each.ranking) == decisions.map(each => each.ranking)
}
