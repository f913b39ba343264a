// Decides what becomes of each ballot.
import ./ballots { Ballot }
import ./contest { Candidate, Contest }
import ./corrections { Correction, Corrections }
import ./grid { Grid }
import ./reading
import ./verdict { Reason, Verdict }

pub data Decision {
  ballot: Ballot,
  layout: Text,  // after corrections
  marks_entered: Int,
  marks_added: Int,  // by reviewers
  verdict: Verdict,
  ranking: List<Candidate>,  // empty unless the ballot is exported
}

fn judge(contest: Contest, layout_name: Str, grid: Grid) -> Verdict {
  marks = grid.marks()
  layout = contest.layouts.get(layout_name) else return verdict.hold(marks, :unknown_layout)
  if not grid.has_shape(layout.rows.size, layout.ranks) { return verdict.hold(marks, :wrong_shape) }
  if grid.rows.any(row => row.has(:unclear)) { return verdict.hold(marks, :unclear_mark) }

  reading.apply_rules(marks, contest.withdrawn_rows(layout), contest.rules)
}

fn hold_as_entered(ballot: Ballot, entered: Grid, reason: Reason) -> Decision {
  marks = entered.marks()
  Decision {
    ballot,
    layout: ballot.layout,
    marks_entered: marks.size,
    marks_added: 0,
    verdict: verdict.hold(marks, reason),
    ranking: [],
  }
}

fn settle(contest: Contest, ballot: Ballot, changes: [Correction], is_duplicate: Bool) -> Decision {
  entered = Grid.parse(ballot.grid)
  if is_duplicate { return hold_as_entered(ballot, entered, :duplicate_id) }
  if corrections.reason_to_hold(entered, changes) is some(reason) {
    return hold_as_entered(ballot, entered, reason)
  }

  grid = corrections.corrected_grid(entered, changes)
  layout = corrections.corrected_layout(ballot.layout, changes)
  var found = if changes.has(:invalid) {
    verdict.invalidate(grid.marks(), :reviewer_invalid)
  } else {
    judge(contest, layout, grid)
  }

  marks = entered.marks()
  erased = marks.filter(mark => changes.has(:erase(mark)))
  found.discards += verdict.discard_all(erased, :reviewer_erase)
  for change in changes { found.reasons.push_unique(change.reason()) }

  marks_added = grid.marks().count(mark => entered.cell(mark) == :empty)
  ranking = found.ranked.map(mark => contest.layouts[layout].candidate(mark.row))
  Decision { ballot, layout, marks_entered: marks.size, marks_added, verdict: found, ranking }
}

pub fn settle_all(contest: Contest, ballots: [Ballot], reviewed: Corrections) -> List<Decision> {
  var copies = Map<Text, Int>()
  for ballot in ballots { copies.increment(ballot.id) }

  ballots.map(ballot => settle(contest, ballot, reviewed.of(ballot.id), copies[ballot.id] > 1))
}
