// Decides what becomes of each ballot.
import ./ballots { Ballot }
import ./contest { Candidate, Contest }
import ./corrections { Correction, Corrections }
import ./grid { Grid, Mark }
import ./reading
import ./verdict { Reason, Verdict }

pub type Decision {
  pub readonly ballot: Ballot,
  pub readonly layout: Text,  // after corrections
  pub readonly marks_entered: Int,
  pub readonly marks_added: Int,  // by reviewers
  pub readonly verdict: Verdict,
  pub readonly ranking: List<Candidate>,  // empty unless the ballot is exported
}
  claim @marks_entered + @marks_added
    == @verdict.ranked.size + @verdict.discards.size + @verdict.held.size

spec fn printed_at(contest: Contest, layout_name: Str, row: Int) -> Candidate? {
  layout = try contest.layouts.get(layout_name)
  if 1 <= row <= layout.rows.size { layout.rows[row - 1] } else { none }
}

fn judge(contest: Contest, layout_name: Str, grid: Grid) -> Verdict {
  claim reading.is_strict(result.ranked)
  claim (result.outcome is :exported) == (result.ranked.size > 0)
  claim every mark in result.ranked {
    grid.cell(mark) == :marked
      and printed_at(contest, layout_name, mark.row) is some(candidate)
      and not contest.withdrawn.has(candidate)
  }

  claim every mark: Mark { result.times_listed(mark) == Int(grid.has_mark(mark)) }

  marks = grid.marks()
  layout = contest.layouts.get(layout_name) else return verdict.hold(marks, :unknown_layout)
  if not grid.has_shape(layout.rows.size, layout.ranks) { return verdict.hold(marks, :wrong_shape) }
  if grid.rows.any(row => row.has(:unclear)) { return verdict.hold(marks, :unclear_mark) }

  reading.apply_rules(marks, contest.withdrawn_rows(layout), contest.rules)
}

fn hold_as_entered(ballot: Ballot, entered: Grid, reason: Reason) -> Decision {
  marks = entered.marks()
  Decision {
    ballot,
    layout: ballot.layout,
    marks_entered: marks.size,
    marks_added: 0,
    verdict: verdict.hold(marks, reason),
    ranking: [],
  }
}

fn settle(contest: Contest, ballot: Ballot, changes: [Correction], is_duplicate: Bool) -> Decision {
  claim result.ballot == ballot
  claim (result.verdict.outcome is :exported) == (result.ranking.size > 0)

  // No candidate is ranked twice, or after withdrawing.
  claim every i, candidate in result.ranking {
    not contest.withdrawn.has(candidate) and every j in 0..i { result.ranking[j] != candidate }
  }

  // Each preference has a clear mark beside that candidate's name, and they keep the voter's order.
  claim reading.is_strict(result.verdict.ranked)
  claim result.ranking.size == result.verdict.ranked.size
  claim result.layout == ballot.layout or changes.has(:layout(result.layout))
  claim every i, mark in result.verdict.ranked {
    printed_at(contest, result.layout, mark.row) == result.ranking[i]
      and (Grid.parse(ballot.grid).cell(mark) == :marked or changes.has(:mark(mark)))
      and not changes.has(:erase(mark))
  }

  // Each mark that was entered is exported, discarded or held, exactly once.
  claim result.marks_entered == Grid.parse(ballot.grid).marks().size
  claim every mark: Mark {
    if Grid.parse(ballot.grid).has_mark(mark) { result.verdict.times_listed(mark) == 1 }
  }

  // A duplicate is held, and so is a ballot whose corrections can't be applied.
  spec is_corrected = not is_duplicate and corrections.can_apply(Grid.parse(ballot.grid), changes)
  claim is_corrected or result.verdict.outcome is :held

  // The only other marks are those that reviewers added, and each of them is listed once too.
  claim every mark: Mark {
    if not Grid.parse(ballot.grid).has_mark(mark) {
      result.verdict.times_listed(mark) == Int(is_corrected and changes.has(:mark(mark)))
    }
  }

  entered = Grid.parse(ballot.grid)
  if is_duplicate { return hold_as_entered(ballot, entered, :duplicate_id) }
  if corrections.reason_to_hold(entered, changes) is some(reason) {
    return hold_as_entered(ballot, entered, reason)
  }

  grid = corrections.corrected_grid(entered, changes)
  layout = corrections.corrected_layout(ballot.layout, changes)
  var found = if changes.has(:invalid) {
    verdict.invalidate(grid.marks(), :reviewer_invalid)
  } else {
    judge(contest, layout, grid)
  }

  marks = entered.marks()
  erased = marks.filter(mark => changes.has(:erase(mark)))
  found.discards += verdict.discard_all(erased, :reviewer_erase)
  for change in changes { found.reasons.push_unique(change.reason()) }

  marks_added = grid.marks().count(mark => entered.cell(mark) == :empty)
  proof found.sizes_add_up(marks + grid.marks().filter(mark => entered.cell(mark) == :empty))
  ranking = found.ranked.map(mark => contest.layouts[layout].candidate(mark.row))
  Decision { ballot, layout, marks_entered: marks.size, marks_added, verdict: found, ranking }
}

fn count_ids(ballots: [Ballot]) -> Map<Text, Int> {
  claim every ballot in ballots {
    result.get(ballot.id) == ballots.count(other => other.id == ballot.id)
  }

  var copies = Map<Text, Int>()
  for at, ballot in ballots {
    invariant every id: Text {
      (copies.get(id) else 0) == ballots[..at].count(other => other.id == id)
    }

    copies.increment(ballot.id)
  }

  copies
}

pub fn settle_all(contest: Contest, ballots: [Ballot], reviewed: Corrections) -> List<Decision> {
  claim result.size == ballots.size
  claim every i, ballot in ballots {
    is_duplicate = ballots.count(other => other.id == ballot.id) > 1
    result[i] == settle(contest, ballot, reviewed.of(ballot.id), is_duplicate)
  }

  copies = count_ids(ballots)
  ballots.map(ballot => settle(contest, ballot, reviewed.of(ballot.id), copies[ballot.id] > 1))
}
