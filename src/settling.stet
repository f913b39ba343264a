// Decides what becomes of each ballot.
import ./ballots { Ballot }
import ./contest { Candidate, Contest }
import ./grid { Grid }
import ./reading
import ./verdict { Verdict }

pub data Decision {
  ballot: Ballot,
  marks_entered: Int,
  verdict: Verdict,
  ranking: List<Candidate>,  // empty unless the ballot is exported
}

fn judge(contest: Contest, layout_name: Str, grid: Grid) -> Verdict {
  marks = grid.marks()
  layout = contest.layouts.get(layout_name) else return verdict.hold(marks, :unknown_layout)
  if not grid.has_shape(layout.rows.size, layout.ranks) { return verdict.hold(marks, :wrong_shape) }
  if grid.rows.any(row => row.has(:unclear)) { return verdict.hold(marks, :unclear_mark) }

  reading.apply_rules(marks, contest.withdrawn_rows(layout), contest.rules)
}

fn settle(contest: Contest, ballot: Ballot, is_duplicate: Bool) -> Decision {
  grid = Grid.parse(ballot.grid)
  entered = grid.marks()
  found = if is_duplicate {
    verdict.hold(entered, :duplicate_id)
  } else {
    judge(contest, ballot.layout, grid)
  }

  ranking = found.ranked.map(mark => contest.layouts[ballot.layout].candidate(mark.row))

  Decision { ballot, marks_entered: entered.size, verdict: found, ranking }
}

pub fn settle_all(contest: Contest, ballots: [Ballot]) -> List<Decision> {
  var copies = Map<Text, Int>()
  for ballot in ballots { copies.increment(ballot.id) }

  ballots.map(ballot => settle(contest, ballot, is_duplicate: copies[ballot.id] > 1))
}
