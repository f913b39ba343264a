// Decides what becomes of each ballot.
import ./ballots { Ballot }
import ./contest { Candidate, Contest }
import ./grid { Grid }
import ./reading
import ./verdict { Verdict }

pub data Decision {
  ballot: Ballot,
  verdict: Verdict,
  ranking: List<Candidate> = [],  // empty unless the ballot is exported
}

fn settle(contest: Contest, ballot: Ballot, is_duplicate: Bool) -> Decision {
  grid = Grid.parse(ballot.grid)
  marks = grid.marks()
  if is_duplicate {
    return Decision { ballot, verdict: verdict.hold(marks, :duplicate_id) }
  }

  layout = contest.layouts.get(ballot.layout)
    else return Decision { ballot, verdict: verdict.hold(marks, :unknown_layout) }
  found = if not grid.has_shape(layout.rows.size, layout.ranks) {
    verdict.hold(marks, :wrong_shape)
  } else if grid.rows.any(row => row.has(:unclear)) {
    verdict.hold(marks, :unclear_mark)
  } else {
    reading.apply_rules(marks, contest.withdrawn_rows(layout), contest.rules)
  }

  Decision { ballot, verdict: found, ranking: found.ranked.map(mark => layout.candidate(mark.row)) }
}

pub fn settle_all(contest: Contest, ballots: [Ballot]) -> List<Decision> {
  var copies = Map<Text, Int>()
  for ballot in ballots { copies.increment(ballot.id) }

  ballots.map(ballot => settle(contest, ballot, is_duplicate: copies[ballot.id] > 1))
}
