// Which of the ballots that share an identifier stands.
import ./ballots { Ballot }
import ./rulings { Rulings }

pub type Standing =
  | sole  // no other ballot has its identifier
  | stands
  | superseded  // another copy stands
  | undecided   // no copy stands

fn count_ids(ballots: [Ballot]) -> Map<Text, Int> {
  claim every ballot in ballots {
    result.get(ballot.id) == ballots.count(other => other.id == ballot.id)
  }

  var copies = Map<Text, Int>()
  for at, ballot in ballots {
    invariant every id: Text {
      (copies.get(id) else 0) == ballots[..at].count(other => other.id == id)
    }

    copies.increment(ballot.id)
  }

  copies
}

// The copies of one identifier, and the result, are positions in `ballots`.
fn standing_copy(ballots: [Ballot], copies: [Int], ruled: Rulings, preferred: [Text]) -> Int? {
  counted = copies.filter(at => ruled.of(ballots[at]).has(:count))
  if counted.min() is some(first) {
    return if counted.all(at => ballots[at] == ballots[first]) { first } else { none }
  }

  batch = try preferred.first_where(listed => copies.any(at => ballots[at].batch == listed))
  [only] = copies.filter(at => ballots[at].batch == batch) else return none
  only
}

pub fn standings(ballots: [Ballot], ruled: Rulings, preferred: [Text]) -> List<Standing> {
  counts = count_ids(ballots)
  var shared = Map<Text, List<Int>>()
  for at, ballot in ballots {
    if counts[ballot.id] > 1 { shared.get_or_insert(ballot.id, []).push(at) }
  }

  var chosen = Map<Text, Int>()
  for id, copies in shared {
    if standing_copy(ballots, copies, ruled, preferred) is some(at) { chosen[id] = at }
  }

  List.filled_by(ballots.size, at => match chosen.get(ballots[at].id) {
    some(one) => if one == at { Standing.stands } else { :superseded }
    none => if shared.has(ballots[at].id) { :undecided } else { :sole }
  })
}
