// Which of the ballots that share an identifier stands.
import ./ballots { Ballot }
import ./rulings { Rulings }

pub type Standing =
  | sole  // no other ballot has its identifier
  | stands
  | superseded  // another copy stands
  | undecided   // no copy stands

spec fn is_counted(ballot: Ballot, all_rulings: Rulings) -> Bool {
  all_rulings.of(ballot).has(:count)
}

spec fn beats(
  ballots: [Ballot],
  one: Int,
  other: Int,
  all_rulings: Rulings,
  preferred: [Text],
) -> Bool {
  if not (0 <= one < ballots.size and 0 <= other < ballots.size) { return false }
  if is_counted(ballots[other], all_rulings) {
    return ballots[one] == ballots[other] and one < other
  }

  is_counted(ballots[one], all_rulings)
    or (preferred.find(ballots[one].batch) is some(own)
      and own < (preferred.find(ballots[other].batch) else preferred.size))
}

// A copy stands just if it beats each of the others.
spec fn wins(ballots: [Ballot], one: Int, all_rulings: Rulings, preferred: [Text]) -> Bool {
  0 <= one < ballots.size and every other in 0..ballots.size {
    if other != one and ballots[other].id == ballots[one].id {
      beats(ballots, one, other, all_rulings, preferred)
    }
  }
}

spec fn is_choice(
  choice: Int?,
  id: Str,
  ballots: [Ballot],
  all_rulings: Rulings,
  preferred: [Text],
) -> Bool {
  (if choice is some(at) { 0 <= at < ballots.size and ballots[at].id == id })
    and every at, ballot in ballots {
      if ballot.id == id { (choice == at) == wins(ballots, at, all_rulings, preferred) }
    }
}

fn count_ids(ballots: [Ballot]) -> Map<Text, Int> {
  claim every ballot in ballots {
    result.get(ballot.id) == ballots.count(other => other.id == ballot.id)
  }

  var copies = Map<Text, Int>()
  for at, ballot in ballots {
    invariant every id: Text {
      (copies.get(id) else 0) == ballots[..at].count(other => other.id == id)
    }

    copies.increment(ballot.id)
  }

  copies
}

// The copies of one identifier, and the result, are positions in `ballots`.
fn standing_copy(
  ballots: [Ballot],
  copies: [Int],
  all_rulings: Rulings,
  preferred: [Text],
) -> Int? {
  proved require every at in copies { 0 <= at < ballots.size and copies.count_of(at) == 1 }
  claim if result is some(at) { copies.has(at) }
  claim every one in copies {
    copies.size == 1
      or (result == one) == every other in copies {
        other == one or beats(ballots, one, other, all_rulings, preferred)
      }
  }

  counted = copies.filter(at => all_rulings.of(ballots[at]).has(:count))
  if counted.min() is some(first) {
    return if counted.all(at => ballots[at] == ballots[first]) { first } else { none }
  }

  batch = try preferred.first_where(listed => copies.any(at => ballots[at].batch == listed))
  in_batch = copies.filter(at => ballots[at].batch == batch)
  if in_batch.size == 1 { return in_batch[0] }

  // Two of them tie, and no other copy beats those.
  prove in_batch.size > 1
  prove in_batch.count_of(in_batch[0]) <= copies.count_of(in_batch[0])
  prove in_batch.count_of(in_batch[0]) == 1
  prove in_batch[0] != in_batch[1]
  prove every one in copies {
    not beats(ballots, one, in_batch[0], all_rulings, preferred)
      and not beats(ballots, one, in_batch[1], all_rulings, preferred)
  }

  none
}

// Lists the positions of the copies of each identifier that has several.
fn shared_ids(ballots: [Ballot]) -> Map<Text, List<Int>> {
  claim every id: Text {
    result.has(id) == (ballots.count(other => other.id == id) > 1)
  }

  claim every id, copies in result {
    copies.size == ballots.count(other => other.id == id) and every at: Int {
      copies.count_of(at) == Int(0 <= at < ballots.size and ballots[at].id == id)
    }
  }

  counts = count_ids(ballots)
  var shared = Map<Text, List<Int>>()
  for at, ballot in ballots {
    invariant every id: Text {
      shared.has(id)
        == (ballots.count(other => other.id == id) > 1
          and ballots[..at].count(other => other.id == id) > 0)
    }

    invariant every id, copies in shared {
      copies.size == ballots[..at].count(other => other.id == id) and every done: Int {
        copies.count_of(done) == Int(0 <= done < at and ballots[done].id == id)
      }
    }

    if counts[ballot.id] > 1 { shared.get_or_insert(ballot.id, []).push(at) }
  }

  shared
}

pub fn standings(ballots: [Ballot], all_rulings: Rulings, preferred: [Text]) -> List<Standing> {
  claim result.size == ballots.size
  claim every at, ballot in ballots {
    (result[at] is :sole) == (ballots.count(other => other.id == ballot.id) == 1)
  }

  claim every at in 0..ballots.size {
    result[at] is :sole or (result[at] is :stands) == wins(ballots, at, all_rulings, preferred)
  }

  claim every at, ballot in ballots {
    (result[at] is :superseded) == any other in 0..ballots.size {
      other != at and ballots[other].id == ballot.id and result[other] is :stands
    }
  }

  shared = shared_ids(ballots)
  var chosen = Map<Text, Int?>()
  for id, copies in shared {
    invariant every key: Text { chosen.has(key) == (shared.has(key) and not _rest.has(key)) }
    invariant every key, made in chosen { is_choice(made, key, ballots, all_rulings, preferred) }

    choice = standing_copy(ballots, copies, all_rulings, preferred)
    prove every at: Int {
      copies.has(at) == (0 <= at < ballots.size and ballots[at].id == id)
    }

    chosen[id] = choice
  }

  List.filled_by(ballots.size, at => match chosen.get(ballots[at].id) {
    none => Standing.sole
    some(none) => :undecided
    some(some(one)) => if one == at { :stands } else { :superseded }
  })
}

pub proof fn only_own_rulings_matter(
  ballots: [Ballot],
  all_rulings: Rulings,
  revised: Rulings,
  preferred: [Text],
  at: Size,
) {
  require at < ballots.size
  require every ballot in ballots {
    ballot.id != ballots[at].id or all_rulings.of(ballot) == revised.of(ballot)
  }

  claim standings(ballots, all_rulings, preferred)[at] == standings(ballots, revised, preferred)[at]

  prove every one, ballot in ballots {
    if ballot.id == ballots[at].id {
      wins(ballots, one, all_rulings, preferred) == wins(ballots, one, revised, preferred)
    }
  }
}
