import ./samples { ballot, sample_contest }

// Describes each decision by its outcome, its candidates' initials and its reasons.
fn decide(received: [Ballot]) -> List<Text> {
  sample = sample_contest()
  settle_all(sample, received).map(decision => {
    var words: List<Text> = [decision.verdict.outcome.name]
    for candidate in decision.ranking { words.push(sample.name(candidate).first_bytes(1)) }
    for reason in decision.verdict.reasons { words.push(reason.name) }
    words.join(" ")
  })
}

test "the same grid means different things on different layouts" {
  grid = "x.../.x../..x./...."
  expect decide([ballot("1", "A", grid), ballot("2", "B", grid)])
    == ["exported A B C", "exported C B withdrawal"]
}

test "a ballot that can't be read is held" {
  expect decide([ballot("1", "Z", "x../.../...")]) == ["held unknown_layout"]
  expect decide([ballot("1", "A", each("x../.../...", ""))]) == ["held wrong_shape"]
  expect decide([ballot("1", "web", "x../.../..?")]) == ["held unclear_mark"]
}

test "every copy of an identifier is held, even in another batch" {
  grid = "x../.../..."
  expect decide([
    ballot("1", "web", grid),
    ballot("2", "web", grid),
    ballot("1", "web", grid, "south"),
  ]) == ["held duplicate_id", "exported B", "held duplicate_id"]
}
