import ./grid { Grid }

// Describes the verdict on a grid whose fourth candidate has withdrawn.
fn judge(grid: Str, rules: Rules) -> Text {
  found = read_in_order(Grid.parse(grid).marks(), [4], rules, [:withdrawal, :repeated_name, :tie])
  var words: List<Text> = [found.outcome.name]
  for mark in found.ranked { words.push("{mark.row}") }
  for reason in found.reasons {
    words.push("{reason.name}={found.discards.count(discard => discard.reason == reason)}")
  }

  words.join(" ")
}

test "a clean or blank ballot needs no rules" {
  expect judge(".x./..x/x..", Rules {}) == "exported 3 1 2"
  expect judge(".../x../...", Rules {}) == "exported 2"
  expect judge(".../.../...", Rules {}) == "blank"
}

test "each action for a tie" {
  tied = "x../.x./.xx"
  expect judge(tied, Rules { tie: :skip }) == "exported 1 3 tie=2"
  expect judge(tied, Rules { tie: :stop }) == "exported 1 tie=3"
  expect judge(tied, Rules { tie: :invalid }) == "invalid tie=4"
  expect judge(tied, Rules { tie: :hold }) == "held tie=0"
  expect judge(tied, Rules {}) == "held tie=0"
}

test "a skipped rank, including the first" {
  expect judge("x../..x", Rules { skipped_rank: :skip }) == "exported 1 2 skipped_rank=0"
  expect judge("x../..x", Rules { skipped_rank: :stop }) == "exported 1 skipped_rank=1"
  expect judge(".x./..x", Rules {}) == "held skipped_rank=0"
}

test "two skipped ranks in a row can have their own rule" {
  rules = Rules { skipped_rank: :skip, two_skipped_ranks: :stop }
  expect judge("x..../...x.", rules) == "exported 1 two_skipped_ranks=1"
  expect judge("x..../..x../....x", rules) == "exported 1 2 3 skipped_rank=0"
  expect judge("x..../...x.", Rules { skipped_rank: :skip }) == "exported 1 2 skipped_rank=0"
}

test "a repeated name keeps its highest rank, and leaves no gap" {
  expect judge("xx./..x", Rules { repeated_name: :skip }) == "exported 1 2 repeated_name=1"
  expect judge("xx./..x", Rules { repeated_name: :stop }) == "exported 1 repeated_name=2"
  expect judge("xx./..x", Rules {}) == "held repeated_name=0"
}

test "a withdrawn candidate leaves no gap" {
  expect judge(".x/../../x.", Rules { withdrawal: :skip }) == "exported 1 withdrawal=1"
  expect judge(".x/../../x.", Rules {}) == "held withdrawal=0"
}

test "a marked ballot with nothing left is invalid" {
  expect judge("./././x", Rules { withdrawal: :skip })
    == "invalid withdrawal=1 no_preference_left=0"
  expect judge("x./x./.x", Rules { tie: :stop }) == "invalid tie=3 no_preference_left=0"
}

test "nothing below a stop is read" {
  expect judge("x.x/.x./.x.", Rules { tie: :stop, repeated_name: :invalid }) == "exported 1 tie=3"
}
