import ./grid { Grid }
import ./verdict { Outcome }

// Describes the verdict on a grid whose fourth candidate has withdrawn.
fn judge(grid: Str, rules: Rules) -> Text {
  found = apply_rules(Grid.parse(grid).marks(), [4], rules)
  var words: List<Text> = [found.outcome.name]
  for mark in found.ranked { words.push("{mark.row}") }
  for reason in found.reasons {
    words.push("{reason.name}={found.discards.count(discard => discard.reason == reason)}")
  }

  words.join(" ")
}

test "a clean or blank ballot needs no rules" {
  expect judge(".x./..x/x..", Rules {}) == "exported 3 1 2"
  expect judge(".../x../...", Rules {}) == "exported 2"
  expect judge(".../.../...", Rules {}) == "blank"
}

test "each action for a tie" {
  tied = "x../.x./.xx"
  expect judge(tied, Rules { tie: :skip }) == "exported 1 3 tie=2"
  expect judge(tied, Rules { tie: :stop }) == "exported 1 tie=3"
  expect judge(tied, Rules { tie: :invalid }) == "invalid tie=4"
  expect judge(tied, Rules { tie: :hold }) == "held tie=0"
  expect judge(tied, Rules {}) == "held tie=0"
}

test "a skipped rank, including the first" {
  expect judge("x../..x", Rules { skipped_rank: :skip }) == "exported 1 2 skipped_rank=0"
  expect judge("x../..x", Rules { skipped_rank: :stop }) == "exported 1 skipped_rank=1"
  expect judge(".x./..x", Rules {}) == "held skipped_rank=0"
}

test "two skipped ranks in a row can have their own rule" {
  rules = Rules { skipped_rank: :skip, two_skipped_ranks: :stop }
  expect judge("x..../...x.", rules) == "exported 1 two_skipped_ranks=1"
  expect judge("x..../..x../....x", rules) == "exported 1 2 3 skipped_rank=0"
  expect judge("x..../...x.", Rules { skipped_rank: :skip }) == "exported 1 2 skipped_rank=0"
}

test "a repeated name keeps its highest rank, and leaves no gap" {
  expect judge("xx./..x", Rules { repeated_name: :skip }) == "exported 1 2 repeated_name=1"
  expect judge("xx./..x", Rules { repeated_name: :stop }) == "exported 1 repeated_name=2"
  expect judge("xx./..x", Rules {}) == "held repeated_name=0"
}

test "a withdrawn candidate leaves no gap" {
  expect judge(".x/../../x.", Rules { withdrawal: :skip }) == "exported 1 withdrawal=1"
  expect judge(".x/../../x.", Rules {}) == "held withdrawal=0"
}

test "a marked ballot with nothing left is invalid" {
  expect judge("./././x", Rules { withdrawal: :skip })
    == "invalid withdrawal=1 no_preference_left=0"
  expect judge("x./x./.x", Rules { tie: :stop }) == "invalid tie=3 no_preference_left=0"
}

test "nothing below a stop is read" {
  expect judge("x.x/.x./.x.", Rules { tie: :stop, repeated_name: :invalid }) == "exported 1 tie=3"
}

test "a tie with a withdrawn candidate is held if the order of the rules matters" {
  tied = "x./.x/../.x"
  rules = Rules { tie: :stop, withdrawal: :skip }
  expect judge(tied, rules) == "held order_of_rules=0"
  expect judge(tied, Rules { ..rules, order: [:withdrawal, :repeated_name, :tie] })
    == "exported 1 2 withdrawal=1"
  expect judge(tied, Rules { ..rules, order: [:tie, :withdrawal, :repeated_name] })
    == "exported 1 tie=2"
  expect judge("x./.x/.x/.x", rules) == "exported 1 withdrawal=1 tie=2"
}

test "orders that reach one ranking by different marks agree" {
  expect judge(".xx/xx.", Rules { tie: :skip, repeated_name: :skip })
    == "exported 2 1 repeated_name=2"
}

// A plain model, which walks the columns. Each column lists the rows that are marked in it, and
// row 3 has withdrawn.
fn model(columns: [List<Int>], rules: Rules, order: [Fault]) -> (Outcome, List<Int>) {
  if columns.all(column => column.is_empty()) { return (:blank, []) }

  var ranking = List<Int>(), gap = 0
  for column in columns {
    if column.is_empty() {
      gap += 1
      continue
    }

    var actions = List<Action?>(), rows = copy column
    if gap == 1 { actions.push(rules.skipped_rank) }
    if gap > 1 {
      actions.push(rules.two_skipped_ranks else rules.skipped_rank)
    }

    gap = 0
    for fault in order {
      if fault == :tie and rows.size > 1 {
        actions.push(rules.tie)
        rows.clear()
      } else if fault == :withdrawal and rows.has(3) {
        actions.push(rules.withdrawal)
        rows.retain(row => row != 3)
      } else if fault == :repeated_name and rows.any(row => ranking.has(row)) {
        actions.push(rules.repeated_name)
        rows.retain(row => not ranking.has(row))
      }
    }

    if actions.find_where(action => action != :skip) is some(at) {
      if actions[at] == :stop { break }
      return (if actions[at] == :invalid { :invalid } else { :held }, [])
    }

    ranking += rows
  }

  (if ranking.is_empty() { :invalid } else { :exported }, ranking)
}

fn model_in_any_order(columns: [List<Int>], rules: Rules) -> (Outcome, List<Int>) {
  faults: List<Fault> = [:tie, :repeated_name, :withdrawal]
  var answers = List<(Outcome, List<Int>)>()
  for code in 0..27 {
    order: List<Fault> = [faults[code / 9], faults[code / 3 % 3], faults[code % 3]]
    if faults.all(fault => order.has(fault)) and (rules.order is none or rules.order == order) {
      answers.push_unique(model(columns, rules, order))
    }
  }

  if answers.size == 1 { answers[0] } else { (:held, []) }
}

// Tries every grid of three rows and four ranks.
fn compare_with_model(rules: Rules) {
  for bits in 0..4096 {
    var marks = List<Mark>(), columns = List.filled(4, List<Int>())
    for bit in 0..12 {
      if ((bits >> bit) & 1) == 0 { continue }
      marks.push(Mark { row: bit / 4 + 1, rank: bit % 4 + 1 })
      columns[bit % 4].push(bit / 4 + 1)
    }

    found = apply_rules(marks, [3], rules)
    expect (found.outcome, found.ranked.map(mark => mark.row)) == model_in_any_order(columns, rules)

    accounted = found.ranked + found.discards.map(discard => discard.mark) + found.held
    expect accounted.sorted_by(mark => (mark.row, mark.rank)) == marks
    expect found.discards.all(discard => found.reasons.has(discard.reason))
  }
}

test "generated rules match the model" (rules: Rules) { compare_with_model(rules) }

// Most generated rules end a ballot at its first fault, so these are the ones that read on.
test "lenient rules match the model" {
  compare_with_model(Rules {
    tie: each(Action.skip, Action.stop),
    skipped_rank: each(Action.skip, Action.stop),
    repeated_name: each(Action.skip, Action.stop),
    withdrawal: each(Action.skip, Action.stop),
  })
}

test "lenient rules match the model in each supplied order" {
  compare_with_model(Rules {
    tie: each(Action.skip, Action.stop),
    skipped_rank: :skip,
    two_skipped_ranks: :stop,
    repeated_name: :skip,
    withdrawal: :skip,
    order: each(every_order),
  })
}
