// Applies the contest's rules to one ballot's marks, from the first rank down.
part proofs/fairness, proofs/orders, proofs/reading

import ./grid { Mark }
import ./promises { Paper }
import ./rulebook { Case, Turn }
import ./verdict { Discard, Reason, Verdict }

pub table Fault     | reason: Reason {
  tie               | :tie
  skipped_rank      | :skipped_rank
  two_skipped_ranks | :two_skipped_ranks
  repeated_name     | :repeated_name
  withdrawal        | :withdrawal
}

pub type Action =
  | skip     // discard the marks at fault, and read on
  | stop     // keep the preferences so far, and discard the rest
  | invalid  // discard the whole ballot
  | hold     // leave the ballot to the reviewers

// Which rule goes first when several apply at one rank.
pub type Order = List<Fault>
  where it.size == 3 and it.has(:tie) and it.has(:repeated_name) and it.has(:withdrawal),
    "must list tie, repeated_name and withdrawal, once each"

pub data Rules {
  tie: Action? = none,
  skipped_rank: Action? = none,
  two_skipped_ranks: Action? = none,
  repeated_name: Action? = none,
  withdrawal: Action? = none,
  order: Order? = none,
  preferred_batches: List<Text> = [],  // whose copy of an identifier stands, earliest first
}

pub fn Rules.action(self, fault: Fault) -> Action? {
  match fault {
    :tie => @tie
    :skipped_rank => @skipped_rank
    :two_skipped_ranks => @two_skipped_ranks
    :repeated_name => @repeated_name
    :withdrawal => @withdrawal
  }
}

// A longer gap is an ordinary skipped rank, unless the contest has a rule just for it.
fn Rules.gap_fault(self, empty_ranks: Int) -> Fault {
  if empty_ranks >= 2 and @two_skipped_ranks is not none {
    :two_skipped_ranks
  } else {
    :skipped_rank
  }
}

// No row comes twice, and each mark has a later rank than the one before.
pub spec fn is_strict(ranked: [Mark]) -> Bool {
  every i in 0..ranked.size {
    every j in 0..i {
      ranked[j].row != ranked[i].row and ranked[j].rank < ranked[i].rank
    }
  }
}

spec fn Rules.allows_discard(self, reason: Reason) -> Bool {
  any fault: Fault {
    fault.reason == reason and @action(fault) is some(:skip | :stop | :invalid)
  }
}

// What no choice of rules may do to a voter's marks.
spec fn is_faithful(found: Verdict, marks: [Mark], withdrawn_rows: [Int]) -> Bool {
  is_strict(found.ranked)
    and (found.outcome is :exported) == (found.ranked.size > 0)
    and (every mark in found.ranked { marks.has(mark) and not withdrawn_rows.has(mark.row) })
    and every mark: Mark { found.times_listed(mark) == marks.count_of(mark) }
}

// A ballot that's partly read. Each of its marks is in one of the three lists.
data Reading {
  unread: List<Mark>,
  ranked: List<Mark> = [],
  discards: List<Discard> = [],
  reasons: List<Reason> = [],
}

spec fn Reading.times_listed(self, mark: Mark) -> Int {
  @unread.count_of(mark) + @ranked.count_of(mark) + verdict.times_discarded(@discards, mark)
}

fn Reading.is_at_fault(self, mark: Mark, fault: Fault, withdrawn_rows: [Int]) -> Bool {
  match fault {
    :tie => @unread.count(other => other.rank == mark.rank) > 1
    :repeated_name => @ranked.any(earlier => earlier.row == mark.row)
    :withdrawal => withdrawn_rows.has(mark.row)
    :skipped_rank | :two_skipped_ranks => false  // A gap has no marks.
  }
}

fn Reading.discard(edit self, marks: [Mark], reason: Reason) {
  claim every mark: Mark { @times_listed(mark) == (old self).times_listed(mark) }
  claim @follows_discard(old self, reason)
  claim every mark: Mark {
    @unread.has(mark) == ((old @unread).has(mark) and not marks.has(mark))
  }

  @discards += verdict.discard_all(@unread.filter(mark => marks.has(mark)), reason)
  @unread.retain(mark => not marks.has(mark))
  @reasons.push_unique(reason)
}

fn Reading.finish(take self) -> Verdict {
  if @ranked.is_empty() {
    Verdict { outcome: :invalid, discards: @discards, reasons: @reasons + [:no_preference_left] }
  } else {
    Verdict { outcome: :exported, ranked: @ranked, discards: @discards, reasons: @reasons }
  }
}

fn read_in_order(marks: [Mark], withdrawn_rows: [Int], rules: Rules, order: Order) -> Verdict {
  spec case = Case { marks, withdrawn_rows, rules, order }
  proved require rulebook.are_boxes(marks)
  claim case.is_followed(result)
  claim is_faithful(result, marks, withdrawn_rows)
  claim every discard in result.discards { rules.allows_discard(discard.reason) }
  claim result.says_why_held()

  if marks.is_empty() { return Verdict { outcome: :blank } }

  var reading = Reading { unread: copy marks }, last_rank = 0
  while reading.unread.find_min_by(mark => mark.rank) is some(at) {
    invariant is_strict(reading.ranked)
    invariant every mark in reading.unread { marks.has(mark) }
    invariant every mark in reading.ranked { marks.has(mark) and not withdrawn_rows.has(mark.row) }
    invariant every done in reading.ranked {
      every mark in reading.unread { done.rank < mark.rank }
    }

    invariant every mark: Mark { reading.times_listed(mark) == marks.count_of(mark) }
    invariant every discard in reading.discards { rules.allows_discard(discard.reason) }
    invariant reading.is_in_step(case, last_rank)

    rank = reading.unread[at].rank
    column = reading.unread.filter(mark => mark.rank == rank)
    found: Fault? = if rank > last_rank + 1 {
      rules.gap_fault(rank - last_rank - 1)
    } else {
      order.first_where(
        fault => column.any(mark => reading.is_at_fault(mark, fault, withdrawn_rows))
      )
    }

    spec before = reading
    proof before.finds_next(case, last_rank, before.unread[at], found)
    spec above = last_rank
    last_rank = rank

    fault = found else {
      reading.ranked.push(reading.unread.remove(at))
      proof before.keeps_mark(case, above, at, reading)
      continue
    }

    spec turn = Turn { rank, fault }
    proof if rulebook.supplied(rules, fault) != :skip { before.ends_here(case, above, turn) }
    match rules.action(fault) else :hold {
      :skip => {
        at_fault = column.filter(mark => reading.is_at_fault(mark, fault, withdrawn_rows))
        reading.discard(at_fault, fault.reason)
        proof before.skips_fault(case, above, turn, reading)
      }
      :stop => {
        reading.discard(reading.unread, fault.reason)
        proof before.stops_here(case, above, turn, reading)
        return reading.finish()
      }
      :invalid => return verdict.invalidate(marks, fault.reason)
      :hold => return verdict.hold(marks, fault.reason)
    }
  }

  proof reading.is_all_read(case, last_rank)
  reading.finish()
}

const every_order: List<Order> = [
  [:withdrawal, :repeated_name, :tie],
  [:withdrawal, :tie, :repeated_name],
  [:repeated_name, :withdrawal, :tie],
  [:repeated_name, :tie, :withdrawal],
  [:tie, :withdrawal, :repeated_name],
  [:tie, :repeated_name, :withdrawal],
]

fn has_shared_rank(marks: [Mark]) -> Bool {
  claim result or rulebook.has_no_tie(marks)

  marks.any(mark => marks.count(other => other.rank == mark.rank) > 1)
}

fn ranked_rows(found: Verdict) -> List<Int> { found.ranked.map(mark => mark.row) }

// One way that the rules can read the ballot: in their own order, or in any if they have none.
spec fn is_reading(found: Verdict, marks: [Mark], withdrawn_rows: [Int], rules: Rules) -> Bool {
  opaque

  is_faithful(found, marks, withdrawn_rows) and any order: Order {
    (rules.order is none or rules.order == order)
      and Case { marks, withdrawn_rows, rules, order }.is_followed(found)
  }
}

spec fn agree(one: Verdict, other: Verdict) -> Bool {
  one.outcome == other.outcome
    and one.ranked.map(mark => mark.row) == other.ranked.map(mark => mark.row)
}

spec fn depends_on_order(marks: [Mark], withdrawn_rows: [Int], rules: Rules) -> Bool {
  any one: Verdict {
    any other: Verdict {
      is_reading(one, marks, withdrawn_rows, rules)
        and is_reading(other, marks, withdrawn_rows, rules)
        and not agree(one, other)
    }
  }
}

// If the contest gives its rules no order, they settle a ballot only when every order agrees.
pub spec fn follows_rules(
  found: Verdict,
  marks: [Mark],
  withdrawn_rows: [Int],
  rules: Rules,
) -> Bool {
  opaque

  if depends_on_order(marks, withdrawn_rows, rules) {
    found == Verdict {
      outcome: :held,
      held: marks,
      reasons: [:order_of_rules],
      held_for: :order_of_rules,
    }
  } else {
    is_reading(found, marks, withdrawn_rows, rules)
  }
}

pub fn apply_rules(marks: [Mark], withdrawn_rows: [Int], rules: Rules) -> Verdict {
  proved require rulebook.are_boxes(marks)
  claim is_faithful(result, marks, withdrawn_rows)
  claim every discard in result.discards { rules.allows_discard(discard.reason) }
  claim result.says_why_held()
  claim follows_rules(result, marks, withdrawn_rows, rules)

  first_order = rules.order else every_order[0]
  first = read_in_order(marks, withdrawn_rows, rules, first_order)
  spec case = Case { marks, withdrawn_rows, rules, order: first_order }
  proof settles_its_order(case, first, first)
  if rules.order is not none or not has_shared_rank(marks) {  // A lone mark has at most one fault.
    proof needs_one_order(case, first)
    return first
  }

  for at, order in every_order[1..] {
    invariant every tried in 0..=at {
      can_only_give(Case { ..case, order: every_order[tried] }, first)
    }

    other = read_in_order(marks, withdrawn_rows, rules, order)
    proof settles_its_order(Case { ..case, order }, other, first)
    if other.outcome != first.outcome or ranked_rows(other) != ranked_rows(first) {
      return verdict.hold(marks, :order_of_rules)
    }
  }

  proof tried_every_order(case, first)
  first
}

pub proof fn rules_are_fair(paper: Paper, found: Verdict) {
  require follows_rules(found, paper.marks, paper.withdrawn_rows, paper.rules)
  claim paper.is_fair(found)
  claim every discard in found.discards { paper.justifies(discard) }

  verdict_keeps_promises(paper, found)
}
