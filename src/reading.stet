// Applies the contest's rules to one ballot's marks, from the first rank down.
import ./grid { Mark }
import ./verdict { Discard, Reason, Verdict }

pub table Fault     | reason: Reason {
  tie               | :tie
  skipped_rank      | :skipped_rank
  two_skipped_ranks | :two_skipped_ranks
  repeated_name     | :repeated_name
  withdrawal        | :withdrawal
}

pub type Action =
  | skip     // discard the marks at fault, and read on
  | stop     // keep the preferences so far, and discard the rest
  | invalid  // discard the whole ballot
  | hold     // leave the ballot to the reviewers

// Which rule goes first when several apply at one rank.
pub type Order = List<Fault>
  where it.size == 3 and it.has(:tie) and it.has(:repeated_name) and it.has(:withdrawal),
    "must list tie, repeated_name and withdrawal, once each"

pub data Rules {
  tie: Action? = none,
  skipped_rank: Action? = none,
  two_skipped_ranks: Action? = none,
  repeated_name: Action? = none,
  withdrawal: Action? = none,
  order: Order? = none,
}

pub fn Rules.action(self, fault: Fault) -> Action? {
  match fault {
    :tie => @tie
    :skipped_rank => @skipped_rank
    :two_skipped_ranks => @two_skipped_ranks
    :repeated_name => @repeated_name
    :withdrawal => @withdrawal
  }
}

// A longer gap is an ordinary skipped rank, unless the contest has a rule just for it.
fn Rules.gap_fault(self, empty_ranks: Int) -> Fault {
  if empty_ranks >= 2 and @two_skipped_ranks is not none {
    :two_skipped_ranks
  } else {
    :skipped_rank
  }
}

// A ballot that's partly read. Each of its marks is in one of the three lists.
data Reading {
  unread: List<Mark>,
  ranked: List<Mark> = [],
  discards: List<Discard> = [],
  reasons: List<Reason> = [],
}

fn Reading.is_at_fault(self, mark: Mark, fault: Fault, withdrawn_rows: [Int]) -> Bool {
  match fault {
    :tie => @unread.count(other => other.rank == mark.rank) > 1
    :repeated_name => @ranked.any(earlier => earlier.row == mark.row)
    :withdrawal => withdrawn_rows.has(mark.row)
    :skipped_rank | :two_skipped_ranks => false  // A gap has no marks.
  }
}

fn Reading.discard(edit self, marks: [Mark], reason: Reason) {
  @discards += verdict.discard_all(@unread.filter(mark => marks.has(mark)), reason)
  @unread.retain(mark => not marks.has(mark))
  @reasons.push_unique(reason)
}

fn Reading.finish(take self) -> Verdict {
  if @ranked.is_empty() {
    Verdict { outcome: :invalid, discards: @discards, reasons: @reasons + [:no_preference_left] }
  } else {
    Verdict { outcome: :exported, ranked: @ranked, discards: @discards, reasons: @reasons }
  }
}

fn read_in_order(marks: [Mark], withdrawn_rows: [Int], rules: Rules, order: Order) -> Verdict {
  if marks.is_empty() { return Verdict { outcome: :blank } }

  var reading = Reading { unread: copy marks }, last_rank = 0
  while reading.unread.find_min_by(mark => mark.rank) is some(at) {
    rank = reading.unread[at].rank
    column = reading.unread.filter(mark => mark.rank == rank)
    found: Fault? = if rank > last_rank + 1 {
      rules.gap_fault(rank - last_rank - 1)
    } else {
      order.first_where(
        fault => column.any(mark => reading.is_at_fault(mark, fault, withdrawn_rows))
      )
    }

    last_rank = rank

    fault = found else {
      reading.ranked.push(reading.unread.remove(at))
      continue
    }

    match rules.action(fault) else :hold {
      :skip => {
        at_fault = column.filter(mark => reading.is_at_fault(mark, fault, withdrawn_rows))
        reading.discard(at_fault, fault.reason)
      }
      :stop => reading.discard(reading.unread, fault.reason)
      :invalid => return verdict.invalidate(marks, fault.reason)
      :hold => return verdict.hold(marks, fault.reason)
    }
  }

  reading.finish()
}

const every_order: List<Order> = [
  [:withdrawal, :repeated_name, :tie],
  [:withdrawal, :tie, :repeated_name],
  [:repeated_name, :withdrawal, :tie],
  [:repeated_name, :tie, :withdrawal],
  [:tie, :withdrawal, :repeated_name],
  [:tie, :repeated_name, :withdrawal],
]

fn has_shared_rank(marks: [Mark]) -> Bool {
  marks.any(mark => marks.count(other => other.rank == mark.rank) > 1)
}

// If the contest gives its rules no order, they settle a ballot only when every order agrees.
pub fn apply_rules(marks: [Mark], withdrawn_rows: [Int], rules: Rules) -> Verdict {
  if rules.order is some(order) { return read_in_order(marks, withdrawn_rows, rules, order) }

  first = read_in_order(marks, withdrawn_rows, rules, every_order[0])
  if not has_shared_rank(marks) { return first }  // A lone mark has at most one fault.

  for order in every_order[1..] {
    other = read_in_order(marks, withdrawn_rows, rules, order)
    if other.outcome != first.outcome or other.ranked != first.ranked {
      return verdict.hold(marks, :order_of_rules)
    }
  }

  first
}
