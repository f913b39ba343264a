// What the contest's rules mean for one ballot. Only claims use this module. It describes each mark
// by itself, where reading.stet works through the ballot, and the two mustn't share any logic.
import ./grid { Mark }
import ./reading { Action, Fault, Order, Rules }
import ./verdict { Discard, Reason, Verdict }

pub data Case { marks: List<Mark>, withdrawn_rows: List<Int>, rules: Rules, order: Order }

// One rule's turn at one rank.
pub spec data Turn { rank: Int, fault: Fault }

// True of the marks of any grid.
pub spec fn are_boxes(marks: [Mark]) -> Bool {
  every mark in marks { mark.rank >= 1 and marks.count_of(mark) == 1 }
}

pub spec fn has_no_tie(marks: [Mark]) -> Bool {
  every mark in marks {
    every other in marks { other.rank != mark.rank or other == mark }
  }
}

pub spec fn supplied(rules: Rules, fault: Fault) -> Action? {
  match fault {
    :tie => rules.tie
    :skipped_rank => rules.skipped_rank
    :two_skipped_ranks => rules.two_skipped_ranks
    :repeated_name => rules.repeated_name
    :withdrawal => rules.withdrawal
  }
}

pub spec fn is_empty_rank(marks: [Mark], rank: Int) -> Bool {
  rank >= 1 and every mark in marks { mark.rank != rank }
}

// The fault of the empty ranks just above this one.
pub spec fn gap_above(marks: [Mark], rules: Rules, rank: Int) -> Fault? {
  if not is_empty_rank(marks, rank - 1) {
    none
  } else if is_empty_rank(marks, rank - 2) and rules.two_skipped_ranks is not none {
    :two_skipped_ranks
  } else {
    :skipped_rank
  }
}

// A gap is met before the marks below it.
pub spec fn Case.position(self, fault: Fault) -> Int {
  if @order[0] == fault {
    1
  } else if @order[1] == fault {
    2
  } else if @order[2] == fault {
    3
  } else {
    0
  }
}

pub spec fn Case.is_before(self, turn: Turn, other: Turn) -> Bool {
  turn.rank < other.rank
    or (turn.rank == other.rank and @position(turn.fault) < @position(other.fault))
}

// A name is repeated only if it was kept at an earlier rank.
pub spec fn Case.is_repeat(self, mark: Mark) -> Bool {
  decreases (max(mark.rank, 0), 0)

  any earlier in @marks {
    earlier.row == mark.row and 1 <= earlier.rank < mark.rank and @fault(earlier) is none
  }
}

pub spec fn Case.name_fault(self, mark: Mark) -> Fault? {
  decreases (max(mark.rank, 0), 1)

  if @withdrawn_rows.has(mark.row) {
    :withdrawal
  } else if @is_repeat(mark) {
    :repeated_name
  } else {
    none
  }
}

// The mark is still there when the rule for ties has its turn.
pub spec fn Case.can_tie(self, mark: Mark) -> Bool {
  decreases (max(mark.rank, 0), 2)

  if @name_fault(mark) is some(fault) { @position(:tie) < @position(fault) } else { true }
}

// The first rule that applies to a mark, if the ballot is read that far.
pub spec fn Case.fault(self, mark: Mark) -> Fault? {
  decreases (max(mark.rank, 0), 3)

  is_tied = @can_tie(mark) and any other in @marks {
    other.rank == mark.rank and other != mark and @can_tie(other)
  }

  if is_tied { :tie } else { @name_fault(mark) }
}

pub spec fn Case.has_fault(self, mark: Mark, fault: Fault) -> Bool {
  @fault(mark) == fault or gap_above(@marks, @rules, mark.rank) == fault
}

pub spec fn Case.is_reached(self, turn: Turn, end: Turn?) -> Bool {
  if end is some(last) { @is_before(turn, last) } else { true }
}

// The reading ends at the first fault that has no rule to skip it, or else at none.
pub spec fn Case.ends_at(self, end: Turn?) -> Bool {
  is_blocked = if end is some(last) {
    supplied(@rules, last.fault) != :skip
      and any mark in @marks { mark.rank == last.rank and @has_fault(mark, last.fault) }
  } else {
    true
  }

  is_blocked and every mark in @marks {
    every fault: Fault {
      if @has_fault(mark, fault) and @is_reached(Turn { rank: mark.rank, fault }, end) {
        supplied(@rules, fault) == :skip
      }
    }
  }
}

// The fault that a mark is discarded for, on a ballot that's read up to `end`.
pub spec fn Case.fate(self, mark: Mark, end: Turn?) -> Fault? {
  last = end else return @fault(mark)
  is_read = mark.rank < last.rank
    or (@fault(mark) is some(fault) and @is_before(Turn { rank: mark.rank, fault }, last))
  if is_read { @fault(mark) } else { last.fault }
}

pub spec fn Case.sorts_marks(self, ranked: [Mark], discards: [Discard], end: Turn?) -> Bool {
  (every mark in ranked { @fate(mark, end) is none }) and every discard in discards {
    @fate(discard.mark, end) is some(fault) and fault.reason == discard.reason
  }
}

// The table of rules counts a ballot under each rule that it met, and under no other.
pub spec fn Case.names_rules(self, reasons: [Reason], end: Turn?) -> Bool {
  every fault: Fault {
    is_met = end?.fault == fault or any mark in @marks {
      @has_fault(mark, fault) and @is_reached(Turn { rank: mark.rank, fault }, end)
    }

    reasons.has(fault.reason) == is_met
  }
}

pub spec fn Case.is_read_to(self, found: Verdict, end: Turn?) -> Bool {
  found.outcome is not :held
    and (found.outcome is :blank) == (@marks.size == 0)
    and found.held.size == 0
    and @sorts_marks(found.ranked, found.discards, end)
    and @names_rules(found.reasons, end)
}

pub spec fn Case.is_result_of(self, found: Verdict, end: Turn?) -> Bool {
  last = end else return @is_read_to(found, none)
  match supplied(@rules, last.fault) {
    none | some(:hold) =>
      found.outcome is :held and found.held == @marks and found.reasons == [last.fault.reason]
    some(:invalid) => found.outcome is :invalid
      and found.held.size == 0
      and found.reasons == [last.fault.reason]
      and every discard in found.discards { discard.reason == last.fault.reason }
    some(:skip | :stop) => @is_read_to(found, end)
  }
}

pub spec fn Case.is_followed(self, found: Verdict) -> Bool {
  any end: Turn? { @ends_at(end) and @is_result_of(found, end) }
}
