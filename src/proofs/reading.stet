// Why reading a ballot a rule at a time follows the rulebook.
part of reading

// The ballot is read down to `last_rank`, where some marks may be left.
spec fn Reading.is_in_step(self, case: Case, last_rank: Int) -> Bool {
  opaque

  rulebook.are_boxes(case.marks)
    and (every mark: Mark { @times_listed(mark) == case.marks.count_of(mark) })
    and (last_rank == 0 or any mark in case.marks { mark.rank == last_rank })
    and (every mark in @unread { mark.rank >= last_rank })
    and (every mark in case.marks {
      if mark.rank <= last_rank
          and rulebook.gap_above(case.marks, case.rules, mark.rank) is some(gap) {
        rulebook.supplied(case.rules, gap) == :skip
      }
    })
    and (every fault: Fault {
      @reasons.has(fault.reason) == any mark in case.marks {
        (mark.rank <= last_rank and rulebook.gap_above(case.marks, case.rules, mark.rank) == fault)
          or (not @unread.has(mark) and case.fault(mark) == fault)
      }
    })
    and (every done in @ranked {
      done.rank <= last_rank
        and case.fault(done) is none
        and every mark in @unread { done.rank < mark.rank }
    })
    and every done in @discards {
      done.mark.rank <= last_rank
        and case.fault(done.mark) is some(fault)
        and fault.reason == done.reason
        and rulebook.supplied(case.rules, fault) == :skip
        and every mark in @unread {
          if mark.rank == done.mark.rank and case.fault(mark) is some(later) {
            case.position(fault) < case.position(later)
          }
        }
    }
}

proof fn Reading.lists_each_mark(self, marks: [Mark]) {
  require rulebook.are_boxes(marks),
    every mark: Mark { @times_listed(mark) == marks.count_of(mark) }
  claim every mark in marks {
    @unread.has(mark) or @ranked.has(mark) or any done in @discards { done.mark == mark }
  }

  claim every mark in @unread { marks.has(mark) and @unread.count_of(mark) == 1 }
  claim every mark in @ranked { marks.has(mark) }
  claim every done in @discards { marks.has(done.mark) }
}

proof fn shares_rank(marks: [Mark], mark: Mark) {
  claim marks.count(other => other.rank == mark.rank) >= marks.count_of(mark)
  claim (marks.count(other => other.rank == mark.rank) > marks.count_of(mark))
    == any other in marks { other.rank == mark.rank and other != mark }
}

// How the code's tests of a mark at the next rank relate to the rulebook's.
proof fn Reading.sees_faults(self, case: Case, last_rank: Int, mark: Mark) {
  require @is_in_step(case, last_rank),
    @unread.has(mark),
    every other in @unread { mark.rank <= other.rank }
  claim (case.name_fault(mark) == :repeated_name) == @ranked.any(earlier => earlier.row == mark.row)
  claim (case.name_fault(mark) == :withdrawal) == case.withdrawn_rows.has(mark.row)
  claim (@unread.count(other => other.rank == mark.rank) > 1)
    == any other in @unread { other.rank == mark.rank and other != mark }
  claim (case.fault(mark) == :tie)
    == (case.can_tie(mark) and any other in @unread {
      other.rank == mark.rank and other != mark and case.can_tie(other)
    })

  @lists_each_mark(case.marks)
}

spec fn Reading.has_fault_at(self, rank: Int, fault: Fault, withdrawn_rows: [Int]) -> Bool {
  any mark in @unread {
    mark.rank == rank and @is_at_fault(mark, fault, withdrawn_rows)
  }
}

proof fn Reading.finds_first_fault(self, case: Case, last_rank: Int, mark: Mark, fault: Fault) {
  require @is_in_step(case, last_rank),
    @unread.has(mark),
    every other in @unread { mark.rank <= other.rank }
  require every earlier: Fault {
    if case.position(earlier) < case.position(fault) {
      not @has_fault_at(mark.rank, earlier, case.withdrawn_rows)
    }
  }

  claim @is_at_fault(mark, fault, case.withdrawn_rows) == (case.fault(mark) == fault)

  @sees_faults(case, last_rank, mark)
  if @unread.first_where(other => other.rank == mark.rank and other != mark) is some(other) {
    @sees_faults(case, last_rank, other)
  }
}

// `rank` is the highest that's unread, and `found` is its first fault that's yet to be dealt with.
spec fn Reading.is_next(self, case: Case, last_rank: Int, rank: Int, found: Fault?) -> Bool {
  gap = rulebook.gap_above(case.marks, case.rules, rank)
  is_first = if rank > last_rank and gap is not none {
    found == gap
  } else if found is some(fault) {
    (any mark in @unread { mark.rank == rank and case.fault(mark) == fault })
      and every mark in @unread {
        if mark.rank == rank and case.fault(mark) is some(other) {
          case.position(fault) <= case.position(other)
        }
      }
  } else {
    every mark in @unread {
      if mark.rank == rank {
        case.fault(mark) is none and every other in @unread { other.rank != rank or other == mark }
      }
    }
  }

  is_first
    and (any mark in @unread { mark.rank == rank })
    and every mark in @unread { rank <= mark.rank }
}

proof fn Reading.sees_gap(self, case: Case, last_rank: Int, top: Mark) {
  require @is_in_step(case, last_rank),
    @unread.has(top),
    every other in @unread { top.rank <= other.rank }
  claim 0 <= last_rank <= top.rank
  claim if top.rank > last_rank + 1 {
    rulebook.gap_above(case.marks, case.rules, top.rank)
      == case.rules.gap_fault(top.rank - last_rank - 1)
  }

  claim if top.rank == last_rank + 1 {
    rulebook.gap_above(case.marks, case.rules, top.rank) is none
  }

  @lists_each_mark(case.marks)
}

proof fn Reading.finds_next(self, case: Case, last_rank: Int, top: Mark, found: Fault?) {
  require @is_in_step(case, last_rank),
    @unread.has(top),
    every other in @unread { top.rank <= other.rank }
  require last_rank >= 0
  require if top.rank > last_rank + 1 {
    found == case.rules.gap_fault(top.rank - last_rank - 1)
  } else {
    found == case.order.first_where(fault => @has_fault_at(top.rank, fault, case.withdrawn_rows))
  }

  claim @is_next(case, last_rank, top.rank, found)
  claim every mark in @unread {
    if mark.rank == top.rank and found is some(fault) {
      @is_at_fault(mark, fault, case.withdrawn_rows) == (case.fault(mark) == fault)
    }
  }

  @sees_gap(case, last_rank, top)
  if top.rank > last_rank + 1 { return }
  prove every mark in @unread {
    every fault: Fault {
      if mark.rank == top.rank
          and (if found is some(first) { case.position(fault) <= case.position(first) }) {
        @is_at_fault(mark, fault, case.withdrawn_rows) == (case.fault(mark) == fault)
      }
    }
  } by {
    @finds_first_fault(case, last_rank, mark, fault)
  }

  shares_rank(@unread, top)
}

spec fn Reading.follows_discard(self, before: Reading, reason: Reason) -> Bool {
  @ranked == before.ranked
    and (every other: Reason {
      @reasons.has(other) == (other == reason or before.reasons.has(other))
    })
    and every done in @discards {
      before.discards.has(done)
        or (done.reason == reason and before.unread.has(done.mark) and not @unread.has(done.mark))
    }
}

proof fn Reading.keeps_mark(self, case: Case, last_rank: Int, at: Int, after: Reading) {
  require @is_in_step(case, last_rank),
    0 <= at < @unread.size,
    @is_next(case, last_rank, @unread[at].rank, none)
  require after.unread == @unread.without(at),
    after.ranked == @ranked + [@unread[at]],
    after.discards == @discards,
    after.reasons == @reasons
  claim after.is_in_step(case, @unread[at].rank)

  @lists_each_mark(case.marks)
  prove every mark in after.unread { @unread.has(mark) and mark != @unread[at] }
}

proof fn Reading.skips_fault(self, case: Case, last_rank: Int, turn: Turn, after: Reading) {
  require @is_in_step(case, last_rank), @is_next(case, last_rank, turn.rank, turn.fault)
  require rulebook.supplied(case.rules, turn.fault) == :skip
  require after.follows_discard(self, turn.fault.reason)
  require every mark: Mark { after.times_listed(mark) == @times_listed(mark) }
  require every mark: Mark {
    after.unread.has(mark)
      == (@unread.has(mark) and not (mark.rank == turn.rank and case.fault(mark) == turn.fault))
  }

  claim after.is_in_step(case, turn.rank)

  @lists_each_mark(case.marks)
}

proof fn Reading.ends_here(self, case: Case, last_rank: Int, turn: Turn) {
  require @is_in_step(case, last_rank), @is_next(case, last_rank, turn.rank, turn.fault)
  require rulebook.supplied(case.rules, turn.fault) != :skip
  claim case.ends_at(turn)

  @lists_each_mark(case.marks)
}

proof fn Reading.stops_here(self, case: Case, last_rank: Int, turn: Turn, after: Reading) {
  require @is_in_step(case, last_rank), @is_next(case, last_rank, turn.rank, turn.fault)
  require after.follows_discard(self, turn.fault.reason)
  claim case.sorts_marks(after.ranked, after.discards, turn), case.names_rules(after.reasons, turn)

  @lists_each_mark(case.marks)
}

proof fn Reading.is_all_read(self, case: Case, last_rank: Int) {
  require @is_in_step(case, last_rank), @unread.size == 0
  claim case.ends_at(none),
    case.sorts_marks(@ranked, @discards, none),
    case.names_rules(@reasons, none)

  @lists_each_mark(case.marks)
}
