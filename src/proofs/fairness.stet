// Why a verdict that follows the rulebook keeps the promises to the voter.
part of reading

spec fn keeps_promises(paper: Paper, found: Verdict) -> Bool {
  paper.is_fair(found) and every discard in found.discards { paper.justifies(discard) }
}

// A gap is judged at the mark below it, and that covers each of its ranks.
proof fn passes_gaps(paper: Paper, below: Mark, rank: Int) {
  require paper.marks.has(below), 1 <= rank < below.rank
  require every mark in paper.marks {
    if mark.rank <= below.rank
        and rulebook.gap_above(paper.marks, paper.rules, mark.rank) is some(gap) {
      rulebook.supplied(paper.rules, gap) == :skip
    }
  }

  decreases below.rank - rank
  claim paper.may_pass_over(rank)

  if rank + 1 < below.rank { passes_gaps(paper, below, rank + 1) }
}

proof fn tie_needs_rule(case: Case, found: Verdict, end: Turn?, mark: Mark, other: Mark) {
  spec paper = Paper { marks: case.marks, withdrawn_rows: case.withdrawn_rows, rules: case.rules }

  require is_faithful(found, case.marks, case.withdrawn_rows)
  require case.ends_at(end), case.is_read_to(found, end)
  require found.ranked.has(mark), case.marks.has(other), other.rank == mark.rank, other != mark

  claim paper.may_drop_from_tie(other, found.ranked)

  ranks_the_rest(case, found, end)
  prove case.fault(mark) is none and not case.can_tie(other)
  prove case.has_fault(other, :withdrawal) or case.has_fault(other, :repeated_name)
}

proof fn result_keeps_promises(case: Case, found: Verdict, end: Turn?) {
  spec paper = Paper { marks: case.marks, withdrawn_rows: case.withdrawn_rows, rules: case.rules }

  require is_faithful(found, case.marks, case.withdrawn_rows)
  require case.ends_at(end), case.is_result_of(found, end)

  claim keeps_promises(paper, found)

  prove every discard in found.discards {
    case.marks.has(discard.mark) and found.held != case.marks
  }

  prove every mark in case.marks {
    every fault: Fault {
      if case.has_fault(mark, fault) { paper.shows(mark, fault.reason) }
    }
  }

  prove if paper.is_clean() {
    end is none and every mark in case.marks { case.fault(mark) is none }
  }

  if not case.is_read_to(found, end) { return }

  prove every mark in found.ranked {
    every other in case.marks {
      if other.rank == mark.rank and other != mark { paper.may_drop_from_tie(other, found.ranked) }
    }
  } by {
    tie_needs_rule(case, found, end, mark, other)
  }

  ranks_the_rest(case, found, end)
  prove every mark in found.ranked {
    every rank in 1..mark.rank { paper.may_pass_over(rank) }
  } by {
    passes_gaps(paper, mark, rank)
  }
}

spec fn in_order(paper: Paper, order: Order) -> Case {
  Case { marks: paper.marks, withdrawn_rows: paper.withdrawn_rows, rules: paper.rules, order }
}

proof fn verdict_keeps_promises(paper: Paper, found: Verdict) {
  require follows_rules(found, paper.marks, paper.withdrawn_rows, paper.rules)
  claim keeps_promises(paper, found)

  prove every order: Order {
    every end: Turn? {
      if in_order(paper, order).ends_at(end) and in_order(paper, order).is_result_of(found, end) {
        keeps_promises(paper, found)
      }
    }
  } by {
    result_keeps_promises(in_order(paper, order), found, end)
  }

  prove every order: Order {
    every one: Verdict {
      if depends_on_order(paper.marks, paper.withdrawn_rows, paper.rules)
          and (paper.rules.order is none or paper.rules.order == order)
          and in_order(paper, order).is_followed(one)
          and is_faithful(one, paper.marks, paper.withdrawn_rows) {
        paper.may_be_held()
      }
    }
  } by {
    order_needs_tie(in_order(paper, order), one)
  }
}

proof fn order_needs_tie(case: Case, found: Verdict) {
  require case.rules.order is none or case.rules.order == case.order
  require case.is_followed(found), is_faithful(found, case.marks, case.withdrawn_rows)
  require depends_on_order(case.marks, case.withdrawn_rows, case.rules)
  claim case.rules.order is none and not rulebook.has_no_tie(case.marks)

  settles_its_order(case, found, found)
  if case.rules.order is not none or rulebook.has_no_tie(case.marks) {
    needs_one_order(case, found)
  }
}
