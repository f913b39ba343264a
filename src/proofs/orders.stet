// Why the orders that `apply_rules` tries speak for every way that the rules can read a ballot.
part of reading

proof fn ranks_the_rest(case: Case, found: Verdict, end: Turn?) {
  require is_faithful(found, case.marks, case.withdrawn_rows), case.is_read_to(found, end)
  claim every mark: Mark {
    found.ranked.has(mark) == (case.marks.has(mark) and case.fate(mark, end) is none)
  }
}

// The rulebook leaves no choice of outcome or ranking.
proof fn has_one_result(case: Case, one: Verdict, other: Verdict) {
  require case.is_followed(one), is_faithful(one, case.marks, case.withdrawn_rows)
  require case.is_followed(other), is_faithful(other, case.marks, case.withdrawn_rows)
  claim one.outcome == other.outcome and one.ranked == other.ranked

  prove every end: Turn? {
    every other_end: Turn? {
      if case.ends_at(end) and case.ends_at(other_end) { end == other_end }
    }
  }

  prove every end: Turn? {
    if case.is_read_to(one, end) and case.is_read_to(other, end) { one.ranked == other.ranked }
  } by {
    same_members_sorted(one.ranked, other.ranked, (a, b) => a.rank < b.rank)
  }
}

spec fn can_only_give(case: Case, expected: Verdict) -> Bool {
  opaque

  every found: Verdict {
    if case.is_followed(found) and is_faithful(found, case.marks, case.withdrawn_rows) {
      agree(found, expected)
    }
  }
}

proof fn settles_its_order(case: Case, found: Verdict, expected: Verdict) {
  require case.rules.order is none or case.rules.order == case.order
  require case.is_followed(found), is_faithful(found, case.marks, case.withdrawn_rows)
  claim is_reading(found, case.marks, case.withdrawn_rows, case.rules)
  claim if agree(found, expected) { can_only_give(case, expected) }

  prove every other: Verdict {
    if case.is_followed(other) and is_faithful(other, case.marks, case.withdrawn_rows) {
      agree(other, found)
    }
  } by {
    has_one_result(case, found, other)
  }
}

proof fn lone_mark_ignores_order(case: Case, order: Order, mark: Mark) {
  require rulebook.has_no_tie(case.marks), case.marks.has(mark)
  decreases max(mark.rank, 0)
  claim Case { ..case, order }.fault(mark) == case.fault(mark)

  prove every earlier in case.marks {
    if 1 <= earlier.rank < mark.rank {
      Case { ..case, order }.fault(earlier) == case.fault(earlier)
    }
  } by {
    lone_mark_ignores_order(case, order, earlier)
  }
}

proof fn lone_marks_ignore_order(case: Case, order: Order, found: Verdict) {
  spec reordered = Case { ..case, order }

  require rulebook.has_no_tie(case.marks), is_faithful(found, case.marks, case.withdrawn_rows)
  require reordered.is_followed(found)

  claim case.is_followed(found)

  prove every mark in case.marks { reordered.fault(mark) == case.fault(mark) } by {
    lone_mark_ignores_order(case, order, mark)
  }

  prove every discard in found.discards { case.marks.has(discard.mark) }
  prove every end: Turn? {
    if reordered.ends_at(end) {
      case.ends_at(end)
        and every mark in case.marks { reordered.fate(mark, end) == case.fate(mark, end) }
    }
  }
}

proof fn needs_one_order(case: Case, found: Verdict) {
  require can_only_give(case, found)
  require case.rules.order == case.order or rulebook.has_no_tie(case.marks)
  claim not depends_on_order(case.marks, case.withdrawn_rows, case.rules)

  if case.rules.order == case.order { return }
  prove every order: Order {
    every other: Verdict {
      if is_faithful(other, case.marks, case.withdrawn_rows)
          and Case { ..case, order }.is_followed(other) {
        case.is_followed(other)
      }
    }
  } by {
    lone_marks_ignore_order(case, order, other)
  }
}

proof fn tried_every_order(case: Case, found: Verdict) {
  require every order in every_order { can_only_give(Case { ..case, order }, found) }
  claim not depends_on_order(case.marks, case.withdrawn_rows, case.rules)

  prove every order: Order { can_only_give(Case { ..case, order }, found) }
}
