// What a voter can count on under any rules. Only claims use this module. It's worded without the
// rulebook's definitions, so that a mistake in those would break a proof.
import ./grid { Mark }
import ./reading { Action, Fault, Rules }
import ./verdict { Discard, Reason, Verdict }

// A readable ballot's marks, after corrections, and what the contest says about them.
pub data Paper { marks: List<Mark>, withdrawn_rows: List<Int>, rules: Rules }

spec fn Paper.skips(self, rank: Int) -> Bool {
  rank >= 1 and not any mark in @marks { mark.rank == rank }
}

// Anyone who looks at the ballot can see that the reason is true of this mark.
pub spec fn Paper.shows(self, mark: Mark, reason: Reason) -> Bool {
  match reason {
    :tie => any other in @marks { other.rank == mark.rank and other.row != mark.row }
    :skipped_rank => @skips(mark.rank - 1)
    :two_skipped_ranks => @skips(mark.rank - 1) and @skips(mark.rank - 2)
    :repeated_name => any other in @marks { other.row == mark.row and other.rank < mark.rank }
    :withdrawal => @withdrawn_rows.has(mark.row)
    else => false
  }
}

spec fn Paper.rule(self, reason: Reason) -> Action? {
  match reason {
    :tie => @rules.tie
    :skipped_rank => @rules.skipped_rank
    :two_skipped_ranks => @rules.two_skipped_ranks
    :repeated_name => @rules.repeated_name
    :withdrawal => @rules.withdrawal
    else => none
  }
}

// A supplied rule asks for this discard, and the ballot really has that rule's fault.
pub spec fn Paper.justifies(self, discard: Discard) -> Bool {
  match @rule(discard.reason) {
    some(:skip) =>
      discard.reason is :tie | :repeated_name | :withdrawal and @shows(discard.mark, discard.reason)
    some(:stop) => any mark in @marks {
      mark.rank <= discard.mark.rank and @shows(mark, discard.reason)
    }
    some(:invalid) => any mark in @marks { @shows(mark, discard.reason) }
    some(:hold) | none => false
  }
}

pub spec fn Paper.may_pass_over(self, rank: Int) -> Bool {
  is_long_gap = @skips(rank - 1) or @skips(rank + 1)
  rule = if is_long_gap {
    @rules.two_skipped_ranks else @rules.skipped_rank
  } else {
    @rules.skipped_rank
  }

  not @skips(rank) or rule == :skip
}

pub spec fn Paper.may_drop_from_tie(self, mark: Mark, ranked: [Mark]) -> Bool {
  (@rules.withdrawal == :skip and @withdrawn_rows.has(mark.row))
    or (@rules.repeated_name == :skip
      and any kept in ranked { kept.row == mark.row and kept.rank < mark.rank })
}

// No preference moves up over a gap, or wins a tie, unless a rule says so.
pub spec fn Paper.needs_no_guess(self, ranked: [Mark]) -> Bool {
  every mark in ranked {
    (every rank in 1..mark.rank { @may_pass_over(rank) }) and every other in @marks {
      other.rank != mark.rank or other == mark or @may_drop_from_tie(other, ranked)
    }
  }
}

// It has a fault whose rule is missing or says to hold, or else rules could meet with no order.
pub spec fn Paper.may_be_held(self) -> Bool {
  any mark in @marks {
    (@rules.order is none and @shows(mark, :tie))
      or any reason: Reason { @shows(mark, reason) and @rule(reason) is none | some(:hold) }
  }
}

pub spec fn Paper.is_clean(self) -> Bool {
  every mark in @marks {
    every reason: Reason { not @shows(mark, reason) }
  }
}

pub spec fn Paper.is_whole(self, found: Verdict) -> Bool {
  (if @marks.size == 0 { found.outcome is :blank } else { found.outcome is :exported })
    and every mark in @marks { found.ranked.has(mark) }
}

pub spec fn Paper.is_fair(self, found: Verdict) -> Bool {
  @needs_no_guess(found.ranked)
    and (found.outcome is not :held or @may_be_held())
    and (not @is_clean() or @is_whole(found))
}
