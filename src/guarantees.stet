// The terms in which `settle` says what becomes of one ballot. Only claims use this module.
import ./changes { Change, is_given, is_left_out }
import ./contest { Candidate, Contest }
import ./grid { Grid, Mark }
import ./promises { Paper }
import ./reading { Fault }
import ./settling { Decision }
import ./verdict { Verdict }

pub spec fn printed_at(contest: Contest, layout_name: Str, row: Int) -> Candidate? {
  layout = try contest.layouts.get(layout_name)
  if 1 <= row <= layout.rows.size { layout.rows[row - 1] } else { none }
}

pub spec fn is_readable(contest: Contest, layout_name: Str, grid: Grid) -> Bool {
  contest.layouts.get(layout_name) is some(layout)
    and grid.rows.size == layout.rows.size
    and every row in grid.rows { row.size == layout.ranks and not row.has(:unclear) }
}

// No candidate is ranked twice, or after withdrawing.
pub spec fn is_clean_ranking(contest: Contest, ranking: [Candidate]) -> Bool {
  every i, candidate in ranking {
    not contest.withdrawn.has(candidate) and every j in 0..i { ranking[j] != candidate }
  }
}

// Each preference has a clear mark beside that candidate's name, and they keep the voter's order.
pub spec fn ranks_as_marked(
  contest: Contest,
  decision: Decision,
  entered: Grid,
  changes: [Change],
) -> Bool {
  reading.is_strict(decision.verdict.ranked)
    and decision.ranking.size == decision.verdict.ranked.size
    and every i, mark in decision.verdict.ranked {
      printed_at(contest, decision.layout, mark.row) == decision.ranking[i]
        and (entered.cell(mark) == :marked or is_given(mark, changes))
        and not changes.has(:erase(mark))
        and not is_left_out(mark, changes)
    }
}

// Each mark that was entered, or given by a change that was applied, is exported, discarded or held
// exactly once. No other mark is.
pub spec fn lists_each_mark(found: Verdict, entered: Grid, applied: [Change]) -> Bool {
  every mark: Mark {
    found.times_listed(mark) == Int(entered.has_mark(mark) or is_given(mark, applied))
  }
}

// It's the rules' own verdict, apart from the discards and reasons that changes add.
pub spec fn is_decided_by_rules(found: Verdict, paper: Paper) -> Bool {
  any by_rules: Verdict {
    reading.follows_rules(by_rules, paper.marks, paper.withdrawn_rows, paper.rules)
      and by_rules.outcome == found.outcome
      and by_rules.ranked == found.ranked
      and by_rules.held == found.held
      and by_rules.discards.is_prefix_of(found.discards)
      and every fault: Fault {
        by_rules.reasons.has(fault.reason) == found.reasons.has(fault.reason)
      }
  }
}
