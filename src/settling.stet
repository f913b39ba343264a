// Decides what becomes of each ballot.
import ./ballots { Ballot }
import ./changes { Change, can_apply, changed_grid, changed_layout, is_left_out, reason_to_hold }
import ./choices { MaxChoices }
import ./contest { Candidate, Contest }
import ./copies { Standing }
import ./grid { Grid, Mark }
import ./guarantees { is_readable, printed_at }
import ./job { Job }
import ./promises { Paper }
import ./reading { Fault }
import ./rulings { Rulings, in_force, is_overruled, overrule }
import ./verdict { Discard, Reason, Verdict }

pub type Decision {
  pub readonly ballot: Ballot,
  pub readonly layout: Text,  // after corrections and rulings
  pub readonly marks_entered: Int,
  pub readonly marks_added: Int,  // by corrections and rulings
  pub readonly verdict: Verdict,
  pub readonly ranking: List<Candidate>,  // empty unless the ballot is exported
  pub readonly unclear: List<Mark> = [],  // empty unless the ballot is held for these boxes
  pub readonly overruled: List<Change> = [],
  pub readonly is_set_aside: Bool,  // superseded or held as entered, with nothing applied to it
}
  claim @marks_entered + @marks_added
    == @verdict.ranked.size + @verdict.discards.size + @verdict.held.size
  claim @verdict.says_why_held()

fn judge(contest: Contest, layout_name: Str, grid: Grid) -> Verdict {
  claim reading.is_strict(result.ranked)
  claim result.says_why_held()
  claim (result.outcome is :exported) == (result.ranked.size > 0)
  claim every mark in result.ranked {
    grid.cell(mark) == :marked
      and printed_at(contest, layout_name, mark.row) is some(candidate)
      and not contest.withdrawn.has(candidate)
  }

  claim every mark: Mark { result.times_listed(mark) == Int(grid.has_mark(mark)) }
  claim if is_readable(contest, layout_name, grid) {
    paper = Paper {
      marks: grid.marks(),
      withdrawn_rows: contest.withdrawn_rows(contest.layouts[layout_name]),
      rules: contest.rules,
    }

    reading.follows_rules(result, paper.marks, paper.withdrawn_rows, paper.rules)
      and paper.is_fair(result)
      and every discard in result.discards { paper.justifies(discard) }
  } else {
    result.outcome is :held
      and result.discards.size == 0
      and every fault: Fault { not result.reasons.has(fault.reason) }
  }

  marks = grid.marks()
  layout = contest.layouts.get(layout_name) else return verdict.hold(marks, :unknown_layout)
  if not grid.has_shape(layout.rows.size, layout.ranks) { return verdict.hold(marks, :wrong_shape) }
  if grid.rows.any(row => row.has(:unclear)) { return verdict.hold(marks, :unclear_mark) }

  withdrawn_rows = contest.withdrawn_rows(layout)
  found = reading.apply_rules(marks, withdrawn_rows, contest.rules)
  proof reading.rules_are_fair(Paper { marks, withdrawn_rows, rules: contest.rules }, found)
  found
}

// Only an admitted ballot has its corrections and rulings applied.
type Admission = admitted | held_as_copy | superseded

fn admit(standing: Standing, corrections: [Change], rulings: [Change]) -> Admission {
  claim (result is :superseded) == (standing is :superseded)
  claim (result is :admitted) == match standing {
    :sole => true
    :stands => every correction in corrections { is_overruled(correction, rulings) }
    :superseded => false
    :undecided => rulings.size > 0 and every ruling in rulings { ruling is :invalid }
  }

  match standing {
    :sole => :admitted
    // A correction may have been meant for another copy.
    :stands if corrections.all(correction => overrule(rulings, correction)) => :admitted
    :undecided if rulings.has(:invalid) and rulings.all(ruling => ruling is :invalid) => :admitted
    :stands | :undecided => :held_as_copy
    :superseded => :superseded
  }
}

fn reason_to_set_aside(admission: Admission, entered: Grid, changes: [Change]) -> Reason? {
  match admission {
    :superseded => :superseded
    :held_as_copy => :duplicate_id
    :admitted => reason_to_hold(entered, changes)
  }
}

fn set_aside(ballot: Ballot, marks: [Mark], reason: Reason) -> Decision {
  Decision {
    ballot,
    layout: ballot.layout,
    marks_entered: marks.size,
    marks_added: 0,
    verdict: if reason is :superseded {
      verdict.invalidate(marks, reason)
    } else {
      verdict.hold(marks, reason)
    },
    ranking: [],
    is_set_aside: true,
  }
}

fn marks_missing_from(grid: Grid, marks: [Mark]) -> List<Mark> {
  marks.filter(mark => grid.cell(mark) is none | some(:empty))
}

// Adds the changes to a verdict on the grid that they made, along with the marks that they removed.
fn account_for(edit found: Verdict, changes: [Change], removed: [Mark]) {
  // No change is counted under one of the contest's rules.
  claim every fault: Fault {
    found.reasons.has(fault.reason) == (old found).reasons.has(fault.reason)
  }

  is_replaced = changes.any(change => change is :grid(_))
  found.discards += verdict.discard_all(
    removed,
    if is_replaced { :reviewer_grid } else { :reviewer_erase },
  )
  for change in changes {
    if change.reason() is some(reason) { found.reasons.push_unique(reason) }
  }
}

// Applies a ballot's changes, and decides on what they leave.
fn take_up(contest: Contest, ballot: Ballot, entered: Grid, changes: [Change]) -> Decision {
  grid = changed_grid(entered, changes)
  layout = changed_layout(ballot.layout, changes)
  var found = if changes.has(:invalid) {
    verdict.invalidate(grid.marks(), :reviewer_invalid)
  } else {
    judge(contest, layout, grid)
  }

  marks = entered.marks()
  added = marks_missing_from(entered, grid.marks())
  account_for(edit found, changes, removed: marks_missing_from(grid, marks))
  proof found.sizes_add_up(marks + added)

  ranking = found.ranked.map(mark => contest.layouts[layout].candidate(mark.row))
  unclear =
    found.held.filter(mark => found.held_for == :unclear_mark and grid.cell(mark) == :unclear)
  Decision {
    ballot,
    layout,
    marks_entered: marks.size,
    marks_added: added.size,
    verdict: found,
    ranking,
    unclear,
    is_set_aside: false,
  }
}

// `changes` has the ballot's rulings, and the corrections that they leave.
fn settle(contest: Contest, ballot: Ballot, changes: [Change], admission: Admission) -> Decision {
  spec entered = Grid.parse(ballot.grid)
  spec final_grid = changed_grid(entered, changes)
  spec is_taken_up = admission is :admitted and can_apply(entered, changes)
  spec applied = if is_taken_up { changes } else { [] }
  spec is_voided = applied.has(:invalid)
  spec reaches_rules =
    is_taken_up and not is_voided and is_readable(contest, result.layout, final_grid)
  spec paper = Paper {
    marks: final_grid.marks(),
    withdrawn_rows: contest.withdrawn_rows(contest.layouts[result.layout]),
    rules: contest.rules,
  }

  claim result.ballot == ballot and result.is_set_aside == not is_taken_up
  claim result.layout == changed_layout(ballot.layout, applied)

  claim (result.verdict.outcome is :exported) == (result.ranking.size > 0)
  claim guarantees.is_clean_ranking(contest, result.ranking)
  claim guarantees.ranks_as_marked(contest, result, entered, changes)

  claim result.marks_entered == entered.marks().size
  claim guarantees.lists_each_mark(result.verdict, entered, applied)
  claim result.verdict.outcome is :held or result.verdict.held.size == 0

  // A voided or superseded ballot is invalid. Any other is held unless it reaches the rules.
  claim if is_voided or admission is :superseded {
    result.verdict.outcome is :invalid
  } else {
    reaches_rules or result.verdict.outcome is :held
  }

  // The rules decide a ballot that reaches them, and no other is counted under any of them.
  claim if reaches_rules {
    paper.is_fair(result.verdict) and guarantees.is_decided_by_rules(result.verdict, paper)
  } else {
    every fault: Fault { not result.verdict.reasons.has(fault.reason) }
  }

  // Only a change, another copy or a supplied rule discards a mark, and the reason is true of it.
  claim every discard in result.verdict.discards {
    match discard.reason {
      :reviewer_erase => applied.has(:erase(discard.mark))
      :reviewer_grid => is_left_out(discard.mark, applied)
      :reviewer_invalid => is_voided
      :superseded => admission is :superseded
      else => reaches_rules and paper.justifies(discard)
    }
  }

  grid = Grid.parse(ballot.grid)
  if reason_to_set_aside(admission, grid, changes) is some(reason) {
    set_aside(ballot, grid.marks(), reason)
  } else {
    take_up(contest, ballot, grid, changes)
  }
}

fn settle_with_rulings(
  contest: Contest,
  ballot: Ballot,
  corrections: [Change],
  rulings: [Change],
  standing: Standing,
) -> Decision {
  // All that `settle` claims carries over, since this only adds to the record.
  spec settled =
    settle(contest, ballot, in_force(corrections, rulings), admit(standing, corrections, rulings))
  claim result == Decision {
    ..settled,
    overruled: result.overruled,
    verdict: Verdict { ..settled.verdict, reasons: result.verdict.reasons },
  }

  claim every reason: Reason {
    result.verdict.reasons.has(reason)
      == (settled.verdict.reasons.has(reason) or (reason is :ruling and rulings.size > 0))
  }

  claim standing is :sole | :stands or result.verdict.outcome is :invalid | :held
  claim every correction in result.overruled { is_overruled(correction, rulings) }

  admission = admit(standing, corrections, rulings)
  var decision = settle(contest, ballot, in_force(corrections, rulings), admission)
  if not rulings.is_empty() { decision.verdict.reasons.push(:ruling) }

  // The rulings on any other copy aren't applied, so they overrule nothing.
  if admission is :admitted or standing is :stands {
    decision.overruled = corrections.filter(correction => overrule(rulings, correction))
  }

  decision
}

// The marks that are cut off don't reach the counting program, so they count as discarded.
fn Decision.shortened(take self, max_choices: MaxChoices?) -> Decision {
  spec whole = old self
  spec kept = min(whole.ranking.size, max_choices?.count else whole.ranking.size)
  proved require @ranking.size == @verdict.ranked.size

  claim result.ranking == whole.ranking[..kept]
  claim result.verdict.ranked == whole.verdict.ranked[..kept]
  claim result.verdict.discards
    == whole.verdict.discards
      + whole.verdict.ranked[kept..].map(mark => Discard { mark, reason: :max_choices })
  claim every mark: Mark {
    result.verdict.times_listed(mark) == whole.verdict.times_listed(mark)
  }

  claim if kept < whole.ranking.size {
    result.verdict.reasons == whole.verdict.reasons + [:max_choices]
  } else {
    result == whole
  }

  // Nothing else changes.
  claim result == Decision { ..whole, ranking: result.ranking, verdict: result.verdict }
  claim result.verdict.outcome == whole.verdict.outcome
    and result.verdict.held == whole.verdict.held
    and result.verdict.held_for == whole.verdict.held_for

  limit = max_choices?.count else return self
  if @ranking.size <= limit { return self }

  @ranking.truncate(limit)
  @verdict.discards += verdict.discard_all(@verdict.ranked.split_off(limit), :max_choices)
  @verdict.reasons.push(:max_choices)
  self
}

// An identifier matters only for finding a ballot's corrections, rulings and copies.
pub proof fn labels_are_ignored(
  contest: Contest,
  ballot: Ballot,
  renamed: Ballot,
  corrections: [Change],
  rulings: [Change],
  standing: Standing,
  max_choices: MaxChoices?,
) {
  require renamed.layout == ballot.layout and renamed.grid == ballot.grid

  spec one = settle_with_rulings(contest, ballot, corrections, rulings, standing)
  spec other = settle_with_rulings(contest, renamed, corrections, rulings, standing)
  claim one.verdict.outcome == other.verdict.outcome and one.ranking == other.ranking
  claim one.shortened(max_choices).ranking == other.shortened(max_choices).ranking
}

pub fn settle_all(job: Job, ballots: [Ballot]) -> List<Decision> {
  claim result.size == ballots.size
  claim every i, ballot in ballots {
    standing = copies.standings(ballots, job.rulings, job.contest.rules.preferred_batches)[i]
    corrections = job.corrections.of(ballot.id)
    result[i]
      == settle_with_rulings(job.contest, ballot, corrections, job.rulings.of(ballot), standing)
        .shortened(job.max_choices)
  }

  claim if job.max_choices is some(limit) {
    every decision in result { decision.ranking.size <= limit.count }
  }

  // Nobody's vote is counted twice.
  claim every i in 0..ballots.size {
    every j in 0..i {
      if result[i].verdict.outcome is :exported and result[j].verdict.outcome is :exported {
        ballots[i].id != ballots[j].id
      }
    }
  }

  standings = copies.standings(ballots, job.rulings, job.contest.rules.preferred_batches)
  List.filled_by(ballots.size, at => {
    ballot = ballots[at]
    corrections = job.corrections.of(ballot.id)
    settle_with_rulings(job.contest, ballot, corrections, job.rulings.of(ballot), standings[at])
      .shortened(job.max_choices)
  })
}

// A limit changes no ballot's outcome, and costs a voter only the preferences that don't fit.
pub proof fn limit_only_shortens(job: Job, ballots: [Ballot], limit: MaxChoices, at: Size) {
  require at < ballots.size

  spec whole = settle_all(Job { ..job, max_choices: none }, ballots)[at]
  spec short = settle_all(Job { ..job, max_choices: limit }, ballots)[at]
  claim short.verdict.outcome == whole.verdict.outcome
  claim short.ranking.is_prefix_of(whole.ranking)
  claim short.ranking.size == min(whole.ranking.size, limit.count)
  claim (short.verdict.outcome is :exported) == (short.ranking.size > 0)

  // No mark is called exported unless it's in the ranking, and none goes missing.
  claim short.verdict.ranked.size == short.ranking.size
  claim every mark: Mark {
    short.verdict.times_listed(mark) == whole.verdict.times_listed(mark)
  }
}

// No change to the rulings on other identifiers can affect a ballot.
pub proof fn other_rulings_are_ignored(job: Job, ballots: [Ballot], revised: Rulings, at: Size) {
  require at < ballots.size
  require every ballot in ballots {
    ballot.id != ballots[at].id or job.rulings.of(ballot) == revised.of(ballot)
  }

  claim settle_all(job, ballots)[at] == settle_all(Job { ..job, rulings: revised }, ballots)[at]

  preferred = job.contest.rules.preferred_batches
  copies.only_own_rulings_matter(ballots, job.rulings, revised, preferred, at)
}
