// The folder of results, and what goes in each of its files.
import file_trees
import system
import ./choices { MaxChoices }
import ./contest { Candidate, Contest }
import ./corrections { Corrections }
import ./candidate_column
import ./rankings { Group }
import ./reconciliation { Reconciliation }
import ./reports
import ./rulings { Rulings }
import ./settling { Decision }

fn exported_groups(decisions: [Decision]) -> List<Group> {
  claim result.sum(each => each.ballots)
    == decisions.count(each => each.verdict.outcome == :exported)
  claim every group in result {
    group.ballots == decisions.count(
      each => each.verdict.outcome == :exported and each.ranking == group.ranking
    )
  }

  // Nothing about a ballot but its ranking reaches the groups.
  claim result == rankings.group(
    decisions.filter(each => each.verdict.outcome == :exported).map(each => each.ranking)
  )

  var exported = List<List<Candidate>>()
  for at, decision in decisions {
    invariant exported
      == decisions[..at].filter(each => each.verdict.outcome == :exported).map(each => each.ranking)

    if decision.verdict.outcome is :exported { exported.push(decision.ranking) }
  }

  rankings.group(exported)
}

fn add_text(edit tree: file_trees.TreeWriter, name: Str, text: Str) {
  tree.add_file(name, add => add(text))
}

// The folder appears whole or not at all, and never replaces one that has anything in it.
pub fn save(
  folder: Path,
  contest: Contest,
  decisions: [Decision],
  counts: Reconciliation,
  all_corrections: Corrections,
  all_rulings: Rulings,
  max_choices: MaxChoices?,
) {
  // The rankings count just the ballots that the reconciliation calls exported.
  proved require counts.total.exported == decisions.count(each => each.verdict.outcome == :exported)

  // No ranking is longer than the counting program accepts.
  proved require if max_choices is some(limit) {
    every decision in decisions { decision.ranking.size <= limit.count }
  }

  // No ruling that's applied names one candidate and changes another's box.
  proved require every ruling in all_rulings.entries {
    decisions.get(ruling.first_match) is some(decision)
      and candidate_column.changes_only_named_box(contest, ruling, decision)
  }

  claim before add_text(_, name, text) {
    match name {
      "rankings.csv" => text == rankings.to_csv(contest, exported_groups(decisions), max_choices)
      "rankings.blt" => text == rankings.to_blt(contest, exported_groups(decisions))
      else => true
    }
  }

  groups = exported_groups(decisions)
  options = system.TreeOptions { max_total_bytes: Size.largest(), allow_empty_target: true }
  file_trees.save_tree_with(folder, options, tree => {
    add_text(edit tree, "rankings.csv", rankings.to_csv(contest, groups, max_choices))
    add_text(edit tree, "rankings.blt", rankings.to_blt(contest, groups))
    add_text(edit tree, "reconciliation.csv", reports.batches_csv(counts))
    add_text(edit tree, "rules.csv", reports.rules_csv(contest.rules, decisions, max_choices))

    // Only these files name ballots, so the others can be shared.
    tree.add_folder("private")
    add_text(edit tree, "private/exceptions.csv", reports.exceptions_csv(decisions))
    add_text(edit tree, "private/discards.csv", reports.discards_csv(contest, decisions))
    add_text(edit tree, "private/held.csv", reports.held_csv(contest, decisions))
    add_text(
      edit tree,
      "private/decisions.csv",
      reports.decisions_csv(all_corrections, all_rulings, decisions),
    )
  })
}
