// The folder of results, and what goes in each of its files.
import file_trees
import system
import ./contest { Candidate }
import ./job { Job }
import ./candidate_column
import ./rankings { Group }
import ./reconciliation { Reconciliation }
import ./reports
import ./settling { Decision }

// A job, with a decision for each of its ballots, and the figures that those add up to.
pub data Results { job: Job, decisions: List<Decision>, counts: Reconciliation }

fn exported_groups(decisions: [Decision]) -> List<Group> {
  claim result.sum(each => each.ballots)
    == decisions.count(each => each.verdict.outcome == :exported)
  claim every group in result {
    group.ballots == decisions.count(
      each => each.verdict.outcome == :exported and each.ranking == group.ranking
    )
  }

  // Nothing about a ballot but its ranking reaches the groups.
  claim result == rankings.group(
    decisions.filter(each => each.verdict.outcome == :exported).map(each => each.ranking)
  )

  var exported = List<List<Candidate>>()
  for at, decision in decisions {
    invariant exported
      == decisions[..at].filter(each => each.verdict.outcome == :exported).map(each => each.ranking)

    if decision.verdict.outcome is :exported { exported.push(decision.ranking) }
  }

  rankings.group(exported)
}

fn add_text(edit tree: file_trees.TreeWriter, name: Str, text: Str) {
  tree.add_file(name, add => add(text))
}

// The folder appears whole or not at all, and never replaces one that has anything in it.
pub fn save(folder: Path, results: Results) {
  // The rankings count just the ballots that the reconciliation calls exported.
  proved require results.counts.total.exported
    == results.decisions.count(each => each.verdict.outcome == :exported)

  // No ranking is longer than the counting program accepts.
  proved require if results.job.max_choices is some(limit) {
    every decision in results.decisions { decision.ranking.size <= limit.count }
  }

  // No ruling that's applied names one candidate and changes another's box.
  proved require every ruling in results.job.rulings.entries {
    results.decisions.get(ruling.first_match) is some(decision)
      and candidate_column.changes_only_named_box(results.job.contest, ruling, decision)
  }

  claim before add_text(_, name, text) {
    exported = exported_groups(results.decisions)
    match name {
      "rankings.csv" =>
        text == rankings.to_csv(results.job.contest, exported, results.job.max_choices)
      "rankings.blt" => text == rankings.to_blt(results.job.contest, exported)
      else => true
    }
  }

  Results { job, decisions, counts } = results
  groups = exported_groups(decisions)
  options = system.TreeOptions { max_total_bytes: Size.largest(), allow_empty_target: true }
  file_trees.save_tree_with(folder, options, tree => {
    add_text(edit tree, "rankings.csv", rankings.to_csv(job.contest, groups, job.max_choices))
    add_text(edit tree, "rankings.blt", rankings.to_blt(job.contest, groups))
    add_text(edit tree, "reconciliation.csv", reports.batches_csv(counts))
    add_text(edit tree, "rules.csv", reports.rules_csv(job, decisions))

    // Only these files name ballots, so the others can be shared.
    tree.add_folder("private")
    add_text(edit tree, "private/exceptions.csv", reports.exceptions_csv(decisions))
    add_text(edit tree, "private/discards.csv", reports.discards_csv(job.contest, decisions))
    add_text(edit tree, "private/held.csv", reports.held_csv(job.contest, decisions))
    add_text(edit tree, "private/decisions.csv", reports.decisions_csv(job, decisions))
  })
}
