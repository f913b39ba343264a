// The folder of results, and what goes in each of its files.
import file_trees
import system
import ./contest { Candidate, Contest }
import ./rankings { Group }
import ./reconciliation { Reconciliation }
import ./reports
import ./settling { Decision }

fn exported_groups(decisions: [Decision]) -> List<Group> {
  claim result.sum(each => each.ballots)
    == decisions.count(each => each.verdict.outcome == :exported)
  claim every group in result {
    group.ballots == decisions.count(
      each => each.verdict.outcome == :exported and each.ranking == group.ranking
    )
  }

  // Nothing about a ballot but its ranking reaches the groups.
  claim result == rankings.group(
    decisions.filter(each => each.verdict.outcome == :exported).map(each => each.ranking)
  )

  var exported = List<List<Candidate>>()
  for at, decision in decisions {
    invariant exported
      == decisions[..at].filter(each => each.verdict.outcome == :exported).map(each => each.ranking)
    invariant every ranking: List<Candidate> {
      exported.count_of(ranking) == decisions[..at].count(
        each => each.verdict.outcome == :exported and each.ranking == ranking
      )
    }

    if decision.verdict.outcome is :exported { exported.push(decision.ranking) }
  }

  rankings.group(exported)
}

// The folder appears whole or not at all, and never replaces one that has anything in it.
pub fn save(folder: Path, contest: Contest, decisions: [Decision], counts: Reconciliation) {
  groups = exported_groups(decisions)
  options = system.TreeOptions { max_total_bytes: Size.largest(), allow_empty_target: true }
  file_trees.save_tree_with(folder, options, tree => {
    tree.add_file("rankings.csv", add => add(rankings.to_csv(contest, groups)))
    tree.add_file("rankings.blt", add => add(rankings.to_blt(contest, groups)))
    tree.add_file("reconciliation.csv", add => add(reports.batches_csv(counts)))
    tree.add_file("rules.csv", add => add(reports.rules_csv(contest.rules, decisions)))

    // Only these files name ballots, so the others can be shared.
    tree.add_folder("private")
    tree.add_file("private/exceptions.csv", add => add(reports.exceptions_csv(decisions)))
    tree.add_file("private/discards.csv", add => add(reports.discards_csv(contest, decisions)))
  })
}
