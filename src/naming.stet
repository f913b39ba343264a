// The candidate that a ruling on a box names, who has to be the one that's printed beside it.
import csv
import ./contest { Contest }
import ./rulings { Ruling }
import ./settling { Decision }

// However its `candidate` is read, the ruling doesn't change the box of someone else.
pub spec fn changes_only_named_box(contest: Contest, ruling: Ruling, decision: Decision) -> Bool {
  if not decision.is_corrected or ruling.candidate == "" { return true }
  (:mark(box) | :erase(box)) = ruling.entry.change else return true
  printed = contest.printed_name(decision.layout, box.row) else return true
  spec readings = [ruling.candidate, csv.unescape_formula(ruling.candidate)]
  readings.has(printed)
    and every name in contest.names { name == printed or not readings.has(name) }
}
