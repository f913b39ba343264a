// The candidate that a ruling on a box names, who has to be the one that's printed beside it.
import csv
import ./contest { Contest }
import ./input { mistake_at }
import ./rulings { Ruling }
import ./settling { Decision }

// However its `candidate` is read, the ruling doesn't change the box of someone else.
pub spec fn changes_only_named_box(contest: Contest, ruling: Ruling, decision: Decision) -> Bool {
  if decision.is_set_aside or ruling.candidate == "" { return true }
  (:mark(box) | :erase(box)) = ruling.entry.change else return true
  printed = contest.printed_name(decision.layout, box.row) else return true
  spec readings = [ruling.candidate, csv.unescape_formula(ruling.candidate)]
  readings.has(printed)
    and every name in contest.names { name == printed or not readings.has(name) }
}

// Says what's wrong with a ruling's `candidate`, if anything.
fn problem_with(contest: Contest, ruling: Ruling, decision: Decision) -> Text? {
  claim (result is none) == changes_only_named_box(contest, ruling, decision)

  if decision.is_set_aside or ruling.candidate.is_empty() { return none }
  (:mark(box) | :erase(box)) = ruling.entry.change else return none

  // If the layout is unknown or has no such row, the box is nobody's, and its ballot is held.
  printed = try contest.printed_name(decision.layout, box.row)

  // held.csv may have given the name a ' to stop it running as a formula.
  (written, unescaped) = (ruling.candidate, csv.unescape_formula(ruling.candidate))
  if printed != written and printed != unescaped {
    return "candidate is \"{written}\", but row {box.row} prints \"{printed}\""
  }

  if contest.names.any(name => name != printed and (name == written or name == unescaped)) {
    return "candidate could mean \"{written}\" or \"{unescaped}\""
  }

  none
}

// This needs the ballots to be settled, since any file may change a layout or hold a ballot.
pub fn check(contest: Contest, rulings: [Ruling], decisions: [Decision]) {
  claim succeeds == every ruling in rulings {
    decisions.get(ruling.first_match) is some(decision)
      and changes_only_named_box(contest, ruling, decision)
  }

  for ruling in rulings {
    if problem_with(contest, ruling, decisions[ruling.first_match]) is some(message) {
      fail mistake_at(ruling.entry.line, message).in_file(ruling.entry.file)
    }
  }
}
