// The reports that people read.
import csv
import unicode
import ./contest { Contest }
import ./job { Job }
import ./reading { Fault, Rules }
import ./reconciliation { Reconciliation, Tally }
import ./settling { Decision }
import ./statuses
import ./verdict { Reason }

const total_label = "all batches"
const ballot_columns: List<Text> = ["batch", "received", "exported", "blank", "invalid", "held"]

const mark_columns: List<Text> = [
  "marks_entered", "marks_added", "marks_exported", "marks_discarded", "marks_held",
]

// No cell can run as a formula, and the byte-order mark makes Excel show accents correctly.
fn spreadsheet(header: [Text], fill: fn(edit csv.Writer)) -> Text {
  var out = csv.Writer.for_people(',', line_ending: :lf)
  out.write_row(header)
  fill(edit out)
  "\u{feff}{out.take_text()}"
}

fn cells(counts: [Int]) -> List<Text> { counts.map(count => "{count}") }

fn ballot_cells(tally: Tally) -> List<Text> {
  cells([tally.received, tally.exported, tally.blank, tally.invalid, tally.held])
}

fn mark_cells(tally: Tally) -> List<Text> {
  cells([
    tally.marks_entered,
    tally.marks_added,
    tally.marks_exported,
    tally.marks_discarded,
    tally.marks_held,
  ])
}

fn labeled_tallies(counts: Reconciliation) -> List<(Text, Tally)> {
  counts.batches.map((batch, tally) => (batch, tally)) + [(total_label, counts.total)]
}

pub fn batches_csv(counts: Reconciliation) -> Text {
  spreadsheet(ballot_columns + ["held_as_missing"] + mark_columns, out => {
    for (batch, tally) in labeled_tallies(counts) {
      out.write_row([batch] + ballot_cells(tally) + ["{tally.missing}"] + mark_cells(tally))
    }
  })
}

pub fn summary(counts: Reconciliation) -> Text {
  rows = labeled_tallies(counts).map(((batch, tally)) => [batch] + ballot_cells(tally))
  var text =
    unicode.format_table([ballot_columns] + rows, [:left, :right, :right, :right, :right, :right])
  if counts.total.missing > 0 {
    text.add("Held includes {counts.total.missing} received but never entered.\n")
  }

  text
}

fn contest_rule(rules: Rules, reason: Reason) -> Text {
  fault = Fault.all.first_where(each => each.reason == reason) else return ""
  if rules.action(fault) is some(action) { return action.name }
  if fault is :two_skipped_ranks { "as skipped_rank" } else { "not supplied" }
}

// A ballot is counted under every reason that affected it, so the rows can overlap.
pub fn rules_csv(job: Job, decisions: [Decision]) -> Text {
  header: List<Text> = [
    "reason", "contest_rule", "ballots", "exported", "blank", "invalid", "held", "marks_discarded",
    "meaning",
  ]
  spreadsheet(header, out => {
    for reason in Reason.all {
      if reason is :max_choices and job.max_choices is none { continue }
      effect = reconciliation.effect_of(reason, decisions)
      out.write_cell(reason.name)
      out.write_cell(contest_rule(job.contest.rules, reason))
      for cell in ballot_cells(effect.ballots) { out.write_cell(cell) }
      out.write_cell("{effect.marks_discarded}")
      out.write_cell(reason.meaning)
      out.end_row()
    }
  })
}

// Lists every ballot but those that were exported just as they were marked.
pub fn exceptions_csv(decisions: [Decision]) -> Text {
  spreadsheet(["batch", "ballot", "outcome", "reasons"], out => {
    for decision in decisions {
      found = decision.verdict
      if found.outcome is :exported and found.reasons.is_empty() { continue }
      reasons = found.reasons.map(reason => reason.name).join(" ")
      out.write_row([decision.ballot.batch, decision.ballot.id, found.outcome.name, reasons])
    }
  })
}

pub fn discards_csv(contest: Contest, decisions: [Decision]) -> Text {
  spreadsheet(["batch", "ballot", "row", "rank", "candidate", "reason"], out => {
    for decision in decisions {
      ballot = decision.ballot
      for discard in decision.verdict.discards {
        mark = discard.mark
        name = contest.printed_name(decision.layout, mark.row) else ""
        out.write_row([
          ballot.batch,
          ballot.id,
          "{mark.row}",
          "{mark.rank}",
          name,
          discard.reason.name,
        ])
      }
    }
  })
}

fn padded(row: [Text], width: Int) -> List<Text> { row + List.filled(width - row.size, "") }

// The last four columns are left for the returning officer, who makes this a rulings file.
pub fn held_csv(contest: Contest, decisions: [Decision]) -> Text {
  header: List<Text> = [
    "batch", "ballot", "entered_layout", "entered_grid", "reason", "candidate", "row", "rank",
    "action", "layout", "grid", "by",
  ]
  spreadsheet(header, out => {
    for decision in decisions {
      reason = decision.verdict.held_for else continue
      ballot = decision.ballot
      start: List<Text> = [ballot.batch, ballot.id, ballot.layout, ballot.grid, reason.name]
      if decision.unclear.is_empty() { out.write_row(padded(start, header.size)) }
      for box in decision.unclear {
        name = contest.printed_name(decision.layout, box.row) else panic("the grid fits its layout")
        out.write_row(padded(copy start + [name, "{box.row}", "{box.rank}"], header.size))
      }
    }
  })
}

pub fn decisions_csv(job: Job, decisions: [Decision]) -> Text {
  spreadsheet(["file", "line", "ballot", "action", "by", "status"], out => {
    statuses.for_each(job, decisions, (entry, status) => {
      line = "{entry.line}"
      out.write_row([entry.file, line, entry.ballot_id, entry.kind.name, entry.by, status.name])
    })
  })
}
