// The reports that people read.
import csv
import unicode
import ./reconciliation { Reconciliation, Tally }

const total_label = "all batches"
const ballot_columns: List<Text> = ["batch", "received", "exported", "blank", "invalid", "held"]

const mark_columns: List<Text> = [
  "marks_entered", "marks_exported", "marks_discarded", "marks_held",
]

// No cell can run as a formula, and the byte-order mark makes Excel show accents correctly.
fn spreadsheet(header: [Text], fill: fn(edit csv.Writer)) -> Text {
  var out = csv.Writer.for_people(',', line_ending: :lf)
  out.write_row(header)
  fill(edit out)
  "\u{feff}{out.take_text()}"
}

fn cells(counts: [Int]) -> List<Text> { counts.map(count => "{count}") }

fn ballot_cells(batch: Str, tally: Tally) -> List<Text> {
  [copy batch] + cells([tally.received, tally.exported, tally.blank, tally.invalid, tally.held])
}

fn mark_cells(tally: Tally) -> List<Text> {
  cells([tally.marks_entered, tally.marks_exported, tally.marks_discarded, tally.marks_held])
}

fn labeled_tallies(counts: Reconciliation) -> List<(Text, Tally)> {
  counts.batches.map((batch, tally) => (batch, tally)) + [(total_label, counts.total)]
}

pub fn batches_csv(counts: Reconciliation) -> Text {
  spreadsheet(ballot_columns + mark_columns, out => {
    for (batch, tally) in labeled_tallies(counts) {
      out.write_row(ballot_cells(batch, tally) + mark_cells(tally))
    }
  })
}

pub fn summary(counts: Reconciliation) -> Text {
  rows = labeled_tallies(counts).map(((batch, tally)) => ballot_cells(batch, tally))
  unicode.format_table([ballot_columns] + rows, [:left, :right, :right, :right, :right, :right])
}
