// Helpers for the tests in command/, which run the real main on a simulated machine. Each file
// there has one subject.
import csv
import json
import server/scenarios { CommandResult, read_file, run_command, write_file }
import ./samples { contest_json }

pub const paper: Str = embed "../example/paper.csv"
pub const online: Str = embed "../example/online.csv"
const example_corrections: Str = embed "../example/corrections.csv"

pub fn with_tool(scene: fn()) {
  scenarios.run(main, autostart: false, () => {
    write_file("contest.json", contest_json)
    write_file("paper.csv", paper)
    write_file("online.csv", online)
    write_file("corrections.csv", example_corrections)
    scene()
  })
}

pub fn lines_of(path: Str) -> List<Text> {
  text = read_file(path) else panic("the file was written")
  text.trim_prefix("\u{feff}").lines().map(line => copy line)
}

// Leaves out the quotes that a spreadsheet's rows get when a cell starts with a symbol.
pub fn rows_of(path: Str) -> List<Text> {
  csv.rows(lines_of(path).join("\n"), ',').map(row => row.join(","))
}

pub fn write_small_contest(preferred: List<Text> = []) {
  more: Text = if preferred.is_empty() {
    ""
  } else {
    ", \"preferred_batches\": {json.encode(preferred)}"
  }

  write_file(
    "contest.json",
    """
      \{"title": "Leader", "candidates": ["Ann", "Bo", "Cy"],
       "layouts": \{"A": \{"ranks": 3, "rows": ["Ann", "Bo", "Cy"]},
                    "B": \{"ranks": 2, "rows": ["Cy", "Bo", "Ann"]}},
       "rules": \{"tie": "invalid", "skipped_rank": "skip", "repeated_name": "skip"{more}}}
      """,
  )
}

pub const ballot_header = "batch,ballot,layout,grid"

pub const held_header =
  "batch,ballot,entered_layout,entered_grid,reason,candidate,row,rank,action,layout,grid,by"

pub fn write_ballots(rows: Str, file: Str = "ballots.csv") {
  write_file(file, "{ballot_header}\n{rows}\n")
}

// Takes the rows of a held.csv that has been filled in.
pub fn write_rulings(rows: Str, file: Str = "rulings.csv") {
  write_file(file, "\u{feff}{held_header}\n{rows}\n")
}

pub fn run_with_rulings(options: Str = "") -> CommandResult {
  run_command("contest.json ballots.csv {options} --rulings rulings.csv --out out")
}

// The run stopped with this message, and wrote no results.
pub fn expect_refusal(outcome: CommandResult, message: Str) {
  expect outcome == CommandResult { exit_code: 2, stderr: "ballot-grids: {message}\n" }
  expect read_file("out/rankings.csv") is none
}
