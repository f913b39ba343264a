// A ruling's `candidate`, who has to be the one that its row prints.
import json
import server/scenarios { run_command, write_file }
import ../main {
  expect_refusal, rows_of, run_with_rulings, with_tool, write_ballots, write_rulings,
}

test "a ruling for one candidate doesn't mark another's box" with scenarios {
  with_tool(() => {
    write_ballots("p,1,web,?../.../...")
    write_rulings("p,1,web,?../.../...,unclear_mark,Chloé Martin,1,1,mark,,,RO")
    expect_refusal(
      run_with_rulings(),
      `rulings.csv: line 2: candidate is "Chloé Martin", but row 1 prints "Ben Lindqvist"`,
    )
  })
}

const rows_of_a: List<Text> = ["Amara Okafor", "Ben Lindqvist", "Chloé Martin", "Dev Patel"]
const rows_of_b: List<Text> = ["Chloé Martin", "Dev Patel", "Ben Lindqvist", "Amara Okafor"]

test "a ruling on a box is applied just if it names whoever the final layout prints there"
    with scenarios {
  (action, row, candidate) = (each("mark", "erase"), each(1, 4), rows_of_a[each(0..4)])
  (correction, later_ruling, printed) = each(
    ("", "", rows_of_a[row - 1]),
    ("1,layout,B", "", rows_of_b[row - 1]),
    ("", "1,layout,B,RO", rows_of_b[row - 1]),
    ("1,layout,B", "1,layout,A,RO", rows_of_a[row - 1]),
  )
  with_tool(() => {
    write_ballots("p,1,A,?.../..../..../?...")
    write_file("corrections.csv", "ballot,action,layout\n{correction}")
    write_rulings("p,1,,,,{candidate},{row},1,{action},,,RO")
    write_file("later.csv", "ballot,action,layout,by\n{later_ruling}")
    outcome = run_command(
      "contest.json ballots.csv --corrections corrections.csv --rulings rulings.csv "
        + "--rulings later.csv --out out"
    )
    if candidate == printed {
      expect rows_of("out/private/decisions.csv").has("rulings.csv,2,1,{action},RO,applied")
    } else {
      expect_refusal(
        outcome,
        "rulings.csv: line 2: candidate is \"{candidate}\", but row {row} prints \"{printed}\"",
      )
    }
  })
}

test "candidate is checked only in a ruling that's applied to someone's box" with scenarios {
  (ballots, rulings, status) = each(
    ("p,1,web,?../.../...", "p,1,,,,,1,1,mark,,,RO", "mark,RO,applied"),
    ("p,1,web,?../.../...", "p,1,,,,Nobody,,,invalid,,,RO", "invalid,RO,applied"),
    ("p,1,web,?../.../...", "p,1,,,,Nobody,,,grid,,x../.../...,RO", "grid,RO,applied"),
    ("p,1,web,?../.../...", "p,1,,,,Nobody,1,2,erase,,,RO", "erase,RO,unused"),
    ("p,1,web,?../.../...\nq,1,A,x", "p,1,,,,Nobody,1,1,mark,,,RO", "mark,RO,unused"),
    ("p,1,Z,?../.../...", "p,1,,,,Nobody,1,1,mark,,,RO", "mark,RO,applied"),
    ("p,1,web,././././?", "p,1,,,,Nobody,5,1,mark,,,RO", "mark,RO,applied"),
  )
  with_tool(() => {
    write_ballots("{ballots}\np,2,web,?../.../...")
    write_file("corrections.csv", "ballot,action,row,rank,candidate\n2,mark,1,1,Dev Patel\n")
    write_rulings(rulings)
    _ = run_with_rulings("--corrections corrections.csv")
    expect rows_of("out/private/decisions.csv")[1..]
      == ["corrections.csv,2,2,mark,,applied", "rulings.csv,2,1,{status}"]
  })
}

test "names are compared exactly, but held.csv's ' can stay if it means one candidate"
    with scenarios {
  (candidate, row, message) = each(
    ("Ann", 1, ""),
    ("ann", 1, `candidate is "ann", but row 1 prints "Ann"`),
    ("'Ann", 1, `candidate is "'Ann", but row 1 prints "Ann"`),
    ("=Bo", 2, ""),
    ("'=Bo", 2, ""),
    ("-Cy", 3, ""),
    ("'-Cy", 3, `candidate could mean "'-Cy" or "-Cy"`),
    ("'-Cy", 4, `candidate could mean "'-Cy" or "-Cy"`),
    ("''-Cy", 4, ""),
  )
  with_tool(() => {
    names = json.encode(["Ann", "=Bo", "-Cy", "'-Cy"].map(name => copy name))
    write_file(
      "contest.json",
      """
        \{"title": "Leader", "candidates": {names},
         "layouts": \{"A": \{"ranks": 1, "rows": {names}}}}
        """,
    )
    write_ballots("p,1,A,./././.")
    write_rulings("p,1,,,,{candidate},{row},1,mark,,,RO")
    outcome = run_with_rulings()
    if message.is_empty() {
      expect outcome.exit_code == 0
    } else {
      expect_refusal(outcome, "rulings.csv: line 2: {message}")
    }
  })
}
