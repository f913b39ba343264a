// The option --max-choices.
import server/scenarios { CommandResult, run_command, write_file }
import ../main { expect_refusal, lines_of, with_tool, write_ballots }

// Dee has withdrawn.
fn write_four_way_contest(tie: Str = "invalid") {
  write_file(
    "contest.json",
    """
      \{"title": "Leader", "candidates": ["Ann", "Bo", "Cy", "Dee"], "withdrawn": ["Dee"],
       "layouts": \{"A": \{"ranks": 4, "rows": ["Ann", "Bo", "Cy", "Dee"]}},
       "rules": \{"tie": "{tie}", "skipped_rank": "skip", "repeated_name": "skip",
                  "withdrawal": "skip"}}
      """,
  )
}

fn run_with_limit(limit: Str) -> CommandResult {
  run_command("contest.json ballots.csv --max-choices {limit} --out out")
}

test "rankings that become the same form one group, sorted by its new count" with scenarios {
  with_tool(() => {
    write_four_way_contest()
    write_ballots("""
      b,1,A,x.../..../..../....
      b,2,A,x.../..../..../....
      b,3,A,.x../..x./x.../....
      b,4,A,..../.x../x.../....
      b,5,A,..../..../x.../....
      b,6,A,.x../x.../..../....
      b,7,A,..../x.../.x../....
      """)
    expect run_with_limit("1").exit_code == 0
    expect lines_of("out/rankings.csv") == ["ballots,choice_1", "3,Cy", "2,Ann", "2,Bo"]
    expect lines_of("out/rankings.blt")
      == ["4 1", "-4", "3 3 0", "2 1 0", "2 2 0", "0", `"Ann"`, `"Bo"`, `"Cy"`, `"Dee"`, `"Leader"`]
  })
}

test "every report accounts for the marks that the limit cuts off" with scenarios {
  with_tool(() => {
    write_four_way_contest()
    write_ballots("b,1,A,...x/..x./.x../x...\nb,2,A,..../.x../x.../....")
    expect run_with_limit("2").exit_code == 0
    expect lines_of("out/rankings.csv")[1..] == ["2,Cy,Bo"]
    expect lines_of("out/reconciliation.csv").last() == "all batches,2,2,0,0,0,0,6,0,4,2,0"
    expect lines_of("out/rules.csv").last_items(2).map(line => line.cut_last(',').0)
      == ["ruling,,0,0,0,0,0,0", "max_choices,,1,1,0,0,0,1"]
    expect lines_of("out/private/exceptions.csv")[1..] == ["b,1,exported,withdrawal max_choices"]
    expect lines_of("out/private/discards.csv")[1..]
      == ["b,1,4,1,Dee,withdrawal", "b,1,1,4,Ann,max_choices"]
  })
}

test "rankings within the limit are whole, and are padded to its columns" with scenarios {
  with_tool(() => {
    write_four_way_contest()
    write_ballots("""
      paper,M1,A,x.../.x../..../....
      paper,M2,A,..../..../..../....
      online,M3,A,..../..../x.../....
      """)
    outcome = run_with_limit(each("2", "02"))
    expect outcome.exit_code == 0
    expect outcome.stdout.lines()[1..] == [
      "paper               2         1      1        0     0",
      "online              1         1      0        0     0",
      "all batches         3         2      1        0     0",
    ]
    expect lines_of("out/rankings.csv") == ["ballots,choice_1,choice_2", "1,Ann,Bo", "1,Cy,"]
    expect lines_of("out/rules.csv").any(line => line.starts_with("max_choices,,0,0,0,0,0,0,"))
  })
}

test "the limit counts preferences, and not printed ranks" with scenarios {
  with_tool(() => {
    write_four_way_contest()
    write_ballots("""
      paper,M1,A,..../.x../..../x...
      paper,M2,A,..../..../...x/....
      paper,M3,A,xx../..../..../....
      paper,M4,A,..../..../..../x...
      """)
    outcome = run_with_limit("1")
    expect outcome.exit_code == 0
    expect outcome.stdout.lines()[1..] == [
      "paper               4         3      0        1     0",
      "all batches         4         3      0        1     0",
    ]
    expect lines_of("out/rankings.csv")[1..] == ["1,Ann", "1,Bo", "1,Cy"]
  })
}

test "a fault below the limit still voids or holds its ballot" with scenarios {
  with_tool(() => {
    write_four_way_contest()
    write_ballots("""
      paper,M1,A,x.../..x./..x./....
      paper,M2,A,x.../.x../...?/....
      online,M3,A,x.../..../..../....
      """)
    outcome = run_with_limit("1")
    expect outcome.exit_code == 1
    expect outcome.stdout.lines()[1..] == [
      "paper               2         0      0        1     1",
      "online              1         1      0        0     0",
      "all batches         3         1      0        1     1",
    ]
  })
}

test "a ballot is still held if the rules' order matters only below the limit" with scenarios {
  with_tool(() => {
    write_four_way_contest(tie: "stop")
    write_ballots("paper,M1,A,x.../.x../..../.x..\npaper,M2,A,x.../.x../.x../....")
    outcome = run_with_limit("1")
    expect outcome.exit_code == 1
    expect outcome.stdout.lines()[1..] == [
      "paper               2         1      0        0     1",
      "all batches         2         1      0        0     1",
    ]
  })
}

test "a limit above the candidates who are standing adds no column, however large" with scenarios {
  with_tool(() => {
    write_four_way_contest()
    write_ballots("paper,M1,A,x.../.x../..x./...x\nonline,M2,A,..x./.x../x.../....")
    outcome = run_with_limit(each("4", "99", "99999999999999999999999"))
    expect outcome.exit_code == 0
    expect outcome.stdout.lines()[1..] == [
      "paper               1         1      0        0     0",
      "online              1         1      0        0     0",
      "all batches         2         2      0        0     0",
    ]
    expect lines_of("out/rankings.csv")
      == ["ballots,choice_1,choice_2,choice_3", "1,Ann,Bo,Cy", "1,Cy,Bo,Ann"]
  })
}

test "a limit that isn't a whole number from 1, or a second one, is refused" with scenarios {
  with_tool(() => {
    write_four_way_contest()
    write_ballots("paper,M1,A,x.../.x../..../....")
    for limit in ["0", "2.5", "-1", "+2", "1e3", "two"] {
      expect_refusal(
        run_with_limit(limit),
        "--max-choices must be a whole number from 1 (see --help)",
      )
    }

    expect_refusal(
      run_with_limit("2 --max-choices 3"),
      "--max-choices was given twice (see --help)",
    )
  })
}
