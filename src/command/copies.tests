// Ballots that share an identifier.
import server/scenarios { run_command, write_file }
import ../main {
  expect_refusal, lines_of, run_with_rulings, with_tool, write_ballots, write_rulings,
  write_small_contest,
}

test "a ruling says which copy of a double vote counts" with scenarios {
  with_tool(() => {
    write_small_contest()
    write_ballots("""
      paper,M1,A,x../.x./...
      paper,M2,A,x../.../...
      paper,M3,A,x../.../...
      online,M1,B,x./.x/..
      online,M4,B,../../..
      online,M4,B,x./../..
      """)
    write_file(
      "rulings.csv",
      """
        ballot,action,batch,entered_grid,by
        M1,count,online,,RO
        M4,count,,x./../..,RO
        """,
    )
    outcome = run_with_rulings()
    expect outcome.exit_code == 0
    expect outcome.stdout.lines()[1..] == [
      "paper               3         2      0        1     0",
      "online              3         2      0        1     0",
      "all batches         6         4      0        2     0",
    ]
    expect lines_of("out/rules.csv").last_items(3).map(line => line.cut_last(',').0)
      == ["reviewer_grid,,0,0,0,0,0,0", "superseded,,2,0,0,2,0,2", "ruling,,2,2,0,0,0,0"]
    expect lines_of("out/private/exceptions.csv")[1..] == [
      "paper,M1,invalid,superseded", "online,M1,exported,ruling", "online,M4,invalid,superseded",
      "online,M4,exported,ruling",
    ]
    expect lines_of("out/private/discards.csv")[1..]
      == ["paper,M1,1,1,Ann,superseded", "paper,M1,2,2,Bo,superseded"]
  })
}

test "with no count, a lone copy in the earliest preferred batch stands" with scenarios {
  with_tool(() => {
    write_small_contest(["online", "post"])
    write_ballots("""
      hall,M1,A,x../.../...
      hall,M2,A,x../.../...
      hall,M4,A,x../.../...
      post,M1,A,.x./x../...
      post,M3,A,x../.../...
      post,M4,A,.../x../...
      online,M1,B,../../..
      online,M2,B,x./../..
      online,M3,B,x./../..
      online,M3,B,../x./..
      """)
    write_file(
      "rulings.csv",
      """
        ballot,action,batch,by
        M2,count,hall,RO
        """,
    )
    outcome = run_with_rulings()
    expect outcome.exit_code == 1
    expect outcome.stdout.lines()[1..] == [
      "hall                3         1      0        2     0",
      "post                3         1      0        1     1",
      "online              4         0      1        1     2",
      "all batches        10         2      1        4     3",
    ]
  })
}

test "a preferred copy is held for its corrections, and others can be voided" with scenarios {
  with_tool(() => {
    write_small_contest(["online"])
    write_ballots("""
      hall,M1,A,x../.?./...
      hall,M2,A,x../.../...
      online,M1,B,x./../..
      online,M2,B,x./.?/..
      north,M3,A,x../.../...
      south,M3,A,x../.../...
      east,M4,A,x../.../...
      east,M4,A,.../x../...
      """)
    write_file(
      "corrections.csv",
      """
        ballot,action,row,rank
        M1,mark,2,2
        M2,mark,2,2
        """,
    )
    write_file(
      "rulings.csv",
      """
        ballot,action,batch,entered_grid,row,rank,by
        M2,mark,online,,2,2,RO
        M3,invalid,north,,,,RO
        M4,count,,x../.../...,,,RO
        M4,count,,.../x../...,,,RO
        """,
    )
    outcome = run_with_rulings("--corrections corrections.csv")
    expect outcome.exit_code == 1
    expect outcome.stdout.lines()[1..] == [
      "hall                2         0      0        2     0",
      "online              2         1      0        0     1",
      "north               1         0      0        1     0",
      "south               1         0      0        0     1",
      "east                2         0      0        0     2",
      "all batches         8         1      0        3     4",
    ]
  })
}

test "a preferred batch has to be named by a ballot or the manifest" with scenarios {
  with_tool(() => {
    write_small_contest(["hall", "post"])
    write_ballots("hall,M1,A,x../.../...")
    write_file("manifest.csv", "batch,received\nhall,1\npost,0\n")
    expect_refusal(
      run_command("contest.json ballots.csv --out out"),
      `contest.json: preferred_batches has "post", which isn't a batch`,
    )
    expect run_command("contest.json ballots.csv --manifest manifest.csv --out out").exit_code == 0
  })
}

test "a misspelled preferred batch doesn't let the next one's copy stand" with scenarios {
  with_tool(() => {
    write_small_contest(["onlin", "post"])
    write_ballots("online,1,A,x../.../...\npost,1,A,.../x../...")
    expect_refusal(
      run_command("contest.json ballots.csv --out out"),
      `contest.json: preferred_batches has "onlin", which isn't a batch`,
    )
  })
}

test "voiding just one of two copies that are alike stops the run" with scenarios {
  with_tool(() => {
    write_ballots("p,1,web,x../.../...\np,1,web,x../.../...")
    write_rulings("""
      p,1,web,x../.../...,duplicate_id,,,,{each(",,,", "count,,,RO")}
      p,1,web,x../.../...,duplicate_id,,,,invalid,,,RO
      """)
    expect_refusal(
      run_with_rulings(),
      `rulings.csv: line 3: "1" has 2 copies that are alike, and invalid would void them all. `
        + "Give each an invalid row in this file, or rule count alone to keep one copy",
    )
  })
}

test "alike copies, a quoted note and a spaced heading are accepted with sound rulings"
    with scenarios {
  with_tool(() => {
    write_file(
      "ballots.csv",
      """
        batch,ballot\u{a0},layout,grid,action
        north,1,web,x../.../...,
        north,1,web,x../.../...,
        south,2,web,.../x../...,"torn, ""taped"\"\"
        south,2,web,.../x../...,
        east,3,A,?.../..../..../....,
        west,4,web,?../.../...,
        """,
    )
    write_file("corrections.csv", "ballot,action,layout\n3,layout,B\n")
    write_rulings("""
      north,1,web,x../.../...,duplicate_id,,,,invalid,,,RO
      north,1,web,x../.../...,duplicate_id,,,,invalid,,,RO
      south,2,web,.../x../...,duplicate_id,,,,count,,,RO
      south,2,web,.../x../...,duplicate_id,,,,,,,
      east,3,A,?.../..../..../....,unclear_mark,Chloé Martin,1,1,mark,,,RO
      west,4,web,?../.../...,unclear_mark,,1,1,erase,,,RO
      """)
    outcome = run_with_rulings("--corrections corrections.csv")
    expect outcome.exit_code == 0
    expect outcome.stdout.lines()[1..] == [
      "north               2         0      0        2     0",
      "south               2         1      0        1     0",
      "east                1         1      0        0     0",
      "west                1         0      1        0     0",
      "all batches         6         2      1        3     0",
    ]
  })
}
