// How corrections and rulings change a ballot, and what decisions.csv says of them.
import server/scenarios { run_command, write_file }
import ../main {
  expect_refusal, lines_of, rows_of, run_with_rulings, with_tool, write_ballots,
  write_small_contest,
}

test "corrections from several files are applied and accounted for" with scenarios {
  with_tool(() => {
    write_file("more.csv", "ballot,action,row,rank\nN-005,mark,1,1\n")
    expect_refusal(
      run_command("contest.json online.csv --corrections more.csv --out out"),
      `more.csv: line 2: there's no ballot "N-005"`,
    )

    _ = run_command(
      "contest.json paper.csv --corrections corrections.csv --corrections more.csv -o out"
    )
    expect lines_of("out/reconciliation.csv")[1..3]
      == ["north,6,6,0,0,0,0,14,1,12,3,0", "south,5,4,0,0,1,0,12,0,6,3,3"]
    expect lines_of("out/private/discards.csv").has("south,S-001,2,1,Ben Lindqvist,reviewer_erase")
  })
}

test "rulings settle disputes between reviewers" with scenarios {
  with_tool(() => {
    write_small_contest()
    write_ballots("""
      one,N1,A,x../?../...
      two,N2,A,x../x../...
      three,N3,A,?../.../...
      four,N4,A,x../.../...
      five,N5,Z,x./.x/..
      """)
    write_file(
      "corrections.csv",
      """
        ballot,action,row,rank,layout,reviewer
        N1,mark,2,1,,JK
        N1,erase,2,1,,LM
        N2,hold,,,,JK
        N2,erase,2,1,,LM
        N3,invalid,,,,JK
        N4,hold,,,,JK
        N5,layout,,,A,JK
        N5,layout,,,B,LM
        """,
    )
    write_file(
      "rulings.csv",
      """
        ballot,action,row,rank,layout,by
        N1,erase,2,1,,RO
        N2,count,,,,RO
        N3,mark,1,1,,RO
        N4,invalid,,,,RO
        N5,layout,,,B,RO
        """,
    )
    outcome = run_with_rulings("--corrections corrections.csv")
    expect outcome.exit_code == 1
    expect outcome.stdout.lines()[1..] == [
      "one                 1         1      0        0     0",
      "two                 1         1      0        0     0",
      "three               1         0      0        0     1",
      "four                1         0      0        1     0",
      "five                1         1      0        0     0",
      "all batches         5         3      0        1     1",
    ]
  })
}

test "a ruling that nobody signed, or that could mean either copy, stops the run" with scenarios {
  (row, message) = each(
    ("M2,invalid,", "by is empty"),
    ("M1,count,RO", `copies of "M1" differ, so say which by batch, entered_layout or entered_grid`),
  )
  with_tool(() => {
    write_small_contest()
    write_ballots("""
      paper,M1,A,x../.../...
      paper,M2,A,x../.../...
      online,M1,B,x./../..
      """)
    write_file("rulings.csv", "ballot,action,by\n{row}\n")
    expect_refusal(run_with_rulings(), "rulings.csv: line 2: {message}")
  })
}

test "a ruling replaces a grid, and the marks of both are accounted for" with scenarios {
  with_tool(() => {
    write_small_contest()
    write_ballots("""
      one,G1,A,x../.x
      two,G2,A,x../.../...
      three,G3,A,x../.x
      four,G4,A,?../...
      five,G5,A,x.
      six,G6,A,x..
      """)
    write_file(
      "corrections.csv",
      """
        ballot,action,row,rank
        G1,mark,9,9
        """,
    )
    write_file(
      "rulings.csv",
      """
        ballot,action,row,rank,layout,grid,by
        G1,grid,,,,x../.../.X.,RO
        G2,grid,,,,x../...,RO
        G3,grid,,,,x../.x./...,RO
        G3,mark,1,1,,,RO
        G4,grid,,,,.../.../...,RO
        G5,grid,,,,x./../.x,RO
        G5,layout,,,B,,RO
        G6,grid,,,,x../x../...,RO
        """,
    )
    outcome = run_with_rulings("--corrections corrections.csv")
    expect outcome.exit_code == 1
    expect outcome.stdout.lines()[1..] == [
      "one                 1         1      0        0     0",
      "two                 1         0      0        0     1",
      "three               1         0      0        0     1",
      "four                1         0      1        0     0",
      "five                1         1      0        0     0",
      "six                 1         0      0        1     0",
      "all batches         6         2      1        1     2",
    ]
    expect lines_of("out/reconciliation.csv").last() == "all batches,6,2,1,1,2,0,8,3,4,4,3"
    expect lines_of("out/private/discards.csv")[1..] == [
      "one,G1,2,2,Bo,reviewer_grid", "four,G4,1,1,Ann,reviewer_grid", "six,G6,1,1,Ann,tie",
      "six,G6,2,1,Bo,tie",
    ]
  })
}

test "decisions.csv says what became of every correction and ruling" with scenarios {
  with_tool(() => {
    write_small_contest()
    named = "a,1 a,2 a,3 b,3 a,4 b,4 a,5 a,5".words()
    write_ballots(named.map(start => "{start},A,x../.../...").join("\n"))
    write_file(
      "corrections.csv",
      """
        ballot,action,row,rank,reviewer
        1,hold,,,JK
        1,MARK,2,2,JK
        1,mark,2,2,

        2,hold,,,LM
        2,erase,1,1,LM
        3,hold,,,JK
        3,mark,2,2,JK
        4,hold,,,JK
        """,
    )
    write_file("first.csv", "ballot,action,by\n1,count,Deputy\n")
    write_file(
      "rulings.csv",
      """
        ballot,batch,action,layout,by
        2,,layout,A,RO
        2,,,,
        3,a,invalid,,RO
        3,b,count,,RO
        4,a,invalid,,RO
        5,,count,,RO
        """,
    )
    _ = run_with_rulings("--rulings first.csv --corrections corrections.csv")
    expect rows_of("out/private/decisions.csv") == [
      "file,line,ballot,action,by,status",
      "corrections.csv,2,1,hold,JK,overruled",
      "corrections.csv,3,1,mark,JK,applied",
      "corrections.csv,4,1,mark,,applied",
      "corrections.csv,6,2,hold,LM,applied",
      "corrections.csv,7,2,erase,LM,unused",
      "corrections.csv,8,3,hold,JK,overruled",
      "corrections.csv,9,3,mark,JK,unused",
      "corrections.csv,10,4,hold,JK,unused",
      "first.csv,2,1,count,Deputy,applied",
      "rulings.csv,2,2,layout,RO,unused",
      "rulings.csv,4,3,invalid,RO,unused",
      "rulings.csv,5,3,count,RO,unused",
      "rulings.csv,6,4,invalid,RO,applied",
      "rulings.csv,7,5,count,RO,applied",
    ]
  })
}

test "the README's limits on erase, later rulings, batches and spaces are as it says"
    with scenarios {
  with_tool(() => {
    write_ballots("""
      erase,1,web,x../.../...
      grid,2,web,x../.../...
      later,3,web,?../.../...
      batch,4,web,x../.../...
      spaces,5,web,x . ./. x ./. . .
      """)
    write_file(
      "corrections.csv",
      "batch,ballot,action,row,rank\n,1,mark,2,2\n,2,mark,2,2\nelsewhere,4,invalid,,\n",
    )
    write_file(
      "first.csv",
      """
        ballot,action,row,rank,grid,by
        1,erase,2,2,,RO
        2,grid,,,x../.../...,RO
        3,mark,1,1,,RO
        """,
    )
    write_file("rulings.csv", "ballot,action,by\n3,invalid,RO\n")
    outcome = run_with_rulings("--corrections corrections.csv --rulings first.csv")
    expect outcome.exit_code == 1
    expect outcome.stdout.lines().last() == "all batches         5         1      0        1     3"
    expect rows_of("out/private/exceptions.csv")[1..] == [
      "erase,1,held,correction_misfit ruling",
      "grid,2,exported,reviewer_grid ruling",
      "later,3,held,corrections_conflict ruling",
      "batch,4,invalid,reviewer_invalid",
      "spaces,5,held,wrong_shape",
    ]
  })
}
