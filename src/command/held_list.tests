// held.csv, and its use as a file of rulings.
import server/scenarios { run_command, write_file }
import ../main {
  held_header, rows_of, run_with_rulings, with_tool, write_ballots, write_rulings,
  write_small_contest,
}

test "held.csv, filled in, works as a rulings file, and then lists what's left" with scenarios {
  with_tool(() => {
    write_small_contest()
    write_ballots("""
      paper,D1,A,x../.../...
      paper,D1,A,x../.../...
      paper,U1,A,?../.?./...
      online,-7f,B,x./.?/..
      """)
    write_rulings("""
      paper,D1,A,x../.../...,duplicate_id,,,,count,,,RO
      paper,D1,A,x../.../...,duplicate_id,,,,,,,
      paper,U1,A,?../.?./...,unclear_mark,Ann,1,1,mark,,,RO
      paper,U1,A,?../.?./...,unclear_mark,Bo,2,2,,,,
      online,'-7f,B,x./.?/..,unclear_mark,Bo,2,2,erase,,,RO
      """)
    outcome = run_with_rulings()
    expect outcome.exit_code == 1
    expect outcome.stdout.lines()[1..] == [
      "paper               3         1      0        1     1",
      "online              1         1      0        0     0",
      "all batches         4         2      0        1     1",
    ]
    expect rows_of("out/private/held.csv")[1..]
      == ["paper,U1,A,?../.?./...,unclear_mark,Bo,2,2,,,,"]

    _ = run_command("contest.json ballots.csv --out before")
    expect rows_of("before/private/held.csv") == [
      held_header,
      "paper,D1,A,x../.../...,duplicate_id,,,,,,,",
      "paper,D1,A,x../.../...,duplicate_id,,,,,,,",
      "paper,U1,A,?../.?./...,unclear_mark,Ann,1,1,,,,",
      "paper,U1,A,?../.?./...,unclear_mark,Bo,2,2,,,,",
      "online,'-7f,B,x./.?/..,unclear_mark,Bo,2,2,,,,",
    ]
  })
}

test "held.csv gives what was entered, but the reason and candidate after corrections"
    with scenarios {
  with_tool(() => {
    write_small_contest()
    write_ballots("b,1,Z,?./../..\nb,2,A,?\nb,3,A,?../.../...")
    write_file("corrections.csv", "ballot,action,layout\n1,layout,B\n3,hold,\n")
    _ = run_command("contest.json ballots.csv --corrections corrections.csv --out out")
    expect rows_of("out/private/held.csv")[1..] == [
      "b,1,Z,?./../..,unclear_mark,Cy,1,1,,,,",
      "b,2,A,?,wrong_shape,,,,,,,",
      "b,3,A,?../.../...,reviewer_hold,,,,,,,",
    ]
  })
}
