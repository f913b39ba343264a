// What any CSV file can get wrong: bad rows, stray quotes and misplaced headers.
import server/scenarios { read_file, run_command, write_file }
import ../main {
  ballot_header, expect_refusal, lines_of, online, paper, run_with_rulings, with_tool,
  write_ballots, write_rulings,
}

test "a bad input file is named, and nothing is written" with scenarios {
  with_tool(() => {
    write_ballots("north,,A,x", "bad.csv")
    expect_refusal(
      run_command("contest.json paper.csv bad.csv --out out"),
      "bad.csv: line 2: ballot is empty",
    )
    expect_refusal(
      run_command("contest.json gone.csv --out out"),
      "gone.csv: no such file or folder",
    )
    expect run_command("contest.json --out out").exit_code == 2
    expect read_file("out/rankings.csv") is none
  })
}

const line_break_message = "a cell has a line break, so a stray quote may be hiding rows"

test "ditto marks in a column of notes hide no ballot, correction or batch" with scenarios {
  (option, text) = each(
    ("", "{ballot_header},note\nb,1,web,x../.../...,\"\nb,2,web,.../x../...,\"\n"),
    ("--corrections", "ballot,action,row,rank,note\nW-91bc,erase,1,2,\"\nW-c204,erase,1,1,\"\n"),
    ("--manifest", "batch,received,note\nonline,3,\"\nlost,200,\"\n"),
  )
  with_tool(() => {
    write_file("ditto.csv", text)
    expect_refusal(
      run_command("contest.json online.csv {option} ditto.csv --out out"),
      "ditto.csv: line 2: {line_break_message}",
    )
  })
}

test "a stray quote in the header hides no ballot" with scenarios {
  with_tool(() => {
    write_file(
      "ballots.csv",
      """
        {ballot_header},"note
        p,1,web,x../.../...,torn
        p,2,web,x../.../...,"
        p,3,web,.../x../...,
        """,
    )
    expect_refusal(
      run_command("contest.json ballots.csv --out out"),
      "ballots.csv: line 1: {line_break_message}",
    )
  })
}

test "a stray quote in a short row hides no correction or ruling" with scenarios {
  (option, text) = each(
    ("--corrections", "ballot,action,note,row,rank\n1,invalid,\"\n2,invalid,\",,\n"),
    ("--rulings", "ballot,action,by,note,row,rank\n1,invalid,RO,\"\n2,invalid,RO,\",,\n"),
  )
  with_tool(() => {
    write_ballots("p,1,web,x../.../...\np,2,web,.../x../...")
    write_file("ditto.csv", text)
    expect_refusal(
      run_command("contest.json ballots.csv {option} ditto.csv --out out"),
      "ditto.csv: line 2: {line_break_message}",
    )
  })
}

test "the header of a file that was joined to another isn't a ballot" with scenarios {
  second = each(online, "ballot,batch,layout,grid\nW-7f3a,online,web,x../.../...\n")
  with_tool(() => {
    write_file("joined.csv", paper + second)
    expect_refusal(
      run_command("contest.json joined.csv --out out"),
      "joined.csv: line 13: this is a second header",
    )
  })
}

test "a no-break space hides neither a column nor a second header" with scenarios {
  with_tool(() => {
    write_ballots("p,1,web,x../.x./...")
    write_file("rulings.csv", "ballot,batch\u{a0},action,by\n1,q,invalid,RO\n")
    expect_refusal(run_with_rulings(), `rulings.csv: line 2: this matches no ballot "1"`)

    write_ballots("p,1,web,x../.../...\nballot\u{a0},batch,layout,grid\n1,q,web,x../.../...")
    expect_refusal(
      run_command("contest.json ballots.csv --out out"),
      "ballots.csv: line 3: this is a second header",
    )
  })
}

test "a second file after --rulings isn't taken for ballots" with scenarios {
  with_tool(() => {
    write_ballots("p,1,web,x../.x./...\np,1,web,.../x../...")
    write_rulings("p,1,web,x../.x./...,duplicate_id,,,,count,,,RO", "held1.csv")
    write_rulings("p,1,web,x../.x./...,duplicate_id,,2,2,erase,,,RO", "held2.csv")
    expect_refusal(
      run_command("contest.json ballots.csv --rulings held1.csv held2.csv --out out"),
      "held2.csv: line 1: these are rulings, and each file of rulings needs its own --rulings",
    )

    _ = run_command("contest.json ballots.csv --rulings held1.csv --rulings held2.csv --out out")
    expect lines_of("out/rankings.csv")[1..] == ["1,Ben Lindqvist,,"]
  })
}

test "rulings that were joined below ballots aren't taken for ballots" with scenarios {
  with_tool(() => {
    write_ballots("p,1,web,x../.../...\nballot,action,batch,by\n1,invalid,p,RO")
    expect_refusal(
      run_command("contest.json ballots.csv --out out"),
      "ballots.csv: line 3: these are rulings, and each file of rulings needs its own --rulings",
    )
  })
}
