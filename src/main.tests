// These tests run the real main on a simulated machine.
import csv
import json
import server/scenarios {
  CommandResult, check_all_or_nothing, check_concurrent, read_file, run_command, write_file,
}
import ./samples { contest_json }

const paper: Str = embed "../example/paper.csv"
const online: Str = embed "../example/online.csv"
const reviews: Str = embed "../example/corrections.csv"

fn with_tool(scene: fn()) {
  scenarios.run(main, autostart: false, () => {
    write_file("contest.json", contest_json)
    write_file("paper.csv", paper)
    write_file("online.csv", online)
    write_file("corrections.csv", reviews)
    scene()
  })
}

fn lines_of(path: Str) -> List<Text> {
  text = read_file(path) else panic("the file was written")
  text.trim_prefix("\u{feff}").lines().map(line => copy line)
}

// Leaves out the quotes that a spreadsheet's rows get when a cell starts with a symbol.
fn rows_of(path: Str) -> List<Text> {
  csv.rows(lines_of(path).join("\n"), ',').map(row => row.join(","))
}

fn write_small_contest(preferred: List<Text> = []) {
  more: Text = if preferred.is_empty() {
    ""
  } else {
    ", \"preferred_batches\": {json.encode(preferred)}"
  }

  write_file(
    "contest.json",
    """
      \{"title": "Leader", "candidates": ["Ann", "Bo", "Cy"],
       "layouts": \{"A": \{"ranks": 3, "rows": ["Ann", "Bo", "Cy"]},
                    "B": \{"ranks": 2, "rows": ["Cy", "Bo", "Ann"]}},
       "rules": \{"tie": "invalid", "skipped_rank": "skip", "repeated_name": "skip"{more}}}
      """,
  )
}

const ballot_header = "batch,ballot,layout,grid"

const held_header =
  "batch,ballot,entered_layout,entered_grid,reason,candidate,row,rank,action,layout,grid,by"

fn write_ballots(rows: Str, file: Str = "ballots.csv") {
  write_file(file, "{ballot_header}\n{rows}\n")
}

// Takes the rows of a held.csv that has been filled in.
fn write_rulings(rows: Str, file: Str = "rulings.csv") {
  write_file(file, "\u{feff}{held_header}\n{rows}\n")
}

fn run_with_rulings(options: Str = "") -> CommandResult {
  run_command("contest.json ballots.csv {options} --rulings rulings.csv --out out")
}

// The run stopped with this message, and wrote no results.
fn expect_refusal(outcome: CommandResult, message: Str) {
  expect outcome == CommandResult { exit_code: 2, stderr: "ballot-grids: {message}\n" }
  expect read_file("out/rankings.csv") is none
}

test "paper and online ballots are grouped together" with scenarios {
  with_tool(() => {
    expect run_command("contest.json paper.csv online.csv --out out").exit_code == 1
    expect lines_of("out/rankings.csv") == [
      "ballots,choice_1,choice_2,choice_3",
      "3,Amara Okafor,Ben Lindqvist,Chloé Martin",
      "2,Ben Lindqvist,,",
      "2,Chloé Martin,Ben Lindqvist,",
      "1,Amara Okafor,,",
      "1,Amara Okafor,Chloé Martin,",
      "1,Ben Lindqvist,Amara Okafor,",
    ]
    expect lines_of("out/rankings.blt")[..3] == ["4 1", "-4", "3 1 2 3 0"]
  })
}

test "each batch is reconciled" with scenarios {
  with_tool(() => {
    expect run_command("contest.json paper.csv online.csv --out out").stdout.lines() == [
      "batch        received  exported  blank  invalid  held",
      "north               6         4      1        0     1",
      "south               5         3      0        1     1",
      "online              3         3      0        0     0",
      "all batches        14        10      1        1     2",
    ]
    expect lines_of("out/reconciliation.csv")[1..] == [
      "north,6,4,1,0,1,0,14,0,9,3,2",
      "south,5,3,0,1,1,0,12,0,5,4,3",
      "online,3,3,0,0,0,0,6,0,6,0,0",
      "all batches,14,10,1,1,2,0,32,0,20,7,5",
    ]
  })
}

test "the table shows how many ballots each rule affected" with scenarios {
  with_tool(() => {
    _ = run_command("contest.json paper.csv --out out")
    expect lines_of("out/rules.csv")[..8].map(line => line.cut_last(',').0) == [
      "reason,contest_rule,ballots,exported,blank,invalid,held,marks_discarded",
      "tie,stop,2,1,0,1,0,4",
      "skipped_rank,skip,1,1,0,0,0,0",
      "two_skipped_ranks,stop,1,1,0,0,0,1",
      "repeated_name,skip,1,1,0,0,0,1",
      "withdrawal,skip,1,1,0,0,0,1",
      "order_of_rules,,1,0,0,0,1,0",
      "no_preference_left,,1,0,0,1,0,0",
    ]
  })
}

test "a contest with no rules exports only its clean ballots" with scenarios {
  with_tool(() => {
    write_file("bare.json", contest_json.cut_text(`"tie"`).0 + "}}")
    expect run_command("bare.json paper.csv --out out").exit_code == 1
    expect lines_of("out/rules.csv")[1..6].map(line => line.cut_last(',').0) == [
      "tie,not supplied,2,0,0,0,2,0",
      "skipped_rank,not supplied,1,0,0,0,1,0",
      "two_skipped_ranks,as skipped_rank,0,0,0,0,0,0",
      "repeated_name,not supplied,1,0,0,0,1,0",
      "withdrawal,not supplied,2,0,0,0,2,0",
    ]
    expect lines_of("out/reconciliation.csv").last() == "all batches,11,3,1,0,7,0,26,0,8,0,18"
  })
}

test "a discarded mark is listed even if nothing says whose it was" with scenarios {
  with_tool(() => {
    write_ballots("b,1,Z,x\nb,2,web,./././x", "torn.csv")
    write_file("void.csv", "ballot,action\n1,invalid\n2,invalid\n")
    _ = run_command("contest.json torn.csv --corrections void.csv --out out")
    expect lines_of("out/private/discards.csv")[1..]
      == ["b,1,1,1,,reviewer_invalid", "b,2,4,1,,reviewer_invalid"]
  })
}

test "only the private files name ballots, and they list every discarded mark" with scenarios {
  with_tool(() => {
    _ = run_command("contest.json paper.csv --out out")
    expect lines_of("out/private/discards.csv")[1..] == [
      "north,N-003,4,1,Dev Patel,withdrawal",
      "north,N-004,2,2,Ben Lindqvist,tie",
      "north,N-004,3,2,Chloé Martin,tie",
      "south,S-001,1,1,Amara Okafor,tie",
      "south,S-001,2,1,Ben Lindqvist,tie",
      "south,S-002,1,2,Chloé Martin,repeated_name",
      "south,S-003,3,4,Chloé Martin,two_skipped_ranks",
    ]
    expect lines_of("out/private/exceptions.csv")[1..] == [
      "north,N-003,exported,withdrawal",
      "north,N-004,exported,tie",
      "north,N-005,blank,",
      "north,N-006,held,unclear_mark",
      "south,S-001,invalid,tie no_preference_left",
      "south,S-002,exported,repeated_name skipped_rank",
      "south,S-003,exported,two_skipped_ranks",
      "south,S-004,held,order_of_rules",
    ]
    for name in ["rankings.csv", "rankings.blt", "reconciliation.csv", "rules.csv"] {
      text = lines_of("out/{name}").join("\n")
      expect not ballots.parse(paper).any(ballot => text.contains(ballot.id))
    }
  })
}

test "an identifier can't run as a spreadsheet formula" with scenarios {
  with_tool(() => {
    write_ballots("web,=1+1,web,.../.../...", "odd.csv")
    _ = run_command("contest.json odd.csv --out out")
    expect lines_of("out/private/exceptions.csv")[1].contains("'=1+1")
  })
}

test "corrections from several files are applied and accounted for" with scenarios {
  with_tool(() => {
    write_file("more.csv", "ballot,action,row,rank\nN-005,mark,1,1\n")
    expect_refusal(
      run_command("contest.json online.csv --corrections more.csv --out out"),
      `more.csv: line 2: there's no ballot "N-005"`,
    )

    _ = run_command(
      "contest.json paper.csv --corrections corrections.csv --corrections more.csv -o out"
    )
    expect lines_of("out/reconciliation.csv")[1..3]
      == ["north,6,6,0,0,0,0,14,1,12,3,0", "south,5,4,0,0,1,0,12,0,6,3,3"]
    expect lines_of("out/private/discards.csv").has("south,S-001,2,1,Ben Lindqvist,reviewer_erase")
  })
}

test "ballots that the manifest lists but nobody entered are held" with scenarios {
  with_tool(() => {
    write_file("manifest.csv", "batch,received\nlost,2\nonline,4\n")
    outcome = run_command("contest.json online.csv --manifest manifest.csv --out out")
    expect outcome.exit_code == 1
      and outcome.stdout.ends_with("Held includes 3 received but never entered.\n")
    expect lines_of("out/reconciliation.csv")[1..] == [
      "lost,2,0,0,0,2,2,0,0,0,0,0",
      "online,4,3,0,0,1,1,6,0,6,0,0",
      "all batches,6,3,0,0,3,3,6,0,6,0,0",
    ]
  })
}

test "ballots that the manifest doesn't cover stop the run" with scenarios {
  (row, message) = each(
    ("online,2", `batch "online" has 3 entered, but only 2 received`),
    ("web,3", `batch "online" isn't listed`),
  )
  with_tool(() => {
    write_file("manifest.csv", "batch,received\n{row}\n")
    expect_refusal(
      run_command("contest.json online.csv --manifest manifest.csv --out out"),
      "manifest.csv: {message}",
    )
  })
}

test "a second manifest doesn't quietly replace the first" with scenarios {
  with_tool(() => {
    write_file("boxes.csv", "batch,received\nnorth,6\nsouth,5\n")
    write_file("web.csv", "batch,received\nonline,3\n")
    expect_refusal(
      run_command("contest.json online.csv --manifest boxes.csv --manifest web.csv --out out"),
      "--manifest was given twice (see --help)",
    )
  })
}

test "a file with no ballots reconciles to zero" with scenarios {
  with_tool(() => {
    write_file("none.csv", "{ballot_header}\n")
    expect run_command("contest.json none.csv --out out").exit_code == 0
    expect lines_of("out/reconciliation.csv")[1..] == ["all batches,0,0,0,0,0,0,0,0,0,0,0"]
    expect lines_of("out/rankings.csv").size == 1
  })
}

test "the rankings don't depend on the ballots' identifiers, batches or order" with scenarios {
  with_tool(() => {
    var renamed = List<Text>()
    for at, ballot in reverse ballots.parse(paper) {
      renamed.push("box {at % 3},{100 - at},{ballot.layout},{ballot.grid}")
    }

    write_ballots(renamed.join("\n"), "renamed.csv")
    _ = run_command("contest.json paper.csv --out a")
    _ = run_command("contest.json renamed.csv --out b")
    for name in ["rankings.csv", "rankings.blt"] {
      expect lines_of("a/{name}") == lines_of("b/{name}")
    }
  })
}

test "a bad input file is named, and nothing is written" with scenarios {
  with_tool(() => {
    write_ballots("north,,A,x", "bad.csv")
    expect_refusal(
      run_command("contest.json paper.csv bad.csv --out out"),
      "bad.csv: line 2: ballot is empty",
    )
    expect_refusal(
      run_command("contest.json gone.csv --out out"),
      "gone.csv: no such file or folder",
    )
    expect run_command("contest.json --out out").exit_code == 2
    expect read_file("out/rankings.csv") is none
  })
}

const line_break_message = "a cell has a line break, so a stray quote may be hiding rows"

test "ditto marks in a column of notes hide no ballot, correction or batch" with scenarios {
  (option, text) = each(
    ("", "{ballot_header},note\nb,1,web,x../.../...,\"\nb,2,web,.../x../...,\"\n"),
    ("--corrections", "ballot,action,row,rank,note\nW-91bc,erase,1,2,\"\nW-c204,erase,1,1,\"\n"),
    ("--manifest", "batch,received,note\nonline,3,\"\nlost,200,\"\n"),
  )
  with_tool(() => {
    write_file("ditto.csv", text)
    expect_refusal(
      run_command("contest.json online.csv {option} ditto.csv --out out"),
      "ditto.csv: line 2: {line_break_message}",
    )
  })
}

test "the header of a file that was joined to another isn't a ballot" with scenarios {
  second = each(online, "ballot,batch,layout,grid\nW-7f3a,online,web,x../.../...\n")
  with_tool(() => {
    write_file("joined.csv", paper + second)
    expect_refusal(
      run_command("contest.json joined.csv --out out"),
      "joined.csv: line 13: this is a second header",
    )
  })
}

test "earlier results are never replaced" with scenarios {
  with_tool(() => {
    expect run_command("contest.json online.csv --out out").exit_code == 0
    before = lines_of("out/rankings.csv")
    expect run_command("contest.json paper.csv --out out") == CommandResult {
      exit_code: 3,
      stderr: "ballot-grids: can't save out: it already exists, so name a new folder\n",
    }

    expect lines_of("out/rankings.csv") == before
  })
}

test "whatever fails, the results are whole or absent" with scenarios {
  with_tool(() => check_all_or_nothing("contest.json online.csv --out out"))
}

test "two runs at once don't mix their results" with scenarios {
  with_tool(
    () => check_concurrent(
      "contest.json online.csv --out out",
      "contest.json paper.csv --out out",
      busy: ["busy"],
    )
  )
}

test "rulings settle disputes between reviewers" with scenarios {
  with_tool(() => {
    write_small_contest()
    write_ballots("""
      one,N1,A,x../?../...
      two,N2,A,x../x../...
      three,N3,A,?../.../...
      four,N4,A,x../.../...
      five,N5,Z,x./.x/..
      """)
    write_file(
      "corrections.csv",
      """
        ballot,action,row,rank,layout,reviewer
        N1,mark,2,1,,JK
        N1,erase,2,1,,LM
        N2,hold,,,,JK
        N2,erase,2,1,,LM
        N3,invalid,,,,JK
        N4,hold,,,,JK
        N5,layout,,,A,JK
        N5,layout,,,B,LM
        """,
    )
    write_file(
      "rulings.csv",
      """
        ballot,action,row,rank,layout,by
        N1,erase,2,1,,RO
        N2,count,,,,RO
        N3,mark,1,1,,RO
        N4,invalid,,,,RO
        N5,layout,,,B,RO
        """,
    )
    outcome = run_with_rulings("--corrections corrections.csv")
    expect outcome.exit_code == 1
    expect outcome.stdout.lines()[1..] == [
      "one                 1         1      0        0     0",
      "two                 1         1      0        0     0",
      "three               1         0      0        0     1",
      "four                1         0      0        1     0",
      "five                1         1      0        0     0",
      "all batches         5         3      0        1     1",
    ]
  })
}

test "a ruling that nobody signed, or that could mean either copy, stops the run" with scenarios {
  (row, message) = each(
    ("M2,invalid,", "by is empty"),
    ("M1,count,RO", `copies of "M1" differ, so say which by batch, entered_layout or entered_grid`),
  )
  with_tool(() => {
    write_small_contest()
    write_ballots("""
      paper,M1,A,x../.../...
      paper,M2,A,x../.../...
      online,M1,B,x./../..
      """)
    write_file("rulings.csv", "ballot,action,by\n{row}\n")
    expect_refusal(run_with_rulings(), "rulings.csv: line 2: {message}")
  })
}

test "a ruling replaces a grid, and the marks of both are accounted for" with scenarios {
  with_tool(() => {
    write_small_contest()
    write_ballots("""
      one,G1,A,x../.x
      two,G2,A,x../.../...
      three,G3,A,x../.x
      four,G4,A,?../...
      five,G5,A,x.
      six,G6,A,x..
      """)
    write_file(
      "corrections.csv",
      """
        ballot,action,row,rank
        G1,mark,9,9
        """,
    )
    write_file(
      "rulings.csv",
      """
        ballot,action,row,rank,layout,grid,by
        G1,grid,,,,x../.../.X.,RO
        G2,grid,,,,x../...,RO
        G3,grid,,,,x../.x./...,RO
        G3,mark,1,1,,,RO
        G4,grid,,,,.../.../...,RO
        G5,grid,,,,x./../.x,RO
        G5,layout,,,B,,RO
        G6,grid,,,,x../x../...,RO
        """,
    )
    outcome = run_with_rulings("--corrections corrections.csv")
    expect outcome.exit_code == 1
    expect outcome.stdout.lines()[1..] == [
      "one                 1         1      0        0     0",
      "two                 1         0      0        0     1",
      "three               1         0      0        0     1",
      "four                1         0      1        0     0",
      "five                1         1      0        0     0",
      "six                 1         0      0        1     0",
      "all batches         6         2      1        1     2",
    ]
    expect lines_of("out/reconciliation.csv").last() == "all batches,6,2,1,1,2,0,8,3,4,4,3"
    expect lines_of("out/private/discards.csv")[1..] == [
      "one,G1,2,2,Bo,reviewer_grid", "four,G4,1,1,Ann,reviewer_grid", "six,G6,1,1,Ann,tie",
      "six,G6,2,1,Bo,tie",
    ]
  })
}

test "a ruling says which copy of a double vote counts" with scenarios {
  with_tool(() => {
    write_small_contest()
    write_ballots("""
      paper,M1,A,x../.x./...
      paper,M2,A,x../.../...
      paper,M3,A,x../.../...
      online,M1,B,x./.x/..
      online,M4,B,../../..
      online,M4,B,x./../..
      """)
    write_file(
      "rulings.csv",
      """
        ballot,action,batch,entered_grid,by
        M1,count,online,,RO
        M4,count,,x./../..,RO
        """,
    )
    outcome = run_with_rulings()
    expect outcome.exit_code == 0
    expect outcome.stdout.lines()[1..] == [
      "paper               3         2      0        1     0",
      "online              3         2      0        1     0",
      "all batches         6         4      0        2     0",
    ]
    expect lines_of("out/rules.csv").last_items(3).map(line => line.cut_last(',').0)
      == ["reviewer_grid,,0,0,0,0,0,0", "superseded,,2,0,0,2,0,2", "ruling,,2,2,0,0,0,0"]
    expect lines_of("out/private/exceptions.csv")[1..] == [
      "paper,M1,invalid,superseded", "online,M1,exported,ruling", "online,M4,invalid,superseded",
      "online,M4,exported,ruling",
    ]
    expect lines_of("out/private/discards.csv")[1..]
      == ["paper,M1,1,1,Ann,superseded", "paper,M1,2,2,Bo,superseded"]
  })
}

test "with no count, a lone copy in the earliest preferred batch stands" with scenarios {
  with_tool(() => {
    write_small_contest(["online", "post"])
    write_ballots("""
      hall,M1,A,x../.../...
      hall,M2,A,x../.../...
      hall,M4,A,x../.../...
      post,M1,A,.x./x../...
      post,M3,A,x../.../...
      post,M4,A,.../x../...
      online,M1,B,../../..
      online,M2,B,x./../..
      online,M3,B,x./../..
      online,M3,B,../x./..
      """)
    write_file(
      "rulings.csv",
      """
        ballot,action,batch,by
        M2,count,hall,RO
        """,
    )
    outcome = run_with_rulings()
    expect outcome.exit_code == 1
    expect outcome.stdout.lines()[1..] == [
      "hall                3         1      0        2     0",
      "post                3         1      0        1     1",
      "online              4         0      1        1     2",
      "all batches        10         2      1        4     3",
    ]
  })
}

test "a preferred copy is held for its corrections, and others can be voided" with scenarios {
  with_tool(() => {
    write_small_contest(["online"])
    write_ballots("""
      hall,M1,A,x../.?./...
      hall,M2,A,x../.../...
      online,M1,B,x./../..
      online,M2,B,x./.?/..
      north,M3,A,x../.../...
      south,M3,A,x../.../...
      east,M4,A,x../.../...
      east,M4,A,.../x../...
      """)
    write_file(
      "corrections.csv",
      """
        ballot,action,row,rank
        M1,mark,2,2
        M2,mark,2,2
        """,
    )
    write_file(
      "rulings.csv",
      """
        ballot,action,batch,entered_grid,row,rank,by
        M2,mark,online,,2,2,RO
        M3,invalid,north,,,,RO
        M4,count,,x../.../...,,,RO
        M4,count,,.../x../...,,,RO
        """,
    )
    outcome = run_with_rulings("--corrections corrections.csv")
    expect outcome.exit_code == 1
    expect outcome.stdout.lines()[1..] == [
      "hall                2         0      0        2     0",
      "online              2         1      0        0     1",
      "north               1         0      0        1     0",
      "south               1         0      0        0     1",
      "east                2         0      0        0     2",
      "all batches         8         1      0        3     4",
    ]
  })
}

test "a preferred batch has to be named by a ballot or the manifest" with scenarios {
  with_tool(() => {
    write_small_contest(["hall", "post"])
    write_ballots("hall,M1,A,x../.../...")
    write_file("manifest.csv", "batch,received\nhall,1\npost,0\n")
    expect_refusal(
      run_command("contest.json ballots.csv --out out"),
      `contest.json: preferred_batches has "post", which isn't a batch`,
    )
    expect run_command("contest.json ballots.csv --manifest manifest.csv --out out").exit_code == 0
  })
}

test "held.csv, filled in, works as a rulings file, and then lists what's left" with scenarios {
  with_tool(() => {
    write_small_contest()
    write_ballots("""
      paper,D1,A,x../.../...
      paper,D1,A,x../.../...
      paper,U1,A,?../.?./...
      online,-7f,B,x./.?/..
      """)
    write_rulings("""
      paper,D1,A,x../.../...,duplicate_id,,,,count,,,RO
      paper,D1,A,x../.../...,duplicate_id,,,,,,,
      paper,U1,A,?../.?./...,unclear_mark,Ann,1,1,mark,,,RO
      paper,U1,A,?../.?./...,unclear_mark,Bo,2,2,,,,
      online,'-7f,B,x./.?/..,unclear_mark,Bo,2,2,erase,,,RO
      """)
    outcome = run_with_rulings()
    expect outcome.exit_code == 1
    expect outcome.stdout.lines()[1..] == [
      "paper               3         1      0        1     1",
      "online              1         1      0        0     0",
      "all batches         4         2      0        1     1",
    ]
    expect rows_of("out/private/held.csv")[1..]
      == ["paper,U1,A,?../.?./...,unclear_mark,Bo,2,2,,,,"]

    _ = run_command("contest.json ballots.csv --out before")
    expect rows_of("before/private/held.csv") == [
      held_header,
      "paper,D1,A,x../.../...,duplicate_id,,,,,,,",
      "paper,D1,A,x../.../...,duplicate_id,,,,,,,",
      "paper,U1,A,?../.?./...,unclear_mark,Ann,1,1,,,,",
      "paper,U1,A,?../.?./...,unclear_mark,Bo,2,2,,,,",
      "online,'-7f,B,x./.?/..,unclear_mark,Bo,2,2,,,,",
    ]
  })
}

test "held.csv gives what was entered, but the reason and candidate after corrections"
    with scenarios {
  with_tool(() => {
    write_small_contest()
    write_ballots("b,1,Z,?./../..\nb,2,A,?\nb,3,A,?../.../...")
    write_file("corrections.csv", "ballot,action,layout\n1,layout,B\n3,hold,\n")
    _ = run_command("contest.json ballots.csv --corrections corrections.csv --out out")
    expect rows_of("out/private/held.csv")[1..] == [
      "b,1,Z,?./../..,unclear_mark,Cy,1,1,,,,",
      "b,2,A,?,wrong_shape,,,,,,,",
      "b,3,A,?../.../...,reviewer_hold,,,,,,,",
    ]
  })
}

test "decisions.csv says what became of every correction and ruling" with scenarios {
  with_tool(() => {
    write_small_contest()
    named = "a,1 a,2 a,3 b,3 a,4 b,4 a,5 a,5".words()
    write_ballots(named.map(start => "{start},A,x../.../...").join("\n"))
    write_file(
      "corrections.csv",
      """
        ballot,action,row,rank,reviewer
        1,hold,,,JK
        1,MARK,2,2,JK
        1,mark,2,2,

        2,hold,,,LM
        2,erase,1,1,LM
        3,hold,,,JK
        3,mark,2,2,JK
        4,hold,,,JK
        """,
    )
    write_file("first.csv", "ballot,action,by\n1,count,Deputy\n")
    write_file(
      "rulings.csv",
      """
        ballot,batch,action,layout,by
        2,,layout,A,RO
        2,,,,
        3,a,invalid,,RO
        3,b,count,,RO
        4,a,invalid,,RO
        5,,count,,RO
        """,
    )
    _ = run_with_rulings("--rulings first.csv --corrections corrections.csv")
    expect rows_of("out/private/decisions.csv") == [
      "file,line,ballot,action,by,status",
      "corrections.csv,2,1,hold,JK,overruled",
      "corrections.csv,3,1,mark,JK,applied",
      "corrections.csv,4,1,mark,,applied",
      "corrections.csv,6,2,hold,LM,applied",
      "corrections.csv,7,2,erase,LM,unused",
      "corrections.csv,8,3,hold,JK,overruled",
      "corrections.csv,9,3,mark,JK,unused",
      "corrections.csv,10,4,hold,JK,unused",
      "first.csv,2,1,count,Deputy,applied",
      "rulings.csv,2,2,layout,RO,unused",
      "rulings.csv,4,3,invalid,RO,unused",
      "rulings.csv,5,3,count,RO,unused",
      "rulings.csv,6,4,invalid,RO,applied",
      "rulings.csv,7,5,count,RO,applied",
    ]
  })
}

// Dee has withdrawn.
fn write_four_way_contest(tie: Str = "invalid") {
  write_file(
    "contest.json",
    """
      \{"title": "Leader", "candidates": ["Ann", "Bo", "Cy", "Dee"], "withdrawn": ["Dee"],
       "layouts": \{"A": \{"ranks": 4, "rows": ["Ann", "Bo", "Cy", "Dee"]}},
       "rules": \{"tie": "{tie}", "skipped_rank": "skip", "repeated_name": "skip",
                  "withdrawal": "skip"}}
      """,
  )
}

fn run_with_limit(limit: Str) -> CommandResult {
  run_command("contest.json ballots.csv --max-choices {limit} --out out")
}

test "rankings that become the same form one group, sorted by its new count" with scenarios {
  with_tool(() => {
    write_four_way_contest()
    write_ballots("""
      b,1,A,x.../..../..../....
      b,2,A,x.../..../..../....
      b,3,A,.x../..x./x.../....
      b,4,A,..../.x../x.../....
      b,5,A,..../..../x.../....
      b,6,A,.x../x.../..../....
      b,7,A,..../x.../.x../....
      """)
    expect run_with_limit("1").exit_code == 0
    expect lines_of("out/rankings.csv") == ["ballots,choice_1", "3,Cy", "2,Ann", "2,Bo"]
    expect lines_of("out/rankings.blt")
      == ["4 1", "-4", "3 3 0", "2 1 0", "2 2 0", "0", `"Ann"`, `"Bo"`, `"Cy"`, `"Dee"`, `"Leader"`]
  })
}

test "every report accounts for the marks that the limit cuts off" with scenarios {
  with_tool(() => {
    write_four_way_contest()
    write_ballots("b,1,A,...x/..x./.x../x...\nb,2,A,..../.x../x.../....")
    expect run_with_limit("2").exit_code == 0
    expect lines_of("out/rankings.csv")[1..] == ["2,Cy,Bo"]
    expect lines_of("out/reconciliation.csv").last() == "all batches,2,2,0,0,0,0,6,0,4,2,0"
    expect lines_of("out/rules.csv").last_items(2).map(line => line.cut_last(',').0)
      == ["ruling,,0,0,0,0,0,0", "max_choices,,1,1,0,0,0,1"]
    expect lines_of("out/private/exceptions.csv")[1..] == ["b,1,exported,withdrawal max_choices"]
    expect lines_of("out/private/discards.csv")[1..]
      == ["b,1,4,1,Dee,withdrawal", "b,1,1,4,Ann,max_choices"]
  })
}

test "rankings within the limit are whole, and are padded to its columns" with scenarios {
  with_tool(() => {
    write_four_way_contest()
    write_ballots("""
      paper,M1,A,x.../.x../..../....
      paper,M2,A,..../..../..../....
      online,M3,A,..../..../x.../....
      """)
    outcome = run_with_limit(each("2", "02"))
    expect outcome.exit_code == 0
    expect outcome.stdout.lines()[1..] == [
      "paper               2         1      1        0     0",
      "online              1         1      0        0     0",
      "all batches         3         2      1        0     0",
    ]
    expect lines_of("out/rankings.csv") == ["ballots,choice_1,choice_2", "1,Ann,Bo", "1,Cy,"]
    expect lines_of("out/rules.csv").any(line => line.starts_with("max_choices,,0,0,0,0,0,0,"))
  })
}

test "the limit counts preferences, and not printed ranks" with scenarios {
  with_tool(() => {
    write_four_way_contest()
    write_ballots("""
      paper,M1,A,..../.x../..../x...
      paper,M2,A,..../..../...x/....
      paper,M3,A,xx../..../..../....
      paper,M4,A,..../..../..../x...
      """)
    outcome = run_with_limit("1")
    expect outcome.exit_code == 0
    expect outcome.stdout.lines()[1..] == [
      "paper               4         3      0        1     0",
      "all batches         4         3      0        1     0",
    ]
    expect lines_of("out/rankings.csv")[1..] == ["1,Ann", "1,Bo", "1,Cy"]
  })
}

test "a fault below the limit still voids or holds its ballot" with scenarios {
  with_tool(() => {
    write_four_way_contest()
    write_ballots("""
      paper,M1,A,x.../..x./..x./....
      paper,M2,A,x.../.x../...?/....
      online,M3,A,x.../..../..../....
      """)
    outcome = run_with_limit("1")
    expect outcome.exit_code == 1
    expect outcome.stdout.lines()[1..] == [
      "paper               2         0      0        1     1",
      "online              1         1      0        0     0",
      "all batches         3         1      0        1     1",
    ]
  })
}

test "a ballot is still held if the rules' order matters only below the limit" with scenarios {
  with_tool(() => {
    write_four_way_contest(tie: "stop")
    write_ballots("paper,M1,A,x.../.x../..../.x..\npaper,M2,A,x.../.x../.x../....")
    outcome = run_with_limit("1")
    expect outcome.exit_code == 1
    expect outcome.stdout.lines()[1..] == [
      "paper               2         1      0        0     1",
      "all batches         2         1      0        0     1",
    ]
  })
}

test "a limit above the candidates who are standing adds no column, however large" with scenarios {
  with_tool(() => {
    write_four_way_contest()
    write_ballots("paper,M1,A,x.../.x../..x./...x\nonline,M2,A,..x./.x../x.../....")
    outcome = run_with_limit(each("4", "99", "99999999999999999999999"))
    expect outcome.exit_code == 0
    expect outcome.stdout.lines()[1..] == [
      "paper               1         1      0        0     0",
      "online              1         1      0        0     0",
      "all batches         2         2      0        0     0",
    ]
    expect lines_of("out/rankings.csv")
      == ["ballots,choice_1,choice_2,choice_3", "1,Ann,Bo,Cy", "1,Cy,Bo,Ann"]
  })
}

test "a limit that isn't a whole number from 1, or a second one, is refused" with scenarios {
  with_tool(() => {
    write_four_way_contest()
    write_ballots("paper,M1,A,x.../.x../..../....")
    for limit in ["0", "2.5", "-1", "+2", "1e3", "two"] {
      expect_refusal(
        run_with_limit(limit),
        "--max-choices must be a whole number from 1 (see --help)",
      )
    }

    expect_refusal(
      run_with_limit("2 --max-choices 3"),
      "--max-choices was given twice (see --help)",
    )
  })
}

test "voiding just one of two copies that are alike stops the run" with scenarios {
  with_tool(() => {
    write_ballots("p,1,web,x../.../...\np,1,web,x../.../...")
    write_rulings("""
      p,1,web,x../.../...,duplicate_id,,,,{each(",,,", "count,,,RO")}
      p,1,web,x../.../...,duplicate_id,,,,invalid,,,RO
      """)
    expect_refusal(
      run_with_rulings(),
      `rulings.csv: line 3: "1" has 2 copies that are alike, and invalid would void them all. `
        + "Give each an invalid row in this file, or rule count alone to keep one copy",
    )
  })
}

test "a stray quote in the header hides no ballot" with scenarios {
  with_tool(() => {
    write_file(
      "ballots.csv",
      """
        {ballot_header},"note
        p,1,web,x../.../...,torn
        p,2,web,x../.../...,"
        p,3,web,.../x../...,
        """,
    )
    expect_refusal(
      run_command("contest.json ballots.csv --out out"),
      "ballots.csv: line 1: {line_break_message}",
    )
  })
}

test "a stray quote in a short row hides no correction or ruling" with scenarios {
  (option, text) = each(
    ("--corrections", "ballot,action,note,row,rank\n1,invalid,\"\n2,invalid,\",,\n"),
    ("--rulings", "ballot,action,by,note,row,rank\n1,invalid,RO,\"\n2,invalid,RO,\",,\n"),
  )
  with_tool(() => {
    write_ballots("p,1,web,x../.../...\np,2,web,.../x../...")
    write_file("ditto.csv", text)
    expect_refusal(
      run_command("contest.json ballots.csv {option} ditto.csv --out out"),
      "ditto.csv: line 2: {line_break_message}",
    )
  })
}

test "a second file after --rulings isn't taken for ballots" with scenarios {
  with_tool(() => {
    write_ballots("p,1,web,x../.x./...\np,1,web,.../x../...")
    write_rulings("p,1,web,x../.x./...,duplicate_id,,,,count,,,RO", "held1.csv")
    write_rulings("p,1,web,x../.x./...,duplicate_id,,2,2,erase,,,RO", "held2.csv")
    expect_refusal(
      run_command("contest.json ballots.csv --rulings held1.csv held2.csv --out out"),
      "held2.csv: line 1: these are rulings, and each file of rulings needs its own --rulings",
    )

    _ = run_command("contest.json ballots.csv --rulings held1.csv --rulings held2.csv --out out")
    expect lines_of("out/rankings.csv")[1..] == ["1,Ben Lindqvist,,"]
  })
}

test "a ruling for one candidate doesn't mark another's box" with scenarios {
  with_tool(() => {
    write_ballots("p,1,web,?../.../...")
    write_rulings("p,1,web,?../.../...,unclear_mark,Chloé Martin,1,1,mark,,,RO")
    expect_refusal(
      run_with_rulings(),
      `rulings.csv: line 2: candidate is "Chloé Martin", but row 1 prints "Ben Lindqvist"`,
    )
  })
}

const rows_of_a: List<Text> = ["Amara Okafor", "Ben Lindqvist", "Chloé Martin", "Dev Patel"]
const rows_of_b: List<Text> = ["Chloé Martin", "Dev Patel", "Ben Lindqvist", "Amara Okafor"]

test "a ruling on a box is applied just if it names whoever the final layout prints there"
    with scenarios {
  (action, row, candidate) = (each("mark", "erase"), each(1, 4), rows_of_a[each(0..4)])
  (correction, later_ruling, printed) = each(
    ("", "", rows_of_a[row - 1]),
    ("1,layout,B", "", rows_of_b[row - 1]),
    ("", "1,layout,B,RO", rows_of_b[row - 1]),
    ("1,layout,B", "1,layout,A,RO", rows_of_a[row - 1]),
  )
  with_tool(() => {
    write_ballots("p,1,A,?.../..../..../?...")
    write_file("corrections.csv", "ballot,action,layout\n{correction}")
    write_rulings("p,1,,,,{candidate},{row},1,{action},,,RO")
    write_file("later.csv", "ballot,action,layout,by\n{later_ruling}")
    outcome = run_command(
      "contest.json ballots.csv --corrections corrections.csv --rulings rulings.csv "
        + "--rulings later.csv --out out"
    )
    if candidate == printed {
      expect rows_of("out/private/decisions.csv").has("rulings.csv,2,1,{action},RO,applied")
    } else {
      expect_refusal(
        outcome,
        "rulings.csv: line 2: candidate is \"{candidate}\", but row {row} prints \"{printed}\"",
      )
    }
  })
}

test "candidate is checked only in a ruling that's applied to someone's box" with scenarios {
  (ballots, rulings, status) = each(
    ("p,1,web,?../.../...", "p,1,,,,,1,1,mark,,,RO", "mark,RO,applied"),
    ("p,1,web,?../.../...", "p,1,,,,Nobody,,,invalid,,,RO", "invalid,RO,applied"),
    ("p,1,web,?../.../...", "p,1,,,,Nobody,,,grid,,x../.../...,RO", "grid,RO,applied"),
    ("p,1,web,?../.../...", "p,1,,,,Nobody,1,2,erase,,,RO", "erase,RO,unused"),
    ("p,1,web,?../.../...\nq,1,A,x", "p,1,,,,Nobody,1,1,mark,,,RO", "mark,RO,unused"),
    ("p,1,Z,?../.../...", "p,1,,,,Nobody,1,1,mark,,,RO", "mark,RO,applied"),
    ("p,1,web,././././?", "p,1,,,,Nobody,5,1,mark,,,RO", "mark,RO,applied"),
  )
  with_tool(() => {
    write_ballots("{ballots}\np,2,web,?../.../...")
    write_file("corrections.csv", "ballot,action,row,rank,candidate\n2,mark,1,1,Dev Patel\n")
    write_rulings(rulings)
    _ = run_with_rulings("--corrections corrections.csv")
    expect rows_of("out/private/decisions.csv")[1..]
      == ["corrections.csv,2,2,mark,,applied", "rulings.csv,2,1,{status}"]
  })
}

test "names are compared exactly, but held.csv's ' can stay if it means one candidate"
    with scenarios {
  (candidate, row, message) = each(
    ("Ann", 1, ""),
    ("ann", 1, `candidate is "ann", but row 1 prints "Ann"`),
    ("'Ann", 1, `candidate is "'Ann", but row 1 prints "Ann"`),
    ("=Bo", 2, ""),
    ("'=Bo", 2, ""),
    ("-Cy", 3, ""),
    ("'-Cy", 3, `candidate could mean "'-Cy" or "-Cy"`),
    ("'-Cy", 4, `candidate could mean "'-Cy" or "-Cy"`),
    ("''-Cy", 4, ""),
  )
  with_tool(() => {
    names = json.encode(["Ann", "=Bo", "-Cy", "'-Cy"].map(name => copy name))
    write_file(
      "contest.json",
      """
        \{"title": "Leader", "candidates": {names},
         "layouts": \{"A": \{"ranks": 1, "rows": {names}}}}
        """,
    )
    write_ballots("p,1,A,./././.")
    write_rulings("p,1,,,,{candidate},{row},1,mark,,,RO")
    outcome = run_with_rulings()
    if message.is_empty() {
      expect outcome.exit_code == 0
    } else {
      expect_refusal(outcome, "rulings.csv: line 2: {message}")
    }
  })
}

test "a no-break space hides neither a column nor a second header" with scenarios {
  with_tool(() => {
    write_ballots("p,1,web,x../.x./...")
    write_file("rulings.csv", "ballot,batch\u{a0},action,by\n1,q,invalid,RO\n")
    expect_refusal(run_with_rulings(), `rulings.csv: line 2: this matches no ballot "1"`)

    write_ballots("p,1,web,x../.../...\nballot\u{a0},batch,layout,grid\n1,q,web,x../.../...")
    expect_refusal(
      run_command("contest.json ballots.csv --out out"),
      "ballots.csv: line 3: this is a second header",
    )
  })
}

test "alike copies, a quoted note and a spaced heading are accepted with sound rulings"
    with scenarios {
  with_tool(() => {
    write_file(
      "ballots.csv",
      """
        batch,ballot\u{a0},layout,grid,action
        north,1,web,x../.../...,
        north,1,web,x../.../...,
        south,2,web,.../x../...,"torn, ""taped"\"\"
        south,2,web,.../x../...,
        east,3,A,?.../..../..../....,
        west,4,web,?../.../...,
        """,
    )
    write_file("corrections.csv", "ballot,action,layout\n3,layout,B\n")
    write_rulings("""
      north,1,web,x../.../...,duplicate_id,,,,invalid,,,RO
      north,1,web,x../.../...,duplicate_id,,,,invalid,,,RO
      south,2,web,.../x../...,duplicate_id,,,,count,,,RO
      south,2,web,.../x../...,duplicate_id,,,,,,,
      east,3,A,?.../..../..../....,unclear_mark,Chloé Martin,1,1,mark,,,RO
      west,4,web,?../.../...,unclear_mark,,1,1,erase,,,RO
      """)
    outcome = run_with_rulings("--corrections corrections.csv")
    expect outcome.exit_code == 0
    expect outcome.stdout.lines()[1..] == [
      "north               2         0      0        2     0",
      "south               2         1      0        1     0",
      "east                1         1      0        0     0",
      "west                1         0      1        0     0",
      "all batches         6         2      1        3     0",
    ]
  })
}
