// The reconciliation, the table of rules, and the private lists of exceptions and discards.
import server/scenarios { run_command, write_file }
import ../ballots
import ../main { ballot_header, lines_of, paper, rows_of, with_tool, write_ballots }
import ../samples { contest_json }

test "each batch is reconciled" with scenarios {
  with_tool(() => {
    expect run_command("contest.json paper.csv online.csv --out out").stdout.lines() == [
      "batch        received  exported  blank  invalid  held",
      "north               6         4      1        0     1",
      "south               5         3      0        1     1",
      "online              3         3      0        0     0",
      "all batches        14        10      1        1     2",
    ]
    expect lines_of("out/reconciliation.csv")[1..] == [
      "north,6,4,1,0,1,0,14,0,9,3,2",
      "south,5,3,0,1,1,0,12,0,5,4,3",
      "online,3,3,0,0,0,0,6,0,6,0,0",
      "all batches,14,10,1,1,2,0,32,0,20,7,5",
    ]
  })
}

test "a file with no ballots reconciles to zero" with scenarios {
  with_tool(() => {
    write_file("none.csv", "{ballot_header}\n")
    expect run_command("contest.json none.csv --out out").exit_code == 0
    expect lines_of("out/reconciliation.csv")[1..] == ["all batches,0,0,0,0,0,0,0,0,0,0,0"]
    expect lines_of("out/rankings.csv").size == 1
  })
}

test "the table shows how many ballots each rule affected" with scenarios {
  with_tool(() => {
    _ = run_command("contest.json paper.csv --out out")
    expect lines_of("out/rules.csv")[..8].map(line => line.cut_last(',').0) == [
      "reason,contest_rule,ballots,exported,blank,invalid,held,marks_discarded",
      "tie,stop,2,1,0,1,0,4",
      "skipped_rank,skip,1,1,0,0,0,0",
      "two_skipped_ranks,stop,1,1,0,0,0,1",
      "repeated_name,skip,1,1,0,0,0,1",
      "withdrawal,skip,1,1,0,0,0,1",
      "order_of_rules,,1,0,0,0,1,0",
      "no_preference_left,,1,0,0,1,0,0",
    ]
  })
}

test "the table of rules says what each reason means" with scenarios {
  with_tool(() => {
    _ = run_command("contest.json paper.csv --max-choices 1 --out out")
    expect rows_of("out/rules.csv").map(row => "{row.cut(',').0}: {row.split(',').list()[8]}") == [
      "reason: meaning",
      "tie: several candidates share a rank",
      "skipped_rank: a rank is empty and a later one is marked",
      "two_skipped_ranks: two or more ranks in a row are skipped",
      "repeated_name: a candidate who is already ranked is marked again",
      "withdrawal: a withdrawn candidate is marked",
      "order_of_rules: the result depends on which rule goes first",
      "no_preference_left: the rules discarded every mark",
      "duplicate_id: another ballot has the same identifier",
      "unknown_layout: the contest has no such layout",
      "wrong_shape: the grid doesn't have its layout's rows and ranks",
      "unclear_mark: a box is neither clearly marked nor empty",
      "reviewer_mark: a reviewer added or confirmed a mark",
      "reviewer_erase: a reviewer erased a mark",
      "reviewer_layout: a reviewer set the layout",
      "reviewer_invalid: a reviewer ruled the ballot invalid",
      "reviewer_hold: a reviewer held the ballot",
      "corrections_conflict: the corrections contradict each other",
      "correction_misfit: a correction is outside the grid or erases an empty box",
      "reviewer_grid: a ruling replaced the grid",
      "superseded: another ballot with the same identifier stands",
      "ruling: a ruling of the returning officer matches the ballot",
      "max_choices: the ranking has more preferences than --max-choices allows",
    ]
  })
}

test "a contest with no rules exports only its clean ballots" with scenarios {
  with_tool(() => {
    write_file("bare.json", contest_json.cut_text(`"tie"`).0 + "}}")
    expect run_command("bare.json paper.csv --out out").exit_code == 1
    expect lines_of("out/rules.csv")[1..6].map(line => line.cut_last(',').0) == [
      "tie,not supplied,2,0,0,0,2,0",
      "skipped_rank,not supplied,1,0,0,0,1,0",
      "two_skipped_ranks,as skipped_rank,0,0,0,0,0,0",
      "repeated_name,not supplied,1,0,0,0,1,0",
      "withdrawal,not supplied,2,0,0,0,2,0",
    ]
    expect lines_of("out/reconciliation.csv").last() == "all batches,11,3,1,0,7,0,26,0,8,0,18"
  })
}

test "only the private files name ballots, and they list every discarded mark" with scenarios {
  with_tool(() => {
    _ = run_command("contest.json paper.csv --out out")
    expect lines_of("out/private/discards.csv")[1..] == [
      "north,N-003,4,1,Dev Patel,withdrawal",
      "north,N-004,2,2,Ben Lindqvist,tie",
      "north,N-004,3,2,Chloé Martin,tie",
      "south,S-001,1,1,Amara Okafor,tie",
      "south,S-001,2,1,Ben Lindqvist,tie",
      "south,S-002,1,2,Chloé Martin,repeated_name",
      "south,S-003,3,4,Chloé Martin,two_skipped_ranks",
    ]
    expect lines_of("out/private/exceptions.csv")[1..] == [
      "north,N-003,exported,withdrawal",
      "north,N-004,exported,tie",
      "north,N-005,blank,",
      "north,N-006,held,unclear_mark",
      "south,S-001,invalid,tie no_preference_left",
      "south,S-002,exported,repeated_name skipped_rank",
      "south,S-003,exported,two_skipped_ranks",
      "south,S-004,held,order_of_rules",
    ]
    for name in ["rankings.csv", "rankings.blt", "reconciliation.csv", "rules.csv"] {
      text = lines_of("out/{name}").join("\n")
      expect not ballots.parse(paper).any(ballot => text.contains(ballot.id))
    }
  })
}

test "a discarded mark is listed even if nothing says whose it was" with scenarios {
  with_tool(() => {
    write_ballots("b,1,Z,x\nb,2,web,./././x", "torn.csv")
    write_file("void.csv", "ballot,action\n1,invalid\n2,invalid\n")
    _ = run_command("contest.json torn.csv --corrections void.csv --out out")
    expect lines_of("out/private/discards.csv")[1..]
      == ["b,1,1,1,,reviewer_invalid", "b,2,4,1,,reviewer_invalid"]
  })
}

test "an identifier can't run as a spreadsheet formula" with scenarios {
  with_tool(() => {
    write_ballots("web,=1+1,web,.../.../...", "odd.csv")
    _ = run_command("contest.json odd.csv --out out")
    expect lines_of("out/private/exceptions.csv")[1].contains("'=1+1")
  })
}
