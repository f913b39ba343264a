// The rankings for the counting program.
import server/scenarios { run_command }
import ../ballots
import ../main { lines_of, paper, with_tool, write_ballots }

test "paper and online ballots are grouped together" with scenarios {
  with_tool(() => {
    expect run_command("contest.json paper.csv online.csv --out out").exit_code == 1
    expect lines_of("out/rankings.csv") == [
      "ballots,choice_1,choice_2,choice_3",
      "3,Amara Okafor,Ben Lindqvist,Chloé Martin",
      "2,Ben Lindqvist,,",
      "2,Chloé Martin,Ben Lindqvist,",
      "1,Amara Okafor,,",
      "1,Amara Okafor,Chloé Martin,",
      "1,Ben Lindqvist,Amara Okafor,",
    ]
    expect lines_of("out/rankings.blt")[..3] == ["4 1", "-4", "3 1 2 3 0"]
  })
}

test "the rankings don't depend on the ballots' identifiers, batches or order" with scenarios {
  with_tool(() => {
    var renamed = List<Text>()
    for at, ballot in reverse ballots.parse(paper) {
      renamed.push("box {at % 3},{100 - at},{ballot.layout},{ballot.grid}")
    }

    write_ballots(renamed.join("\n"), "renamed.csv")
    _ = run_command("contest.json paper.csv --out a")
    _ = run_command("contest.json renamed.csv --out b")
    for name in ["rankings.csv", "rankings.blt"] {
      expect lines_of("a/{name}") == lines_of("b/{name}")
    }
  })
}
