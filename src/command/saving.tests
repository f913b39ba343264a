// The folder of results.
import server/scenarios { CommandResult, check_all_or_nothing, check_concurrent, run_command }
import ../main { lines_of, with_tool }

test "earlier results are never replaced" with scenarios {
  with_tool(() => {
    expect run_command("contest.json online.csv --out out").exit_code == 0
    before = lines_of("out/rankings.csv")
    expect run_command("contest.json paper.csv --out out") == CommandResult {
      exit_code: 3,
      stderr: "ballot-grids: can't save out: it already exists, so name a new folder\n",
    }

    expect lines_of("out/rankings.csv") == before
  })
}

test "whatever fails, the results are whole or absent" with scenarios {
  with_tool(() => check_all_or_nothing("contest.json online.csv --out out"))
}

test "two runs at once don't mix their results" with scenarios {
  with_tool(
    () => check_concurrent(
      "contest.json online.csv --out out",
      "contest.json paper.csv --out out",
      busy: ["busy"],
    )
  )
}
