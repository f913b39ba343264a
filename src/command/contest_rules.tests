// The rules in the contest's file.
import server/scenarios { run_command, write_file }
import ../main { rows_of, with_tool, write_ballots }

test "the file's rules and their order decide, and one that's left out holds" with scenarios {
  with_tool(() => {
    write_file(
      "contest.json",
      """
        \{"title": "Leader", "candidates": ["Ann", "Bo", "Cy", "Dee"], "withdrawn": ["Dee"],
         "layouts": \{"A": \{"ranks": 4, "rows": ["Ann", "Bo", "Cy", "Dee"]}},
         "rules": \{"tie": "invalid", "skipped_rank": "skip", "two_skipped_ranks": "hold",
                    "withdrawal": "skip", "order": ["withdrawal", "repeated_name", "tie"]}}
        """,
    )
    write_ballots("""
      order,1,A,x.../..../..../x...
      tie,2,A,x.../x.../..../....
      one gap,3,A,x.../..x./..../....
      two gaps,4,A,x.../...x/..../....
      no rule,5,A,xx../..../..../....
      withdrawn,6,A,..../..../..../x...
      """)
    outcome = run_command("contest.json ballots.csv --out out")
    expect outcome.exit_code == 1
    expect outcome.stdout.lines().last() == "all batches         6         2      0        2     2"
    expect rows_of("out/private/exceptions.csv")[1..] == [
      "order,1,exported,withdrawal",
      "tie,2,invalid,tie",
      "one gap,3,exported,skipped_rank",
      "two gaps,4,held,two_skipped_ranks",
      "no rule,5,held,repeated_name",
      "withdrawn,6,invalid,withdrawal no_preference_left",
    ]
  })
}
