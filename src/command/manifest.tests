// The manifest of how many ballots each batch received.
import server/scenarios { run_command, write_file }
import ../main { expect_refusal, lines_of, with_tool, write_ballots }

test "ballots that the manifest lists but nobody entered are held" with scenarios {
  with_tool(() => {
    write_file("manifest.csv", "batch,received\nlost,2\nonline,4\n")
    outcome = run_command("contest.json online.csv --manifest manifest.csv --out out")
    expect outcome.exit_code == 1
      and outcome.stdout.ends_with("Held includes 3 received but never entered.\n")
    expect lines_of("out/reconciliation.csv")[1..] == [
      "lost,2,0,0,0,2,2,0,0,0,0,0",
      "online,4,3,0,0,1,1,6,0,6,0,0",
      "all batches,6,3,0,0,3,3,6,0,6,0,0",
    ]
  })
}

test "ballots that the manifest doesn't cover stop the run" with scenarios {
  (row, message) = each(
    ("online,2", `batch "online" has 3 entered, but only 2 received`),
    ("web,3", `batch "online" isn't listed`),
  )
  with_tool(() => {
    write_file("manifest.csv", "batch,received\n{row}\n")
    expect_refusal(
      run_command("contest.json online.csv --manifest manifest.csv --out out"),
      "manifest.csv: {message}",
    )
  })
}

test "a second manifest doesn't quietly replace the first" with scenarios {
  with_tool(() => {
    write_file("boxes.csv", "batch,received\nnorth,6\nsouth,5\n")
    write_file("web.csv", "batch,received\nonline,3\n")
    expect_refusal(
      run_command("contest.json online.csv --manifest boxes.csv --manifest web.csv --out out"),
      "--manifest was given twice (see --help)",
    )
  })
}

test "the manifest orders the batches, and each is compared by itself" with scenarios {
  with_tool(() => {
    write_ballots("north,1,web,x../.x./...\nnorth,2,web,.../.../...\nsouth,3,web,x../.../...")
    command = "contest.json ballots.csv --manifest manifest.csv --out out"
    write_file("manifest.csv", "batch,received\nnorth,1\nsouth,2\n")
    expect_refusal(
      run_command(command),
      `manifest.csv: batch "north" has 2 entered, but only 1 received`,
    )

    write_file("manifest.csv", "batch,received\nsouth,2\nnorth,2\nlost,1\n")
    outcome = run_command(command)
    expect outcome.exit_code == 1
    expect outcome.stdout.lines()[1..] == [
      "south               2         1      0        0     1",
      "north               2         1      1        0     0",
      "lost                1         0      0        0     1",
      "all batches         5         2      1        0     2",
      "Held includes 2 received but never entered.",
    ]

    // A run without the manifest leaves those figures as they are.
    before = lines_of("out/reconciliation.csv")
    expect run_command("contest.json ballots.csv --out out").exit_code == 3
    expect lines_of("out/reconciliation.csv") == before
  })
}
