import ./samples { sample_contest }

fn grouped(rankings: [List<Int>]) -> List<Group> {
  group(rankings.map(ranking => ranking.map(at => Candidate(at))))
}

test "equal rankings are counted together, commonest first" {
  groups = grouped([[2], [1, 0, 2], [1], [1, 0, 2]])
  expect to_csv(sample_contest(), groups, none).lines() == [
    "ballots,choice_1,choice_2,choice_3",
    "2,Ben Lindqvist,Amara Okafor,Chloé Martin",
    "1,Ben Lindqvist,,",
    "1,Chloé Martin,,",
  ]
  expect to_blt(sample_contest(), groups) == """
    4 1
    -4
    2 2 1 3 0
    1 2 0
    1 3 0
    0
    "Amara Okafor"
    "Ben Lindqvist"
    "Chloé Martin"
    "Dev Patel"
    "Leadership contest 2027"

    """
}

test "a name's quotes and commas don't break either format" {
  odd = Contest { ..sample_contest(), title: "T", names: [`Jo "JJ" Li, Jr.`], withdrawn: [] }
  expect to_csv(odd, grouped([[0]]), none).lines()[1] == `1,"Jo ""JJ"" Li, Jr."`
  expect to_blt(odd, []) == "1 1\n0\n\"Jo 'JJ' Li, Jr.\"\n\"T\"\n"
}
