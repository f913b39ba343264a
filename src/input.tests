fn ballots_in(text: Str) -> List<Text> {
  var sheet = Sheet.open(text, ["ballot", "action"]), ids = List<Text>()
  while sheet.next() { ids.push(sheet.cell("ballot")) }
  ids
}

// What someone might type around a row. Some of these leave off the last columns.
const first_notes: List<Text> = ["", `"`, `"torn`, `5"`]
const last_notes: List<Text> = ["", `,"`, ",,", `,",`, `,,"`, `,","`, `,"torn,`, `,,5"`, `,,"a, b"`]

fn ways_to_type(id: Str) -> List<Text> {
  first_notes.flat_map(first => last_notes.map(last => "{first},{id},hold{last}\n"))
}

test "wherever notes have stray quotes, every row is read or the file is refused" {
  for one in ways_to_type("1") {
    for two in ways_to_type("2") {
      for three in ways_to_type("3") {
        ids = ballots_in("box,ballot,action,reviewer,note\n{one}{two}{three}") catch _ { continue }
        expect ids == ["1", "2", "3"]
      }
    }
  }
}
