fn ballots_in(text: Str) -> List<Text> {
  var sheet = Sheet.open(text, ["ballot", "action"]), ids = List<Text>()
  while sheet.next() { ids.push(sheet.cell("ballot")) }
  ids
}

// What someone might type around a row. Some of these leave off the last columns.
const first_notes: List<Text> = ["", `"`, `"torn`, `5"`]
const last_notes: List<Text> = ["", `,"`, ",,", `,",`, `,,"`, `,","`, `,"torn,`, `,,5"`, `,,"a, b"`]

fn ways_to_type(id: Str) -> List<Text> {
  first_notes.flat_map(first => last_notes.map(last => "{first},{id},hold{last}\n"))
}

test "wherever notes have stray quotes, every row is read or the file is refused" {
  for one in ways_to_type("1") {
    for two in ways_to_type("2") {
      for three in ways_to_type("3") {
        ids = ballots_in("box,ballot,action,reviewer,note\n{one}{two}{three}") catch _ { continue }
        expect ids == ["1", "2", "3"]
      }
    }
  }
}

fn rows_in(text: Str) -> List<List<Text>> {
  var sheet = Sheet.open(text, ["a"]), rows = List<List<Text>>()
  while sheet.next() { rows.push(sheet.reader.row) }
  rows
}

const symbols: List<Text> = ["x", ",", `"`, "\n", "\r"]

test "in any file that's accepted, each line below the header is a row, or has nothing in it" {
  length = 7
  for number in 0..symbols.size.pow(length) {
    rest = List.filled_by(length, at => symbols[number / symbols.size.pow(at) % symbols.size])
    text = "a," + rest.join("")
    rows = rows_in(text) catch _ { continue }

    var apart = List<List<Text>>()
    for line in text.replace("\r", "\n").lines()[1..] { apart += csv.rows(line, ',') }
    expect rows == apart.filter(row => row.any(cell => not cell.is_empty()))
  }
}

test "a line break in any heading or cell is refused, on the line where its row starts" {
  (row, column) = (each(0..3), each(0..2))
  (before, after) = (each("", "torn, "), each("", "taped"))

  // The last of these is also a mistake in CSV, a line further down.
  (line_break, closing) = each(("\n", `"`), ("\r", `"`), ("\r\n", `"`), ("\n\n", `"`), ("\n", `"5`))

  var cells: List<List<Text>> = [["a", "note"], ["1", `"b, ""c"""`], ["", ""]]
  file = "\n" + cells.map(each => each.join(",")).join("\n\n")
  expect rows_in(file) == [["1", `b, "c"`]]

  cells[row][column] = "\"{before}{line_break}{after}{closing}"
  expect rows_in("\n" + cells.map(each => each.join(",")).join("\n\n")) fails BadInput {
    message: "line {2 * row + 2}: a cell has a line break, so a stray quote may be hiding rows",
  }
}

test "a header's line break is reported before its repeated column, on the header's own line" {
  expect rows_in("\n\na,a\n") fails BadInput {
    message: "two columns have the same name, on line 3",
  }

  expect rows_in("\n\na,a,\"\n\"\n") fails BadInput { message: "line 3: {line_break_message}" }
}

test "whatever is dropped around a cell is dropped around a heading, in either header" {
  for code in 0..=0xffff {
    symbol = Char.of(u32(code)) else continue
    spaced = "\"{symbol}a{symbol}\""
    if (ballots_in("ballot,action\n{spaced},") catch _ { continue }) != ["a"] { continue }

    expect rows_in("{spaced},note\n1,") == [["1", ""]]
    expect rows_in("a,note\nnote,{spaced}") fails BadInput {
      message: "line 2: this is a second header",
    }
  }
}
