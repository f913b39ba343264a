import csv
import ./input { BadInput }

const ballot_header = "batch,ballot,layout,grid\n"

test "a spreadsheet's export is read" {
  expect parse("\u{feff}Grid,Note, Batch,Ballot,Layout\r\nx./.x,\"a, b\",north, 007 ,A\r\n,,,,\r\n")
    == [Ballot { batch: "north", id: "007", layout: "A", grid: "x./.x" }]
}

test "a ballot with no layout or grid is still received" {
  expect parse("{ballot_header}north,1,,\n")
    == [Ballot { batch: "north", id: "1", layout: "", grid: "" }]
}

test "a file is refused if its ballots can't be told apart" {
  expect parse("") fails BadInput { message: `there's no "batch" column` }
  expect parse("batch,ballot,layout\n") fails BadInput { message: `there's no "grid" column` }
  expect parse("{ballot_header}north,,A,x\n") fails BadInput { message: "line 2: ballot is empty" }
  expect parse("{ballot_header},1,A,x\n") fails BadInput { message: "line 2: batch is empty" }
  expect parse(
    each("{ballot_header}north,1,A\n", "{ballot_header}north,1,A,\"x\n")
  ) fails BadInput { .. }
}

test "a file is refused if two columns could be the grid" {
  expect parse("batch,ballot,layout,grid,{each("grid", " Grid")}\nnorth,1,A,x,.\n") fails BadInput {
    message: "two columns have the same name, on line 1",
  }
}

type Odd = Int where 0 <= it < 6

const odd_cells: List<Text> = ["1", "a,b", `"`, "two\u{2028}lines", "é", "x./.x"]

test "no ballot is lost or changed, whatever its line holds" (rows: List<[Odd; 4]>) {
  var text: Text = ballot_header
  for row in rows {
    csv.add_exact_row(edit text, row.map(at => odd_cells[at]), ',')
  }

  expect parse(text) == rows.map(row => Ballot {
    batch: odd_cells[row[0]],
    id: odd_cells[row[1]],
    layout: odd_cells[row[2]],
    grid: odd_cells[row[3]],
  })
}

test "whichever cells are ditto marks, each line is a ballot or the file is refused" {
  columns = each("batch,ballot,layout,grid", "batch,ballot,note,layout,grid")
  width = columns.split(',').count()
  for dittos in 0..(1 << (3 * width)) {
    cells = List.filled_by(3 * width, at => if ((dittos >> at) & 1) == 1 { `"` } else { "x" })
    rows = cells.chunks(width).map(row => row.join(",")).join("\n")
    found = parse("{columns}\n{rows}") catch _ { continue }
    expect found.size == 3
  }
}

// How some program writes a ballot file. Its columns are sorted by `positions`.
data Export { positions: [u8; 4], has_byte_order_mark: Bool, is_capitalized: Bool, is_spaced: Bool }

fn Export.text(self, id: Str) -> Text {
  names = if @is_capitalized { ballot_header.upper_ascii() } else { ballot_header }
  columns = [0, 1, 2, 3].sorted_by(at => @positions[at])
  var text: Text = if @has_byte_order_mark { "\u{feff}" } else { "" }
  for line in "{names}north,{id},A,x".lines() {
    cells = line.split(',').list()
    text.add(columns.map(at => cells[at]).join(if @is_spaced { ", " } else { "," }) + "\n")
  }

  text
}

test "two files that are joined give just their own ballots, or are refused" (
  one: Export,
  other: Export,
) {
  (first, second) = (one.text("1"), other.text("2"))
  apart = parse(first) + parse(second)
  joined: List<Ballot>? = parse(first + second) catch _ { none }
  expect joined is none or joined == apart
}

// The first three are what a file of rulings needs.
const ruling_cells: List<(Text, Text)> = [
  ("ballot", "1"),
  ("Action", "invalid"),
  (" by", "RO"),
  ("batch", "north"),
  ("layout", ""),
  ("grid", ""),
  ("note", "torn"),
]

test "a file of rulings adds no ballot, whatever its columns, even below a file of ballots" (
  has_optional: [Bool; 4],
  positions: [u8; 7],
  row_count: u8,
) {
  cells = [0, 1, 2, 3, 4, 5, 6]
    .filter(at => at < 3 or has_optional[at - 3])
    .sorted_by(at => positions[at])
    .map(at => ruling_cells[at])
  row = cells.map(cell => cell.1).join(",") + "\n"
  rulings = cells.map(cell => cell.0).join(",") + "\n" + row.repeat(row_count % 3)
  expect parse(rulings) fails BadInput { message: "line 1: {rulings_message}" }

  padding = ",".repeat(max(cells.size - 4, 0))
  above = "batch,ballot,layout,grid{padding}\nnorth,1,A,x{padding}\n"
  expect parse(above).size == 1
  expect parse(above + rulings) fails BadInput { .. }
}

test "a column for action or for by, without the other, is ignored" {
  expect parse("batch,ballot,layout,grid,{each("action", "by")}\naction,by,A,x,invalid\n")
    == [Ballot { batch: "action", id: "by", layout: "A", grid: "x" }]
}
