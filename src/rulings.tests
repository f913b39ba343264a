import csv
import unicode
import ./grid { Grid, Mark }
import ./input { BadInput }
import ./job { Job }
import ./reports
import ./samples { ballot, sample_contest, sample_job }
import ./settling

const entered: List<Ballot> = [
  ballot("1", "A", "x."),
  ballot("2", "A", "x."),
  ballot("2", "A", "x."),
  ballot("2", "A", "x.", "south"),
  ballot("2", "B", "x."),
  ballot("2", "A", "X."),
]

// Returns each ballot's rulings.
fn parse_rows(text: Str, received: [Ballot] = entered) -> List<List<Change>> {
  var all = Rulings {}, finder = Finder(received)
  all.add_file("rulings.csv", text, edit finder)
  received.map(each => copy all.of(each))
}

const action_header = "ballot,action,row,rank,layout,grid,by\n"

test "each action is read, and a row with none is passed over" {
  rows = """
    1,mark,2,3,,,RO
    1,Erase,1,1,,,RO
    9,,1,1,,,
    1,layout,,,B,,RO
    1,invalid,,,,,RO
    1,grid,,,,X./.x,RO
    1,grid,,,,x./.X,RO
    1,count,,,,,RO
    1,count,,,,,Deputy
    """
  expect parse_rows(action_header + rows)[0] == [
    :mark(Mark { row: 2, rank: 3 }),
    :erase(Mark { row: 1, rank: 1 }),
    :layout("B"),
    :invalid,
    :grid(Grid.parse("x./.x")),
    :count,
  ]
}

test "a ruling that can't be understood stops the run" {
  (row, message) = each(
    ("9,count,,,,,RO", `this matches no ballot "9"`),
    (",count,,,,,RO", "ballot is empty"),
    ("1,count,,,,, ", "by is empty"),
    ("1,hold,,,,,RO", "action must be mark, erase, layout, invalid, grid or count"),
    ("1,grid,,,,,RO", "grid is empty"),
    ("1,grid,,,,x./.?,RO", "grid may have only x, X, . and /"),
    ("1,grid,,,,x. / .x,RO", "grid may have only x, X, . and /"),
    ("1,grid,,,B,x.,RO", "grid takes no layout"),
    ("1,count,,,,x.,RO", "count takes no grid"),
    ("1,invalid,1,1,,,RO", "invalid takes no row"),
    ("1,count,,,B,,RO", "count takes no layout"),
  )
  expect parse_rows(action_header + row) fails BadInput { message: "line 2: {message}" }
  expect parse_rows("ballot,action\n") fails BadInput { message: `there's no "by" column` }
}

// Returns 1 for each ballot that the cells match, and 0 for the others.
fn matched(cells: Str, received: [Ballot] = entered) -> List<Int> {
  parse_rows("ballot,batch,entered_layout,entered_grid,action,by\n{cells},count,RO", received)
    .map(found => found.size)
}

test "the filled cells say which copy is meant, and it matches all that are alike" {
  expect matched(each("1,,,", "1,north,A,x.")) == [1, 0, 0, 0, 0, 0]
  expect matched("2,north,A,x.") == [0, 1, 1, 0, 0, 0]
  expect matched("2,south,,") == [0, 0, 0, 1, 0, 0]
  expect matched("2,,B,") == [0, 0, 0, 0, 1, 0]
  expect matched("2,,,X.") == [0, 0, 0, 0, 0, 1]
}

test "a ruling that matches no copy, or unlike ones, stops the run" {
  expect matched(each("1,south,,", "1,,B,", "1,,,X.")) fails BadInput {
    message: `line 2: this matches no ballot "1"`,
  }

  expect matched(each("2,,,", "2,north,A,", "2,north,,x.", "2,,A,x.")) fails BadInput {
    message: `line 2: copies of "2" differ, so say which by batch, entered_layout or entered_grid`,
  }
}

test "a cell is found with or without a leading quote, unless both ways name something" {
  odd: List<Ballot> = [ballot("-a", "=A", "@x", "+b"), ballot("'-c", "A", "x", "'+b")]
  expect matched(each("'-a,'+b,'=A,'@x", "-a,+b,=A,@x"), odd) == [1, 0]
  expect matched(each("''-c,''+b,,", "'-c,'+b,,"), odd) == [0, 1]
  expect matched(each("',,,", "-a,',,"), odd[..1]) fails BadInput { .. }
  expect matched("'-a,+b,,", odd + [ballot("'-a", "A", "x")]) fails BadInput {
    message: `line 2: ballot could mean "'-a" or "-a"`,
  }

  expect matched("-a,'+b,A,", odd + [ballot("-a", "A", "x", "'+b")]) fails BadInput {
    message: `line 2: batch could mean "'+b" or "+b"`,
  }
}

const odd_pieces: List<Text> = ["'", "=", "-", "+", "@", ",", ";", "\t", `"`, " ", "7", "é"]

type Piece = Int where 0 <= it < 12

test "a row of held.csv matches its own ballot, whatever was entered" (pieces: [[Piece; 3]; 4]) {
  cells = pieces.map(cell => copy unicode.trim(cell.map(at => odd_pieces[at]).join("")))
  held = ballot("{cells[0]}1", cells[1], cells[2], "{cells[3]}b")
  decisions = settling.settle_all(sample_job(), [held])
  form = reports.held_csv(sample_contest(), decisions)

  var rows = csv.rows(form, ','), filled = ""
  (rows[1][8], rows[1][11]) = ("invalid", "RO")
  for row in rows { csv.add_exact_row(edit filled, row, ',') }
  expect parse_rows(filled, [held]) == [[:invalid]]
}

// The first two share an identifier, and the last two a batch.
const kinds: List<Ballot> = [
  ballot("1", "web", "x../.../...", "south"),
  ballot("1", "web", "x../.../..."),
  ballot("2", "web", "x../.../..."),
]

type Kind = Int where 0 <= it < 3
type CopyCount = Int where 1 <= it <= 3
data Row { kind: Kind, is_invalid: Bool, gives_grid: Bool }

fn Row.text(self) -> Text {
  named = kinds[@kind]
  grid: Str = if @gives_grid { named.grid } else { "" }
  "{named.id},{named.batch},{grid},{if @is_invalid { "invalid" } else { "count" }},RO\n"
}

fn invalid_rows(file: [Row], kind: Int) -> Int {
  file.count(row => row.is_invalid and row.kind == kind)
}

test "invalid never voids more copies than its file has rows for, and enough rows will do" (
  copies: [CopyCount; 3],
  files: [List<Row>; 2],
) {
  var received = List<Ballot>()
  for kind, count in copies { received += List.filled(count, kinds[kind]) }

  var all_rulings = Rulings {}, finder = Finder(received)
  for file in files {
    text = "ballot,batch,entered_grid,action,by\n" + file.map(row => row.text()).join("")
    all_rulings.add_file("rulings.csv", text, edit finder) catch _ {
      expect file.any(row => row.is_invalid and invalid_rows(file, row.kind) < copies[row.kind])
      return
    }
  }

  decisions = settling.settle_all(Job { ..sample_job(), rulings: all_rulings }, received)
  for file in files {
    for row in file.filter(row => row.is_invalid) {
      voided = decisions.count(
        each => each.ballot == kinds[row.kind] and each.verdict.reasons.has(:reviewer_invalid)
      )
      expect voided <= invalid_rows(file, row.kind)
    }
  }
}
