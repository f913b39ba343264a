// The reviewers' corrections.
import ./changes { Change }
import ./grid { Grid, Mark }
import ./input { Sheet }

// One row of a file of corrections or rulings.
pub data Entry { file: Text, line: Int, ballot_id: Text, change: Change, by: Text }

pub data Corrections { by_ballot: Map<Text, List<Change>> = Map(), entries: List<Entry> = [] }

pub fn Corrections.of(self, ballot_id: Str) -> [Change] {
  if @by_ballot.get(ballot_id) is some(found) { found } else { [] }
}

const reviewer_actions: [Str] = ["mark", "erase", "layout", "invalid", "hold"]

// A file may leave out any of these that its actions don't use.
const reviewer_details: [Str] = ["row", "rank", "layout"]

fn parse_position(sheet: Sheet, column: Str) -> Int {
  if sheet.required(column).to_int() is some(position) and position >= 1 { return position }
  fail sheet.mistake("{column} must be a whole number from 1")
}

fn parse_mark(sheet: Sheet) -> Mark {
  Mark { row: parse_position(sheet, "row"), rank: parse_position(sheet, "rank") }
}

const grid_symbols = ascii_set("xX./")

fn parse_grid(sheet: Sheet) -> Grid {
  text = sheet.required("grid")
  if text.bytes.all(symbol => grid_symbols.has(symbol)) { return Grid.parse(text) }
  fail sheet.mistake("grid may have only x, X, . and /")
}

pub fn parse_row(sheet: Sheet, actions: [Str], detail_columns: [Str]) -> Change {
  action = sheet.required("action").lower_ascii()
  if not actions.has(action) {
    last = actions.size - 1
    fail sheet.mistake("action must be {actions[..last].join(", ")} or {actions[last]}")
  }

  change: Change = match action {
    "mark" => :mark(parse_mark(sheet))
    "erase" => :erase(parse_mark(sheet))
    "layout" => :layout(sheet.required("layout"))
    "invalid" => :invalid
    "hold" => :hold
    "grid" => :grid(parse_grid(sheet))
    "count" => :count
    else => panic("each action that a file allows is listed here")
  }

  // "invalid" with a row may have been meant for one mark, and not for the whole ballot.
  for column in detail_columns {
    is_used = match column {
      "layout" => change is :layout(_)
      "grid" => change is :grid(_)
      else => change is :mark(_) | :erase(_)
    }

    if not is_used and not sheet.cell(column).is_empty() {
      fail sheet.mistake("{action} takes no {column}")
    }
  }

  change
}

// An unknown identifier is refused, or the ballot that was meant would be counted uncorrected.
pub fn Corrections.add_file(edit self, file: Str, text: Str, ballot_ids: Set<Text>) {
  var sheet = Sheet.open(text, ["ballot", "action"])
  while sheet.next() {
    id = sheet.required("ballot")
    if not ballot_ids.has(id) { fail sheet.mistake("there's no ballot \"{id}\"") }
    change = parse_row(sheet, reviewer_actions, reviewer_details)
    @by_ballot.get_or_insert(id, []).push_unique(change)
    @entries.push(Entry {
      file,
      line: sheet.line(),
      ballot_id: id,
      change,
      by: sheet.cell("reviewer"),
    })
  }
}
