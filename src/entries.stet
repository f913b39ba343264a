// Reads one row of a file of corrections or rulings.
import ./changes { Change }
import ./grid { Grid, Mark }
import ./input { Sheet }

// A file may leave out any of its detail columns that its actions don't use.
pub table Source | detail_columns: [Str] {
  correction     | ["row", "rank", "layout"]
  ruling         | ["row", "rank", "layout", "grid"]
}

// The words that the `action` column may have, which files allow each, and the cells that it uses.
pub table ChangeKind | sources: [Source]      | detail_columns: [Str] {
  mark               | [:correction, :ruling] | ["row", "rank"]
  erase              | [:correction, :ruling] | ["row", "rank"]
  layout             | [:correction, :ruling] | ["layout"]
  invalid            | [:correction, :ruling] | []
  hold               | [:correction]          | []
  grid               | [:ruling]              | ["grid"]
  count              | [:ruling]              | []
}

pub data Entry {
  file: Text,
  line: Int,
  ballot_id: Text,
  kind: ChangeKind,
  change: Change,
  by: Text,
}

fn parse_kind(sheet: Sheet, source: Source) -> ChangeKind {
  word = sheet.required("action").lower_ascii()
  if ChangeKind.from_name(word) is some(kind) and kind.sources.has(source) { return kind }

  allowed = ChangeKind.all.filter(kind => kind.sources.has(source)).map(kind => kind.name)
  last = allowed.size - 1
  fail sheet.mistake("action must be {allowed[..last].join(", ")} or {allowed[last]}")
}

fn parse_position(sheet: Sheet, column: Str) -> Int {
  if sheet.required(column).to_int() is some(position) and position >= 1 { return position }
  fail sheet.mistake("{column} must be a whole number from 1")
}

fn parse_mark(sheet: Sheet) -> Mark {
  Mark { row: parse_position(sheet, "row"), rank: parse_position(sheet, "rank") }
}

const grid_symbols = ascii_set("xX./")

fn parse_grid(sheet: Sheet) -> Grid {
  text = sheet.required("grid")
  if text.bytes.all(symbol => grid_symbols.has(symbol)) { return Grid.parse(text) }
  fail sheet.mistake("grid may have only x, X, . and /")
}

fn parse_change(sheet: Sheet, kind: ChangeKind) -> Change {
  match kind {
    :mark => :mark(parse_mark(sheet))
    :erase => :erase(parse_mark(sheet))
    :layout => :layout(sheet.required("layout"))
    :invalid => :invalid
    :hold => :hold
    :grid => :grid(parse_grid(sheet))
    :count => :count
  }
}

// The caller has found the ballot that the row is about.
pub fn Entry.parse(sheet: Sheet, source: Source, file: Str, ballot_id: Str) -> Entry {
  kind = parse_kind(sheet, source)
  change = parse_change(sheet, kind)

  // "invalid" with a row may have been meant for one mark, and not for the whole ballot.
  for column in source.detail_columns {
    if not kind.detail_columns.has(column) and not sheet.cell(column).is_empty() {
      fail sheet.mistake("{kind.name} takes no {column}")
    }
  }

  by = match source {
    :correction => sheet.cell("reviewer")
    :ruling => sheet.required("by")
  }

  Entry { file, line: sheet.line(), ballot_id, kind, change, by }
}
