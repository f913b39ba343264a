// Finds the ballots that a ruling is about.
import csv
import ./ballots { Ballot }
import ./input { Sheet }

// The columns that say which copy is meant.
type Column = ballot | batch | entered_layout | entered_grid

// A ruling's cells in those columns. An empty one fits any ballot.
data Description { id: Text = "", batch: Text = "", layout: Text = "", grid: Text = "" }

// Which of a description's cells aren't empty.
data Filled { id: Bool, batch: Bool, layout: Bool, grid: Bool }

fn Description.set(edit self, column: Column, take cell: Text) {
  match column {
    :ballot => @id = cell
    :batch => @batch = cell
    :entered_layout => @layout = cell
    :entered_grid => @grid = cell
  }
}

fn Description.filled(self) -> Filled {
  Filled { id: @id != "", batch: @batch != "", layout: @layout != "", grid: @grid != "" }
}

fn describe(ballot: Ballot, filled: Filled) -> Description {
  Description {
    id: if filled.id { ballot.id } else { "" },
    batch: if filled.batch { ballot.batch } else { "" },
    layout: if filled.layout { ballot.layout } else { "" },
    grid: if filled.grid { ballot.grid } else { "" },
  }
}

// The ballots that fit one description. `first` is a position among all the ballots.
pub data Matches { first: Int, count: Int = 0, are_alike: Bool = true }

fn index_by(ballots: [Ballot], filled: Filled) -> Map<Description, Matches> {
  var index = Map<Description, Matches>()
  for at, ballot in ballots {
    edit found = index.get_or_insert(describe(ballot, filled), Matches { first: at })
    found.count += 1
    if ballot != ballots[found.first] { found.are_alike = false }
  }

  index
}

// The ballots are indexed once for each choice of filled columns that a ruling makes, since a file
// may rule on thousands of copies of one identifier.
pub type Finder {
  pub readonly ballots: [Ballot],
  indexes: Map<Filled, Map<Description, Matches>> = Map(),
}

pub fn Finder.new(ballots: [Ballot]) -> Finder { Finder { ballots } }

fn Finder.find(edit self, wanted: Description) -> Matches? {
  filled = wanted.filled()
  if not @indexes.has(filled) { @indexes[filled] = index_by(@ballots, filled) }
  @indexes[filled].get(wanted)
}

// A cell from held.csv may have been given a ' to stop it running as a formula. Any cell but the
// identifier is looked for among the copies of `id`.
fn Finder.meaning(edit self, sheet: Sheet, column: Column, id: Str = "") -> Text {
  cell = sheet.cell(column.name)
  unescaped = csv.unescape_formula(cell)
  if unescaped == cell { return unescaped }

  var wanted = Description { id }
  wanted.set(column, unescaped)
  if @find(wanted) is none { return cell }
  wanted.set(column, cell)
  if @find(wanted) is none { return unescaped }
  fail sheet.mistake("{column.name} could mean \"{cell}\" or \"{unescaped}\"")
}

// The ballots that the sheet's row matches have to be alike.
pub fn Finder.match_row(edit self, sheet: Sheet) -> Matches {
  _ = sheet.required("ballot")
  id = @meaning(sheet, :ballot)
  wanted = Description {
    id,
    batch: @meaning(sheet, :batch, id),
    layout: @meaning(sheet, :entered_layout, id),
    grid: @meaning(sheet, :entered_grid, id),
  }

  found = @find(wanted) else fail sheet.mistake("this matches no ballot \"{id}\"")
  if not found.are_alike {
    fail sheet.mistake(
      "copies of \"{id}\" differ, so say which by batch, entered_layout or entered_grid"
    )
  }

  found
}
