// The returning officer's rulings: which corrections they overrule, and which ballots they match.
import csv
import ./ballots { Ballot }
import ./changes { Change }
import ./entries { Entry }
import ./input { Sheet, mistake_at }

// One row of a file of rulings.
pub data Ruling {
  entry: Entry,
  first_match: Int,  // the position of the first ballot that it matches
  candidate: Text,   // as it was written, and may be empty
}

pub data Rulings {
  by_copy: Map<Ballot, List<Change>> = Map(),  // copies that are alike share their rulings
  entries: List<Ruling> = [],
}

pub fn Rulings.of(self, ballot: Ballot) -> [Change] {
  if @by_copy.get(ballot) is some(found) { found } else { [] }
}

// The table of rulings, from the correction's side.
pub spec fn is_overruled(correction: Change, rulings: [Change]) -> Bool {
  rulings.has(:invalid) or match correction {
    :mark(place) | :erase(place) => rulings.has(:mark(place))
      or rulings.has(:erase(place))
      or any ruling in rulings { ruling is :grid(_) }
    :layout(_) => any ruling in rulings { ruling is :layout(_) }
    :invalid | :hold => rulings.has(:count)
    :grid(_) | :count => false
  }
}

pub fn overrule(rulings: [Change], correction: Change) -> Bool {
  claim result == is_overruled(correction, rulings)

  rulings.any(ruling => match ruling {
    :mark(place) | :erase(place) => correction == :mark(place) or correction == :erase(place)
    :layout(_) => correction is :layout(_)
    :invalid => true
    :grid(_) => correction is :mark(_) | :erase(_)
    :count => correction is :hold | :invalid
    :hold => false
  })
}

pub fn in_force(corrections: [Change], rulings: [Change]) -> List<Change> {
  claim every change: Change {
    result.has(change)
      == (rulings.has(change) or (corrections.has(change) and not is_overruled(change, rulings)))
  }

  claim if rulings.size == 0 { result == corrections }

  corrections.filter(correction => not overrule(rulings, correction)) + rulings
}

const matching_columns: [Str] = ["ballot", "batch", "entered_layout", "entered_grid"]

// A cell for each of the matching columns. An empty one fits any ballot.
type Description = [Text; 4]

fn describe(ballot: Ballot, is_filled: [Bool]) -> Description {
  var cells: Description = [ballot.id, ballot.batch, ballot.layout, ballot.grid]
  for column in 0..cells.size {
    if not is_filled[column] { cells[column] = "" }
  }

  cells
}

data Matches { first: Int, count: Int = 0, are_alike: Bool = true }

// The ballots are indexed once for each choice of filled columns that a ruling makes, since a file
// may rule on thousands of copies of one identifier.
pub type Finder { ballots: [Ballot], indexes: Map<List<Bool>, Map<Description, Matches>> = Map() }

fn index_by(ballots: [Ballot], is_filled: [Bool]) -> Map<Description, Matches> {
  var index = Map<Description, Matches>()
  for at, ballot in ballots {
    edit found = index.get_or_insert(describe(ballot, is_filled), Matches { first: at })
    found.count += 1
    if ballot != ballots[found.first] { found.are_alike = false }
  }

  index
}

pub fn Finder.new(ballots: [Ballot]) -> Finder { Finder { ballots } }

fn Finder.find(edit self, wanted: Description) -> Matches? {
  is_filled = wanted.map(cell => not cell.is_empty())
  if not @indexes.has(is_filled) { @indexes[is_filled] = index_by(@ballots, is_filled) }
  @indexes[is_filled].get(wanted)
}

// A cell from held.csv may have been given a ' to stop it running as a formula. Any cell but the
// identifier is looked for among the copies of `id`.
fn Finder.meaning(edit self, sheet: Sheet, column: Int, id: Str = "") -> Text {
  cell = sheet.cell(matching_columns[column])
  unescaped = csv.unescape_formula(cell)
  if unescaped == cell { return unescaped }

  var wanted: Description = [id, "", "", ""]
  wanted[column] = unescaped
  if @find(wanted) is none { return cell }
  wanted[column] = cell
  if @find(wanted) is none { return unescaped }
  fail sheet.mistake("{matching_columns[column]} could mean \"{cell}\" or \"{unescaped}\"")
}

// The ballots that the sheet's row matches have to be alike.
fn Finder.match_row(edit self, sheet: Sheet) -> Matches {
  _ = sheet.required("ballot")
  id = @meaning(sheet, 0)
  var wanted: Description = [id, "", "", ""]
  for column in 1..wanted.size { wanted[column] = @meaning(sheet, column, id) }

  found = @find(wanted) else fail sheet.mistake("this matches no ballot \"{id}\"")
  if not found.are_alike {
    fail sheet.mistake(
      "copies of \"{id}\" differ, so say which by batch, entered_layout or entered_grid"
    )
  }

  found
}

// One file's `invalid` rows for a ballot and the copies that are like it.
data Voiding { first_line: Int, copies: Int, rows: Int = 0 }

pub const needed_columns: List<Text> = ["ballot", "action", "by"]

pub fn Rulings.add_file(edit self, file: Str, text: Str, edit finder: Finder) {
  var sheet = Sheet.open(text, needed_columns)
  var voidings = Map<Int, Voiding>()  // by the position of the first copy
  while sheet.next() {
    if sheet.cell("action").is_empty() { continue }
    found = finder.match_row(sheet)
    ballot = finder.ballots[found.first]
    entry = Entry.parse(sheet, :ruling, file, ballot.id)
    @by_copy.get_or_insert(ballot, []).push_unique(entry.change)
    if entry.change is :invalid {
      started = Voiding { first_line: entry.line, copies: found.count }
      voidings.get_or_insert(found.first, started).rows += 1
    }

    @entries.push(Ruling { entry, first_match: found.first, candidate: sheet.cell("candidate") })
  }

  // With fewer rows than copies, the officer may have meant to leave the voter one.
  for at, voiding in voidings {
    if voiding.rows < voiding.copies {
      id = finder.ballots[at].id
      fail mistake_at(
        voiding.first_line,
        "\"{id}\" has {voiding.copies} copies that are alike, and invalid would void "
          + "them all. Give each an invalid row in this file, or rule count alone to keep one copy",
      )
    }
  }
}
