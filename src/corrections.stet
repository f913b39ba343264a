// The reviewers' corrections. They have no order, so a later one never overrides an earlier one.
import ./grid { Cell, Grid, Mark }
import ./input { Sheet }
import ./verdict { Reason }

// A ruling is one of these too. Only a reviewer can hold, and only a ruling has the last two.
pub type Correction = mark(Mark) | erase(Mark) | layout(Text) | invalid | hold | grid(Grid) | count

// One row of a file of corrections or rulings.
pub data Entry { file: Text, line: Int, ballot_id: Text, change: Correction, by: Text }

pub data Corrections { by_ballot: Map<Text, List<Correction>> = Map(), entries: List<Entry> = [] }

pub fn Corrections.of(self, ballot_id: Str) -> [Correction] {
  if @by_ballot.get(ballot_id) is some(found) { found } else { [] }
}

const reviewer_actions: [Str] = ["mark", "erase", "layout", "invalid", "hold"]

// A file may leave out any of these that its actions don't use.
const reviewer_details: [Str] = ["row", "rank", "layout"]

fn parse_position(sheet: Sheet, column: Str) -> Int {
  if sheet.required(column).to_int() is some(position) and position >= 1 { return position }
  fail sheet.mistake("{column} must be a whole number from 1")
}

fn parse_mark(sheet: Sheet) -> Mark {
  Mark { row: parse_position(sheet, "row"), rank: parse_position(sheet, "rank") }
}

const grid_symbols = ascii_set("xX./")

fn parse_grid(sheet: Sheet) -> Grid {
  text = sheet.required("grid")
  if text.bytes.all(symbol => grid_symbols.has(symbol)) { return Grid.parse(text) }
  fail sheet.mistake("grid may have only x, X, . and /")
}

pub fn parse_row(sheet: Sheet, actions: [Str], detail_columns: [Str]) -> Correction {
  action = sheet.required("action").lower_ascii()
  if not actions.has(action) {
    last = actions.size - 1
    fail sheet.mistake("action must be {actions[..last].join(", ")} or {actions[last]}")
  }

  correction: Correction = match action {
    "mark" => :mark(parse_mark(sheet))
    "erase" => :erase(parse_mark(sheet))
    "layout" => :layout(sheet.required("layout"))
    "invalid" => :invalid
    "hold" => :hold
    "grid" => :grid(parse_grid(sheet))
    "count" => :count
    else => panic("each action that a file allows is listed here")
  }

  // "invalid" with a row may have been meant for one mark, and not for the whole ballot.
  for column in detail_columns {
    is_used = match column {
      "layout" => correction is :layout(_)
      "grid" => correction is :grid(_)
      else => correction is :mark(_) | :erase(_)
    }

    if not is_used and not sheet.cell(column).is_empty() {
      fail sheet.mistake("{action} takes no {column}")
    }
  }

  correction
}

// An unknown identifier is refused, or the ballot that was meant would be counted uncorrected.
pub fn Corrections.add_file(edit self, file: Str, text: Str, ballot_ids: Set<Text>) {
  var sheet = Sheet.open(text, ["ballot", "action"])
  while sheet.next() {
    id = sheet.required("ballot")
    if not ballot_ids.has(id) { fail sheet.mistake("there's no ballot \"{id}\"") }
    correction = parse_row(sheet, reviewer_actions, reviewer_details)
    @by_ballot.get_or_insert(id, []).push_unique(correction)
    @entries.push(Entry {
      file,
      line: sheet.line(),
      ballot_id: id,
      change: correction,
      by: sheet.cell("reviewer"),
    })
  }
}

pub fn Correction.action(self) -> Str {
  match self {
    :mark(_) => "mark"
    :erase(_) => "erase"
    :layout(_) => "layout"
    :invalid => "invalid"
    :hold => "hold"
    :grid(_) => "grid"
    :count => "count"
  }
}

pub fn Correction.reason(self) -> Reason? {
  match self {
    :mark(_) => :reviewer_mark
    :erase(_) => :reviewer_erase
    :layout(_) => :reviewer_layout
    :invalid => :reviewer_invalid
    :hold => :reviewer_hold
    :grid(_) => :reviewer_grid
    :count => none
  }
}

fn Correction.contradicts(self, other: Correction) -> Bool {
  match self {
    :mark(place) => other == :erase(place)
    :erase(place) => other == :mark(place)
    :layout(name) => other is :layout(another) and another != name
    :invalid | :hold => other != self
    :grid(_) => other is :mark(_) | :erase(_) | :grid(_) and other != self
    :count => false
  }
}

fn Correction.fits(self, grid: Grid) -> Bool {
  match self {
    :mark(place) => grid.cell(place) is not none
    :erase(place) => grid.cell(place) is some(:marked | :unclear)
    :layout(_) | :invalid | :hold | :grid(_) | :count => true
  }
}

// The reviewers don't hold the ballot or contradict each other, and their corrections fit the grid.
pub spec fn can_apply(grid: Grid, changes: [Correction]) -> Bool {
  every change in changes {
    match change {
      :mark(place) => grid.cell(place) is not none and not changes.has(:erase(place))
      :erase(place) => grid.has_mark(place)
      :layout(name) => every other in changes {
        if other is :layout(given) { given == name }
      }
      :invalid => every other in changes { other is :invalid }
      :hold => false
      :grid(given) => every other in changes {
        other is not :mark(_) | :erase(_) and if other is :grid(another) { another == given }
      }
      :count => true
    }
  }
}

// Says why a ballot is held as it was entered, with none of its corrections applied.
pub fn reason_to_hold(grid: Grid, changes: [Correction]) -> Reason? {
  claim (result is none) == can_apply(grid, changes)

  if changes.has(:hold) { return :reviewer_hold }
  if changes.any(one => changes.any(other => one.contradicts(other))) {
    return :corrections_conflict
  }

  if not changes.all(change => change.fits(grid)) { return :correction_misfit }
  none
}

fn corrected_cell(entered: Cell, place: Mark, changes: [Correction]) -> Cell {
  if changes.has(:erase(place)) {
    :empty
  } else if changes.has(:mark(place)) {
    :marked
  } else {
    entered
  }
}

// A mark was given in this box, by itself or as part of a new grid.
pub spec fn is_given(place: Mark, changes: [Correction]) -> Bool {
  changes.has(:mark(place))
    or any change in changes { change is :grid(given) and given.has_mark(place) }
}

// There's a new grid, and it has no mark in this box.
pub spec fn is_left_out(place: Mark, changes: [Correction]) -> Bool {
  any change in changes { change is :grid(given) and not given.has_mark(place) }
}

pub fn corrected_grid(entered: Grid, changes: [Correction]) -> Grid {
  spec is_replaced = any change in changes { change is :grid(_) }
  claim if is_replaced { changes.has(:grid(result)) }
  claim is_replaced or every place: Mark {
    result.cell(place) == entered.cell(place).map(cell => corrected_cell(cell, place, changes))
  }

  // Reviewers change only the boxes that they name, and an unclear box stays so until they do.
  claim is_replaced or every place: Mark {
    is_named = changes.has(:mark(place)) or changes.has(:erase(place))
    if is_named {
      result.cell(place) != :unclear
    } else {
      result.cell(place) == entered.cell(place)
    }
  }

  claim if can_apply(entered, changes) {
    every place: Mark {
      result.has_mark(place)
        == (is_given(place, changes)
          or (entered.has_mark(place)
            and not changes.has(:erase(place))
            and not is_left_out(place, changes)))
    }
  }

  for change in changes {
    if change is :grid(given) { return given }
  }

  rows = List.filled_by(entered.rows.size, row => {
    List.filled_by(entered.rows[row].size, column => {
      corrected_cell(entered.rows[row][column], Mark { row: row + 1, rank: column + 1 }, changes)
    })
  })

  Grid { rows }
}

pub fn corrected_layout(entered: Str, changes: [Correction]) -> Text {
  claim changes.has(:layout(result))
    or (result == entered and every change in changes { change is not :layout(_) })

  for change in changes {
    if change is :layout(name) { return name }
  }

  entered
}
