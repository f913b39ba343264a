// What corrections and rulings do to a ballot. A change is what either of them asks for. Changes
// have no order, so a later one never overrides an earlier one.
import ./grid { Cell, Grid, Mark }
import ./verdict { Reason }

pub type Change = mark(Mark) | erase(Mark) | layout(Text) | invalid | hold | grid(Grid) | count

pub fn Change.reason(self) -> Reason? {
  match self {
    :mark(_) => :reviewer_mark
    :erase(_) => :reviewer_erase
    :layout(_) => :reviewer_layout
    :invalid => :reviewer_invalid
    :hold => :reviewer_hold
    :grid(_) => :reviewer_grid
    :count => none
  }
}

fn Change.contradicts(self, other: Change) -> Bool {
  match self {
    :mark(place) => other == :erase(place)
    :erase(place) => other == :mark(place)
    :layout(name) => other is :layout(another) and another != name
    :invalid | :hold => other != self
    :grid(_) => other is :mark(_) | :erase(_) | :grid(_) and other != self
    :count => false
  }
}

fn Change.fits(self, grid: Grid) -> Bool {
  match self {
    :mark(place) => grid.cell(place) is not none
    :erase(place) => grid.cell(place) is some(:marked | :unclear)
    :layout(_) | :invalid | :hold | :grid(_) | :count => true
  }
}

// The changes don't hold the ballot or contradict each other, and they fit the grid.
pub spec fn can_apply(grid: Grid, changes: [Change]) -> Bool {
  every change in changes {
    match change {
      :mark(place) => grid.cell(place) is not none and not changes.has(:erase(place))
      :erase(place) => grid.has_mark(place)
      :layout(name) => every other in changes {
        if other is :layout(given) { given == name }
      }
      :invalid => every other in changes { other is :invalid }
      :hold => false
      :grid(given) => every other in changes {
        other is not :mark(_) | :erase(_) and if other is :grid(another) { another == given }
      }
      :count => true
    }
  }
}

// Says why a ballot is held as it was entered, with none of its changes applied.
pub fn reason_to_hold(grid: Grid, changes: [Change]) -> Reason? {
  claim (result is none) == can_apply(grid, changes)

  if changes.has(:hold) { return :reviewer_hold }
  if changes.any(one => changes.any(other => one.contradicts(other))) {
    return :corrections_conflict
  }

  if not changes.all(change => change.fits(grid)) { return :correction_misfit }
  none
}

fn changed_cell(entered: Cell, place: Mark, changes: [Change]) -> Cell {
  if changes.has(:erase(place)) {
    :empty
  } else if changes.has(:mark(place)) {
    :marked
  } else {
    entered
  }
}

// A mark was given in this box, by itself or as part of a new grid.
pub spec fn is_given(place: Mark, changes: [Change]) -> Bool {
  changes.has(:mark(place))
    or any change in changes { change is :grid(given) and given.has_mark(place) }
}

// There's a new grid, and it has no mark in this box.
pub spec fn is_left_out(place: Mark, changes: [Change]) -> Bool {
  any change in changes { change is :grid(given) and not given.has_mark(place) }
}

pub fn changed_grid(entered: Grid, changes: [Change]) -> Grid {
  spec is_replaced = any change in changes { change is :grid(_) }
  claim if is_replaced { changes.has(:grid(result)) }
  claim is_replaced or every place: Mark {
    result.cell(place) == entered.cell(place).map(cell => changed_cell(cell, place, changes))
  }

  // Only the boxes that are named change, and an unclear box stays so until it's named.
  claim is_replaced or every place: Mark {
    is_named = changes.has(:mark(place)) or changes.has(:erase(place))
    if is_named {
      result.cell(place) != :unclear
    } else {
      result.cell(place) == entered.cell(place)
    }
  }

  claim if can_apply(entered, changes) {
    every place: Mark {
      result.has_mark(place)
        == (is_given(place, changes)
          or (entered.has_mark(place)
            and not changes.has(:erase(place))
            and not is_left_out(place, changes)))
    }
  }

  for change in changes {
    if change is :grid(given) { return given }
  }

  rows = List.filled_by(entered.rows.size, row => {
    List.filled_by(entered.rows[row].size, column => {
      changed_cell(entered.rows[row][column], Mark { row: row + 1, rank: column + 1 }, changes)
    })
  })

  Grid { rows }
}

pub fn changed_layout(entered: Str, changes: [Change]) -> Text {
  claim changes.has(:layout(result))
    or (result == entered and every change in changes { change is not :layout(_) })

  for change in changes {
    if change is :layout(name) { return name }
  }

  entered
}
