// A ballot's grid, which has a row for each printed candidate and a column for each rank.

pub type Cell = empty | marked | unclear

// Where a mark is on the ballot. Rows and ranks count from 1, as they do in print.
pub data Mark { row: Int, rank: Int }

// The rows may differ in length, since a grid that was entered wrongly is still accounted for.
pub data Grid { rows: List<List<Cell>> }

table cell_for(symbol: Char) -> Cell {
  '.'        => :empty
  'x' or 'X' => :marked
  else       => :unclear
}

// Reads a grid such as ".x/x.", which ranks the second row first and the first row second.
pub fn Grid.parse(text: Str) -> Grid {
  claim result.rows.size == text.parts('/').size
  claim every row, written in text.split('/').list() {
    symbols = written.trim().char_list()
    result.rows[row].size == symbols.size and every column, symbol in symbols {
      cell = result.rows[row][column]
      (cell is :marked) == (symbol is 'x' | 'X') and (cell is :empty) == (symbol == '.')
    }
  }

  Grid { rows: text.split('/').map(row => row.trim().char_list().map(cell_for)) }
}

// Returns none if the place is outside the grid.
pub fn Grid.cell(self, place: Mark) -> Cell? {
  if not 1 <= place.row <= @rows.size { return none }
  row = @rows[place.row - 1]
  if 1 <= place.rank <= row.size { row[place.rank - 1] } else { none }
}

pub fn Grid.has_shape(self, rows: Int, ranks: Int) -> Bool {
  @rows.size == rows and @rows.all(row => row.size == ranks)
}

pub spec fn Grid.has_mark(self, place: Mark) -> Bool { @cell(place) is some(:marked | :unclear) }

// Lists the marks, clear or not, row by row.
pub fn Grid.marks(self) -> List<Mark> {
  claim every mark in result { @has_mark(mark) }
  claim every mark: Mark { result.count_of(mark) == Int(@has_mark(mark)) }

  var marks = List<Mark>()
  for row, cells in @rows {
    for column, cell in cells {
      invariant every mark: Mark {
        is_passed = mark.row <= row or (mark.row == row + 1 and mark.rank <= column)
        marks.count_of(mark) == Int(@has_mark(mark) and is_passed)
      }

      if cell is not :empty { marks.push(Mark { row: row + 1, rank: column + 1 }) }
    }
  }

  marks
}
