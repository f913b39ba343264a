test "rows are candidates and columns are ranks" {
  grid = Grid.parse("..x / X..")
  expect grid.marks() == [Mark { row: 1, rank: 3 }, Mark { row: 2, rank: 1 }]
  expect grid.has_shape(rows: 2, ranks: 3)
  expect not grid.has_shape(rows: 3, ranks: 2)
}

test "any other symbol is one unclear mark" {
  expect Grid.parse(each(".?x", ".1x", ".✓x", ". x")).rows == [[:empty, :unclear, :marked]]
}

test "a ragged or empty grid has the wrong shape" {
  expect not Grid.parse(each("x./.", "x./...", "x./../", "")).has_shape(rows: 2, ranks: 2)
}

test "a place outside the grid has no cell" {
  outside = each(0, 3, Int.min_value(), Int.max_value())
  expect Grid.parse("xx/xx").cell(Mark { row: outside, rank: 1 }) is none
  expect Grid.parse("xx/xx").cell(Mark { row: 1, rank: outside }) is none
}

test "each cell that isn't empty is listed once" (grid: Grid) {
  marks = grid.marks()
  expect marks.size == grid.rows.sum(row => row.count(cell => cell is not :empty))
  expect Set.of(marks).size == marks.size
}
