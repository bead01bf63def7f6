test "each_cell visits just the cells that aren't in the deep" {
  var visited = List<Int>()
  each_cell(cell => visited.push(cell))
  expect visited
    == List.filled_by(cell_count, cell => Int(cell)).filter(cell => not is_in_the_deep(cell))
}

test "a cell's place is in that cell" (cell: Cell) { expect cell_at(place_of(cell)) == cell }
