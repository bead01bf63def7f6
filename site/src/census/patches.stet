// Groups of cells that touch by their sides.
import ../grid { Cell, side }

// From a cell to those that it touches.
const ways = [1, -1, side, -side]

pub fn borders(patch: [Cell], is_beside: fn(Cell) -> Bool) -> Bool {
  patch.any(cell => ways.any(way => is_beside(cell + way)))
}

// Groups the cells that pass a test with those that they touch, and leaves out any group that has
// fewer than `smallest` cells.
pub fn patches_of(smallest: Int, belongs: fn(Cell) -> Bool) -> List<List<Cell>> {
  var is_waiting = List.filled(grid.cell_count, false), found = List<List<Cell>>()
  grid.each_cell(cell => { is_waiting[cell] = belongs(cell) })
  for cell in 0..grid.cell_count {
    if is_waiting[cell] { found.push(flood(edit is_waiting, cell)) }
  }

  found.filter(patch => patch.size >= smallest)
}

fn flood(edit is_waiting: List<Bool>, start: Cell) -> List<Cell> {
  var patch = List<Cell>()
  var frontier: List<Cell> = [start]
  while frontier.pop() is some(cell) {
    if not replace(edit is_waiting[cell], false) { continue }
    patch.push(cell)
    for way in ways { frontier.push(cell + way) }
  }

  patch
}
