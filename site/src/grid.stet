// The map's square grid. A place is measured in cells from its top left corner, with y running
// down.
import shading { Vec2, sqrt, vec2 }

pub const side = 160
pub const cell_count = side * side
pub const cell_meters = 60
pub const center: Vec2 = vec2(80, 80)

// The island lies within this circle, and all that's outside is the deep. The margin means that
// every cell inside has neighbors on all sides.
pub const radius = 78

pub type Cell = Int where 0 <= it < cell_count

// A number for each cell.
pub type Field = List<F32>

pub fn empty_field() -> Field { List.filled(cell_count, F32(0)) }

// The mean of a cell's four neighbors.
pub fn mean_around(field: Field, cell: Cell) -> F32 {
  (field[cell - 1] + field[cell + 1] + field[cell - side] + field[cell + side]) / 4
}

// The seabed counts in whole millimeters, and everything else in meters.
pub fn meters(length: Int) -> F32 { F32(length) / 1000 }

// An amount to ask of the seabed. Less than nothing is nothing.
pub fn millimeters(length: F32) -> Size { (length * 1000).to_int_clamped(0, 1_000_000_000) }

pub fn cell_at(place: Vec2) -> Cell {
  place.y.to_int_clamped(0, side - 1) * side + place.x.to_int_clamped(0, side - 1)
}

pub fn place_of(cell: Cell) -> Vec2 { vec2(F32(cell % side) + 0.5, F32(cell / side) + 0.5) }

pub fn is_in_the_deep(cell: Cell) -> Bool {
  (place_of(cell) - center).length_squared() >= radius * radius
}

// Visits every cell that isn't in the deep.
pub inline fn each_cell(visit: fn(Cell)) {
  for row in side / 2 - radius..side / 2 + radius {
    rise = F32(row) + 0.5 - center.y
    reach = (sqrt(radius * radius - rise * rise) + 0.5).to_int_clamped(0, radius)
    middle = row * side + side / 2
    for cell in middle - reach..middle + reach { visit(cell) }
  }
}

// Visits those of them that are within reach of a place, with their distances from it.
pub fn each_cell_near(place: Vec2, reach: F32, visit: fn(Cell, F32)) {
  (first, last) = (cell_at(place - reach), cell_at(place + reach))
  for row in first / side..=last / side {
    for cell in row * side + first % side..=row * side + last % side {
      distance = (place_of(cell) - place).length()
      if distance < reach and not is_in_the_deep(cell) { visit(cell, distance) }
    }
  }
}
