// Simple seabeds, for the tests of nature's forces and of the census.
import shading { vec2 }
import ../grid { Cell, Field }
import ../rules/seabed { Seabed }

// The cell that's this far east and south of the middle.
pub fn from_middle(east: F32, south: F32) -> Cell { grid.cell_at(grid.center + vec2(east, south)) }

// A field whose values depend on the distance from the middle.
pub fn round_field(value_at: fn(F32) -> F32) -> Field {
  List.filled_by(grid.cell_count, cell => value_at((grid.place_of(cell) - grid.center).length()))
}

// A lagoon 25 meters deep, inside a rim that runs from 30 to 40 cells out.
pub fn ring_depths() -> Field {
  round_field(out => if out < 30 { 25 } else if out < 40 { 2 } else { 300 })
}

pub fn bare_seabed(depths: Field) -> Seabed {
  Seabed(depths.map(depth => (depth * -1000).to_int_clamped()))
}
