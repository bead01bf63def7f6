// Patches of chance from 0 to 1, which stand for all that's too small for the grid to hold. They
// creep across the map as the ages pass.
import shading { Vec2, noise, random, vec2 }
import ../grid { Cell, Field, side }

// A patch is about `size` cells wide, and takes `centuries` to move by its own width.
pub type Patchwork { values: Field = grid.empty_field(), origin: Vec2, size: F32, centuries: F32 }

pub fn Patchwork.new(seed: Int, size: F32, centuries: F32) -> Patchwork {
  var patches = Patchwork { origin: vec2(random(seed), random(seed + 1)) * 500, size, centuries }
  for row in 0..side { patches.renew(row, 0) }
  patches
}

pub fn Patchwork.at(self, cell: Cell) -> F32 { @values[cell] }

// Noise is slow to work out, so each century renews just one row.
pub fn Patchwork.creep(edit self, century: Size) { @renew(century % side, century) }

fn Patchwork.renew(edit self, row: Size, century: Size) {
  shift = @origin + vec2(F32(century) / @centuries, 0)
  for cell in row * side..(row + 1) * side {
    @values[cell] = noise(grid.place_of(cell).rotate(vec2(0.8, 0.6)) / @size + shift)
  }
}
