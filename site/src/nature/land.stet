// Dry land. Plants take it over, and rain cuts valleys in the volcano and muddies the sea at their
// mouths.
import shading { smoothstep, sqrt }
import ../grid { Cell, Field, millimeters, side }
import ../rules/seabed { Seabed, only_reshapes }
import ./sea { Sea }

// Plants need ground that's this many meters above the salt water.
const lowest_plants = 0.8

// `plants` is the share of each cell that's green. `streams` is how many cells' rain runs through
// it. `heat` goes from 1 for molten lava to 0 for cold rock.
pub type Land {
  pub readonly plants: Field,
  pub readonly streams: Field = grid.empty_field(),
  pub readonly heat: Field = grid.empty_field(),
}

// A young volcano is already green, apart from its summit.
pub fn Land.new(depths: Field) -> Land {
  Land {
    plants: depths.map(depth => if depth < -lowest_plants {
      smoothstep(-190, -70, depth)
    } else {
      0
    }),
  }
}

pub fn Land.step(edit self, edit bed: Seabed, edit sea: Sea) {
  claim only_reshapes(old bed, bed)

  upstream = replace(edit @streams, grid.empty_field())
  grid.each_cell(cell => {
    invariant only_reshapes(old bed, bed)

    height = -sea.depths[cell]
    @plants[cell] += if height > lowest_plants {
      (1 - @plants[cell]) / (25 + height)
    } else {
      @plants[cell] * -0.15
    }

    if height > 0 and bed.columns[cell].bedrock() == :basalt {
      @run_off(edit bed, edit sea, cell, upstream[cell] + 1)
    }
  })
}

pub fn Land.uproot(edit self, cell: Cell, share: F32) { @plants[cell] *= 1 - share }

pub fn Land.burn(edit self, cell: Cell, heat: F32) {
  @uproot(cell, 1)
  @heat[cell] = max(@heat[cell], heat)
}

// Lava cools by the viewer's clock, since a century passes too quickly to see it glow.
pub fn Land.cool(edit self, seconds: F32) {
  for edit heat in @heat { heat = max(heat - seconds * 0.3, 0) }
}

// Passes a cell's water downhill. A larger or steeper stream cuts faster.
fn Land.run_off(edit self, edit bed: Seabed, edit sea: Sea, cell: Cell, water: F32) {
  (below, fall) = steepest_way_down(sea.depths, cell)
  if below == cell { return }
  bed.quarry(cell, millimeters(0.0005 * (sqrt(water) - 1) * min(fall, -sea.depths[cell])))
  if sea.depths[below] > 0 {
    sea.ebb.muddy(below, water / (water + 250))
  } else {
    @streams[below] += water
  }
}

const ways_out = [1, -1, side, -side, side + 1, side - 1, 1 - side, -1 - side]

// A neighbor, and the fall toward it over one cell's width. In a hollow, it's the cell itself.
fn steepest_way_down(depths: Field, cell: Cell) -> (Cell, F32) {
  var lowest = cell
  var steepest: F32 = 0
  for k, way in ways_out {
    fall = (depths[cell + way] - depths[cell]) * (if k < 4 { F32(1) } else { sqrt(0.5) })
    if fall > steepest { (lowest, steepest) = (cell + way, fall) }
  }

  (lowest, steepest)
}
