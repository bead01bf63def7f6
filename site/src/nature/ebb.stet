// Surf and tide heap water up behind a reef, and it drains back out by the deepest gaps. It takes
// the lagoon's murk with it and scours its way, so a gap that carries enough of it stays a pass.
import shading { smoothstep, vec2 }
import ../grid { Cell, Field, side }

// `head` is how high the water is heaped. `east` and `south` are the flows from each cell into
// those neighbors. `scour` and `murk` are 0 in still, clear water, and about 1 at their worst.
pub type Ebb {
  head: Field = grid.empty_field(),
  pub readonly east: Field = grid.empty_field(),
  pub readonly south: Field = grid.empty_field(),
  pub readonly scour: Field = grid.empty_field(),
  pub readonly murk: Field = grid.empty_field(),
}

// A flow of this size has a scour of 1.
const scouring_flow = 0.2

pub fn Ebb.new() -> Ebb { Ebb {} }

pub fn Ebb.step(edit self, depths: Field, energy: Field) {
  grid.each_cell(cell => {
    @east[cell] = @next_flow(@east[cell], cell, cell + 1, depths)
    @south[cell] = @next_flow(@south[cell], cell, cell + side, depths)
  })

  grid.each_cell(cell => {
    shelter = smoothstep(0.2, 0.05, energy[cell])
    openness = smoothstep(40, 150, depths[cell]) * (1 - shelter)
    inflow = @east[cell - 1] - @east[cell] + @south[cell - side] - @south[cell]
    heaped = (@head[cell] + inflow + 0.01 * shelter) * (0.995 - 0.3 * openness)
    @head[cell] = if depths[cell] > 0 { heaped } else { 0 }
    @spread_scour(cell)

    // Still water goes stale, and waves freshen it.
    murk = @arriving_murk(cell) * (1 - 0.12 * energy[cell])
    @murk[cell] = murk + (0.5 - murk) * 0.02 * shelter * shelter
  })
}

// Clouds a cell's water by this share of what's still clear.
pub fn Ebb.muddy(edit self, cell: Cell, share: F32) { @murk[cell] += (1 - @murk[cell]) * share }

// Water runs toward the lower head, and a shallow bottom holds it back.
fn Ebb.next_flow(self, flow: F32, from: Cell, to: Cell, depths: Field) -> F32 {
  depth = max(min(depths[from], depths[to]), 0)
  (flow + 0.4 * (@head[from] - @head[to])) * 0.9 * depth * depth / (depth * depth + 20)
}

// A current wanders from year to year, so it scours the cells beside it too.
fn Ebb.spread_scour(edit self, cell: Cell) {
  flow = vec2(@east[cell] + @east[cell - 1], @south[cell] + @south[cell - side]).length() / 2
  @scour[cell] = 0.15 * flow / scouring_flow + 0.85 * grid.mean_around(@scour, cell)
}

// A mix of the neighbors' water, with most from those that flow this way.
fn Ebb.arriving_murk(self, cell: Cell) -> F32 {
  (west, east) = (mixing(@east[cell - 1]), mixing(-@east[cell]))
  (north, south) = (mixing(@south[cell - side]), mixing(-@south[cell]))
  by_row = @murk[cell - 1] * west + @murk[cell + 1] * east
  by_column = @murk[cell - side] * north + @murk[cell + side] * south
  (by_row + by_column) / (west + east + north + south)
}

fn mixing(inflow: F32) -> F32 {
  if inflow > 0 { 0.03 + inflow } else { 0.03 }
}
