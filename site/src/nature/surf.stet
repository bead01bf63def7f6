// Surf breaks reef into rubble, grinds that to sand, and washes both toward the lagoon.
import shading { Vec2, direction, random, saturate, smoothstep, vec2 }
import ../grid { Cell, Field, meters, millimeters, side }
import ../rules/seabed { Seabed, only_reshapes }
import ./coral
import ./patchwork { Patchwork }
import ./sea { Sea }
import ./waves { shoaling }

// Storms can throw sand this many meters above the sea.
const berm_height = 4.5

// Sand stays on the move in waves with more energy than this.
const settling_energy = 0.19

// Waves carry a load for at most this many cells.
const longest_wash = 18

// `ceilings` has the height above the sea, in meters, up to which sand can rest in each cell.
pub type Surf { ceilings: Field = grid.empty_field(), footholds: Patchwork }

pub fn Surf.new(seed: u16) -> Surf { Surf { footholds: Patchwork(Int(seed) + 30, 5.5, 2500) } }

pub fn Surf.step(edit self, edit bed: Seabed, sea: Sea, cover: Field) {
  claim only_reshapes(old bed, bed)

  @footholds.creep(bed.century)
  grid.each_cell(cell => { @ceilings[cell] = @ceiling(cell, sea) })
  grid.each_cell(cell => {
    invariant only_reshapes(old bed, bed)

    if -30 < sea.depths[cell] < 60 {
      pound(edit bed, cell, sea, cover[cell])
      @wash(edit bed, cell, sea)
    }
  })
}

// Heavy surf sweeps the reef bare, and still water can't lift sand out of the sea. So islets gather
// in the band between, wherever they find a foothold and no current cuts through.
fn Surf.ceiling(self, cell: Cell, sea: Sea) -> F32 {
  energy = sea.waves.energy[cell]
  band = smoothstep(0.165, 0.09, energy) * smoothstep(0.015, 0.06, energy)
  berm = (berm_height + 2) * band * smoothstep(0.27, 0.6, @footholds.at(cell))
  swept = 25 * smoothstep(0.14, 0.33, energy) + 15 * smoothstep(0.1, 0.5, sea.ebb.scour[cell])
  becalmed = (2 + 4 * @footholds.at(cell)) * smoothstep(0.035, 0.005, energy)
  berm - swept - becalmed - 2
}

// New growth is brittle, and near the surface waves break it as fast as it comes. A blanket of
// sediment shields the rock beneath.
fn pound(edit bed: Seabed, cell: Cell, sea: Sea, cover: F32) {
  (depth, rubble, sand) = (sea.depths[cell], bed.columns[cell].rubble, bed.columns[cell].sand)
  surf = sea.waves.energy[cell] * shoaling(depth)
  snapped = coral.fastest_growth * cover * (0.25 + 0.85 * shoaling(depth))
  scoured = 0.15 * smoothstep(0.5, 1.5, sea.ebb.scour[cell]) * smoothstep(25, 10, depth)
  bareness = saturate(1 - meters(rubble + sand) / 1.5)
  bed.shatter(cell, millimeters((snapped + scoured + 0.06 * surf) * bareness))
  bed.grind(cell, millimeters(meters(bed.columns[cell].rubble) * (0.09 + 0.3 * surf)))
}

// Carries off some of what lies above a cell's ceiling. Rubble is heavier, and lags behind.
fn Surf.wash(self, edit bed: Seabed, cell: Cell, sea: Sea) {
  excess = -meters(bed.depth(cell)) - @ceilings[cell]
  if excess <= 0 or bed.columns[cell].rubble + bed.columns[cell].sand == 0 { return }
  rest = @resting_place(bed, cell, sea.waves.energy) else return
  bed.carry(:sand, cell, rest, millimeters(min(excess * 0.3, 0.8)))
  bed.carry(:rubble, cell, rest, min(millimeters(excess * 0.1), bed.columns[cell].rubble / 5))
}

// The first cell on the way to calmer water that has room, unless high ground comes first.
fn Surf.resting_place(self, bed: Seabed, from: Cell, energy: Field) -> Cell? {
  swerve = (random(bed.century * grid.cell_count + from) - 0.5) * 1.6
  heading = toward_calm(energy, from).rotate(direction(swerve))
  for distance in 1..=longest_wash {
    cell = grid.cell_at(grid.place_of(from) + heading * F32(distance))
    height = -meters(bed.depth(cell))
    if height > 2 * berm_height or grid.is_in_the_deep(cell) { return none }
    if energy[cell] < settling_energy and height < @ceilings[cell] - 0.15 { return cell }
  }

  none
}

fn toward_calm(energy: Field, cell: Cell) -> Vec2 {
  vec2(energy[cell - 1] - energy[cell + 1], energy[cell - side] - energy[cell + side])
    .normalize_or_zero()
}
