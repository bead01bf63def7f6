// The viewer's ways of shaping the island.
import shading { Vec2, noise, smoothstep }
import ../grid { Cell, meters, millimeters }
import ../rules/seabed { Seabed, changes_only, keeps_rock, only_reshapes }
import ./coral { Coral, lives_undisturbed }
import ./land { Land }

pub const lava_radius = 20
pub const digging_radius = 6
pub const heaping_radius = 4

// These are in meters for each second that a tool is held. Sand has to outrun the surf, which on
// Fast can wash away nearly fifty meters in a second.
pub const lava_rate = 75
pub const digging_rate = 130
pub const heaping_rate = 100

// These are in meters from the sea's surface.
const highest_vent = 400
const deepest_dig = 40

// Raises a vent by this many meters, and lets lava run down from it to fill out a cone.
pub fn erupt(edit bed: Seabed, edit land: Land, edit coral: Coral, place: Vec2, rise: F32) {
  claim only_reshapes(old bed, bed) and lives_undisturbed(coral, old bed, bed)

  vent = grid.cell_at(place)
  summit = min(cone_level(-meters(bed.depth(vent))) + rise, highest_vent)
  grid.each_cell_near(grid.place_of(vent), lava_radius, (cell, distance) => {
    here = grid.place_of(cell)
    level = summit - distance * (8 + 5 * noise(here / 4)) - 500 * (distance / lava_radius).powi(6)

    // The island has to stay well under water at the rim of the map.
    limit = (grid.radius - (here - grid.center).length()) * 25 - 250
    gap = min(cone_height(level), limit) + meters(bed.depth(cell))
    if gap > 0 {
      bed.pour_lava(cell, millimeters(min(gap, rise * 4)))
      coral.kill(cell)
      land.burn(cell, 1 - 0.6 * distance / lava_radius)
    }
  })
}

// The sea chills lava quickly, so a cone is this many times steeper under water.
const chilled_steepness = 3

fn cone_height(level: F32) -> F32 {
  if level < 0 { level * chilled_steepness } else { level }
}

fn cone_level(height: F32) -> F32 {
  if height < 0 { height / chilled_steepness } else { height }
}

// Digs a hollow that's this many meters deep in its middle.
pub fn dig(edit bed: Seabed, edit land: Land, edit coral: Coral, place: Vec2, depth: F32) {
  claim only_reshapes(old bed, bed) and lives_undisturbed(coral, old bed, bed)

  grid.each_cell_near(place, digging_radius, (cell, distance) => {
    bite = depth * smoothstep(digging_radius, 0, distance)
    amount = millimeters(min(bite, deepest_dig - meters(bed.depth(cell))))
    strip(edit bed, cell, amount)
    if amount > 0 { coral.kill(cell) }
    land.uproot(cell, min(bite / 20, 1))
  })
}

// Takes off the top of a cell, bed by bed. Its mineral is tipped into the deep.
fn strip(edit bed: Seabed, cell: Cell, amount: Size) {
  spec before = (old bed.columns)[cell]
  claim bed.columns[cell].height() == before.height() - amount
  claim changes_only(old bed, bed, [cell]) and only_reshapes(old bed, bed)
  claim terminates

  goal = bed.depth(cell) + amount
  while bed.depth(cell) < goal {
    // Each round either takes something away, or breaks rock loose for the next to take.
    decreases (
      bed.columns[cell].height() - (before.height() - amount),
      if bed.columns[cell].rubble + bed.columns[cell].sand > 0 { 0 } else { 1 },
    )

    bed.spill(:sand, cell, goal - bed.depth(cell))
    bed.spill(:rubble, cell, goal - bed.depth(cell))
    bed.quarry(cell, goal - bed.depth(cell))
    bed.shatter(cell, goal - bed.depth(cell))
  }
}

// These are in millimeters from the sea's surface.
const highest_heap = 3000
const deepest_footing = 60_000

// Any cell that has changed is within 240 m of the place and was under no more than 60 m of water.
// It has gained loose sand and nothing else, and is no more than 3 m above the sea.
pub spec fn only_heaps(before: Seabed, after: Seabed, place: Vec2) -> Bool {
  after.columns.size == before.columns.size and every cell in 0..after.columns.size {
    (was, now) = (before.columns[cell], after.columns[cell])
    now == was
      or (is_in_ring(cell, place)
        and is_shallow(before, cell)
        and now.height() <= before.waterline + 3000
        and now.sand > was.sand
        and now.rubble == was.rubble
        and keeps_rock(was, now))
  }
}

spec fn is_shallow(bed: Seabed, cell: Int) -> Bool {
  0 <= cell < bed.columns.size and bed.waterline - bed.columns[cell].height() <= 60_000
}

spec fn is_in_ring(cell: Int, place: Vec2) -> Bool {
  0 <= cell < grid.cell_count and (grid.place_of(cell) - place).length() < 240 / grid.cell_meters
}

// Raises the ground round a place by this many meters of sand. Only coral may take mineral from the
// sea, so the sand comes out of the deep, and can run out.
pub fn heap(edit bed: Seabed, edit land: Land, edit coral: Coral, place: Vec2, rise: F32) {
  claim only_reshapes(old bed, bed) and lives_undisturbed(coral, old bed, bed)
  claim only_heaps(old bed, bed, place)
  claim bed.budget.sand + bed.budget.deep == old bed.budget.sand + old bed.budget.deep

  var low = List<Cell>()
  grid.each_cell_near(place, heaping_radius, (cell, _) => {
    invariant every other in low { is_in_ring(other, place) and is_shallow(bed, other) }

    if -highest_heap < bed.depth(cell) <= deepest_footing { low.push(cell) }
  })

  for index, cell in low {
    invariant only_heaps(old bed, bed, place)

    // The last of the sand is shared out, so that the heap doesn't grow on one side alone.
    share = bed.budget.deep / (low.size - index)
    amount = min(min(millimeters(rise), share), bed.depth(cell) + highest_heap)
    if amount > 0 {
      bed.dredge(cell, amount)
      coral.kill(cell)
      land.uproot(cell, 1)
    }
  }
}
