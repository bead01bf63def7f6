// What weight and time do to the seabed. Sediment slides downhill, cliffs fall, and what lies still
// for long enough sets into rock.
import math { tau }
import shading { direction, random, smoothstep }
import ../grid { Cell, Field, millimeters, side }
import ../rules/column { Sediment }
import ../rules/seabed { Seabed, available, only_reshapes }

// The greatest drop to the next cell that each material can stand, in millimeters.
const steepest_dry_sand = 1500
const steepest_sand = 5000
const steepest_rubble = 30_000
const steepest_rock = 85_000

// Fine sand drifts for up to this many cells before it sinks.
const longest_drift = 8

const neighbors = [1, side, -1, -side]

pub fn step(edit bed: Seabed, depths: Field) {
  claim only_reshapes(old bed, bed)

  grid.each_cell(cell => {
    invariant only_reshapes(old bed, bed)

    if bed.columns[cell].top() == bed.columns[cell].floor { return }

    // Each cell tries its four neighbors in turn.
    slump(edit bed, cell, cell + neighbors[(bed.century + cell + cell / side) % 4])
    drift(edit bed, cell, depths)
    harden(edit bed, cell, depths[cell])
  })
}

fn slump(edit bed: Seabed, from: Cell, to: Cell) {
  drop = bed.depth(to) - bed.depth(from)
  sand_limit = if bed.depth(from) < 0 { steepest_dry_sand } else { steepest_sand }
  if drop > steepest_rock { bed.shatter(from, (drop - steepest_rock) / 8) }
  if drop > steepest_rubble {
    slide(edit bed, :rubble, from, to, (drop - steepest_rubble) / 4)
  }

  if drop > sand_limit { slide(edit bed, :sand, from, to, (drop - sand_limit) / 4) }
}

// Fine sand wanders off to anywhere deeper, which levels the lagoon's floor.
fn drift(edit bed: Seabed, from: Cell, depths: Field) {
  depth = depths[from]
  if depth < 3 or bed.columns[from].sand < 100 { return }
  heading = direction(random(-bed.century * grid.cell_count - from) * tau)
  var to = from
  for distance in 1..=longest_drift {
    next = grid.cell_at(grid.place_of(from) + heading * F32(distance))
    if depths[next] < depth { break }
    to = next
  }

  amount = min(depths[to] - depth, 20) * 0.016 * smoothstep(0, 12, depth)
  slide(edit bed, :sand, from, to, millimeters(amount))
}

// Moves sediment to another cell, or off the map if that cell is in the deep.
pub fn slide(edit bed: Seabed, sediment: Sediment, from: Cell, to: Cell, amount: Size) {
  spec lost = if grid.is_in_the_deep(to) {
    available((old bed.columns)[from], sediment, amount)
  } else {
    0
  }

  claim bed.budget.deep == old bed.budget.deep + lost

  if grid.is_in_the_deep(to) {
    bed.spill(sediment, from, amount)
  } else {
    bed.carry(sediment, from, to, amount)
  }
}

// Sand on a quiet bottom sets all through, and coral can then return. Waves keep the top few meters
// of a bank or an islet loose.
fn harden(edit bed: Seabed, cell: Cell, depth: F32) {
  if bed.columns[cell].sand > (if depth > 12 { 1000 } else { 5000 }) {
    bed.cement(:sand, cell, 1500)
  }

  if bed.columns[cell].rubble > 3500 { bed.cement(:rubble, cell, 3000) }
}
