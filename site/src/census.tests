import math { tau }
import shading { direction, vec2 }
import ./grid { Cell, millimeters }
import ./nature/waves { Swell, Waves }
import ./testing/seabeds { bare_seabed, from_middle, round_field }

// A volcano of this radius in a lagoon, whose rim is two meters down and has three islets on it.
fn island(radius: F32) -> Seabed {
  var bed =
    bare_seabed(round_field(out => if out < radius { -40 } else if out < 50 { 25 } else { 300 }))
  bed.set_waterline(3000)
  for cell, rise in round_field(out => if 40 <= out < 50 { 23 } else { 0 }) {
    _ = bed.grow(cell, millimeters(rise))
  }

  for middle in [from_middle(45, 0), from_middle(-45, 0), from_middle(0, 45)] {
    grid.each_cell_near(grid.place_of(middle), 3, (cell, _) => { _ = bed.grow(cell, 5000) })
  }

  bed
}

fn census_at(take bed: Seabed, waterline: Int) -> Census {
  bed.set_waterline(waterline)
  energy = round_field(out => if out < 50 { 0 } else { 1 })
  Census(bed, energy, grid.empty_field())
}

test "an island is named for how much of its volcano is left, which isn't counted as an islet" {
  (radius, chapter) = each(
    (39, Chapter.fringing),
    (20, Chapter.barrier),
    (5, Chapter.almost_atoll),
    (0, Chapter.atoll),
  )
  expect census_at(island(F32(radius)), 0) == Census { chapter, islets: 3, passes: 0 }
}

test "an atoll is stranded by a low sea, and drowned by a high one" {
  expect census_at(island(0), -20_000).chapter == :stranded
  expect census_at(island(0), 30_000) == Census { chapter: :sunken_bank }
  expect census_at(island(0), 70_000) == Census { chapter: :drowned }
  expect census_at(island(20), 30_000) == Census { chapter: :sunken_reef }
}

// The atoll's islets, once these cells of its lagoon have been raised to 2 m above the sea.
fn islets_with(raised: [Cell]) -> Size {
  var bed = island(0)
  for cell in raised {
    _ = bed.grow(cell, 27_000)
    expect bed.columns[cell].top() == 2000
  }

  census_at(bed, 0).islets
}

test "an islet is at least five cells of land that touch by their sides" {
  expect islets_with(List.filled_by(4, k => from_middle(F32(k), 0))) == 3
  expect islets_with(List.filled_by(5, k => from_middle(F32(k), 0))) == 4
  expect islets_with(List.filled_by(5, k => from_middle(F32(k), F32(k)))) == 3
}

type Topping = lava | loose_sand | set_sand
type Thickness = Int where 1 <= it <= 15

test "land in a lagoon is the volcano if its lava is above the sea, and otherwise an islet" (
  toppings: [(Topping, Thickness); 4],
) {
  set_time_limit(3m)
  var bed = island(0)

  // Mineral has to reach the deep before it can be heaped.
  for cell in 0..100 {
    bed.set_waterline(bed.columns[cell].top() + 60_000)
    bed.shatter(cell, bed.grow(cell, 60_000))
    bed.spill(:rubble, cell, 60_000)
  }

  // These heights are in meters. The lagoon's floor is bare basalt.
  var top = -25, top_of_lava = -25, is_lava_capped = false
  for (topping, thickness) in toppings {
    grid.each_cell_near(grid.center, 3, (cell, _) => {
      if topping == :lava { return bed.pour_lava(cell, thickness * 1000) }
      bed.dredge(cell, thickness * 1000)
      if topping == :set_sand { bed.cement(:sand, cell, thickness * 1000) }
    })

    top += thickness
    if topping == :lava { (top_of_lava, is_lava_capped) = (top, false) }
    if topping == :set_sand { is_lava_capped = true }
    expect census_at(bed, 0)
      == if top_of_lava > 0 and not is_lava_capped {
        Census { chapter: :almost_atoll, islets: 3 }
      } else {
        Census { chapter: :atoll, islets: if top > 0 { 4 } else { 3 } }
      }
  }
}

// The passes of an atoll whose only current is a round one, this far north of its middle.
fn passes_with_current(north: F32, sea: Int = 0) -> Size {
  var bed = island(0), scour = grid.empty_field()
  bed.set_waterline(sea * 1000)
  grid.each_cell_near(grid.center - vec2(0, north), 3, (cell, _) => { scour[cell] = 1 })
  Census(bed, round_field(out => if out < 45 { 0 } else { 1 }), scour).passes
}

test "a current counts as a pass only where it runs deep" {
  expect passes_with_current(45) == 0
  expect passes_with_current(45, sea: 5) == 1
}

test "a current isn't a pass once the rim is a sunken bank" {
  expect passes_with_current(45, sea: 10) == 0
}

test "a deep current isn't a pass if it lies wholly in the lagoon, or out at sea" {
  expect passes_with_current(each(20, 60)) == 0
}

test "a film of new coral isn't yet a fringing reef" {
  var bed = bare_seabed(round_field(out => if out < 30 { -40 } else { 4 }))
  grid.each_cell(cell => { _ = bed.grow(cell, 100) })
  expect census_at(bed, 0).chapter == :volcano
}

// Ground with these depths, whose top ten meters are reef.
fn reef_seabed(depths: Field) -> Seabed {
  var bed = bare_seabed(depths.map(depth => depth + 10))
  for cell in 0..grid.cell_count {
    bed.set_waterline(bed.columns[cell].top() + 10_000)
    _ = bed.grow(cell, 10_000)
  }

  bed.set_waterline(0)
  bed
}

// In meters below the top of a rim.
type Depth = Int where 0 <= it <= 40

// A ring of land, with a trench cut through it toward each point of the compass. A sill lies across
// the middle of each, and a current runs from end to end. It returns the depths and the scour.
fn trenched_ring(floor: Depth, sills: [Depth; 4]) -> (Field, Field) {
  var depths = round_field(out => if out < 40 { F32(floor) } else if out < 50 { 0 } else { 300 })
  var scour = grid.empty_field()
  for k, (east, south) in [(1, 0), (0, 1), (-1, 0), (0, -1)] {
    for out in 36..54 {
      for aside in -2..=2 {
        cell = from_middle(F32(out * east + aside * south), F32(out * south + aside * east))
        depths[cell] = if out == 45 { F32(sills[k]) } else { max(depths[cell], 40) }
        scour[cell] = 1
      }
    }
  }

  (depths, scour)
}

test "there's a pass for each gap that lets the sea into a lagoon, and no other" (
  floor: Depth,
  sills: [Depth; 4],
  sea: Depth,
  bearing: u8,
  is_weak: Bool,
) {
  set_time_limit(3m)
  (ground, scour) = trenched_ring(floor, sills)
  depths = ground.map(depth => depth - F32(sea))
  swell = Swell { from: F32(bearing) * 360 / 256, strength: if is_weak { 0.5 } else { 1.6 } }
  census = Census(reef_seabed(depths), Waves(swell, depths).energy, scour)
  expect census.passes == if floor > sea { sills.count(sill => sill > sea) } else { 0 }
}

// A rim has room for this many gaps, which are then about a kilometer apart.
const slots = 16

// A ring with a gap of each width, in cells. A current runs through each gap, and spreads along the
// inside of the rim for `spread` cells. It returns the depths and the scour.
fn gapped_ring(rim_depth: F32, widths: [Int], spread: F32) -> (Field, Field) {
  var depths = round_field(out => if out < 40 { 30 } else if out < 50 { rim_depth } else { 300 })
  var scour = grid.empty_field()
  for k, width in widths {
    if width == 0 { continue }
    outward = direction(F32(k) * tau / slots)
    for out in 38..=51 {
      grid.each_cell_near(grid.center + outward * F32(out), F32(width) / 2, (cell, _) => {
        (depths[cell], scour[cell]) = (max(depths[cell], 20), 1)
      })
    }

    grid.each_cell_near(grid.center + outward * 38, spread, (cell, _) => {
      if 30 < (grid.place_of(cell) - grid.center).length() < 40 { scour[cell] = 1 }
    })
  }

  (depths, scour)
}

type GapWidth = Int where 3 <= it <= 8
type Spread = Int where 0 <= it <= 80

test "each gap in a rim is a pass, however far their currents run together in the lagoon" (
  gaps: [GapWidth?; slots],
  spread: Spread,
  is_rim_dry: Bool,
  bearing: u8,
  is_weak: Bool,
) {
  set_time_limit(3m)
  (depths, scour) =
    gapped_ring(if is_rim_dry { -3 } else { 1 }, gaps.map(width => Int(width else 0)), F32(spread))
  swell = Swell { from: F32(bearing) * 360 / 256, strength: if is_weak { 0.5 } else { 1.6 } }
  census = Census(reef_seabed(depths), Waves(swell, depths).energy, scour)
  expect census.passes == gaps.count(width => width is not none)
}
