import shading { vec2 }
import ../testing/seabeds { bare_seabed, from_middle, ring_depths, round_field }

test "an eruption builds a hot cone out of the lagoon" {
  var bed = bare_seabed(ring_depths()), ground = Land(ring_depths()), living = Coral(1)
  for _ in 0..20 { erupt(edit bed, edit ground, edit living, grid.center, 5) }
  expect bed.depth(from_middle(0, 0)) < bed.depth(from_middle(4, 0)) < 0
  expect bed.depth(from_middle(15, 0)) == 25_000
  expect ground.heat[from_middle(0, 0)] == 1 and ground.heat[from_middle(15, 0)] == 0
}

test "no eruption brings the rim of the map within reach of light" {
  var bed = bare_seabed(ring_depths()), ground = Land(ring_depths()), living = Coral(1)
  for _ in 0..100 { erupt(edit bed, edit ground, edit living, vec2(150, 80), 20) }
  expect 200_000 < bed.depth(from_middle(77, 0)) < 300_000
}

test "digging goes through lava and reef alike, and the reef is counted as lost to the deep" {
  var bed = bare_seabed(ring_depths()), ground = Land(ring_depths()), living = Coral(1)
  cell = from_middle(0, 0)
  _ = bed.grow(cell, 3000)
  bed.pour_lava(cell, 2000)
  dig(edit bed, edit ground, edit living, grid.center, 100)
  expect bed.depth(cell) == 40_000
  expect bed.budget == seabed.Budget { taken: 3000, deep: 3000 }
}

// Puts this many millimeters of mineral in the deep, by way of a corner of the map.
fn stock_the_deep(edit bed: Seabed, amount: Size) {
  waterline = bed.waterline
  bed.set_waterline(bed.columns[0].top() + 50_000)
  while bed.budget.deep < amount { strip(edit bed, 0, bed.grow(0, amount - bed.budget.deep)) }

  bed.set_waterline(waterline)
}

test "sand fills all the low ground within 240 m up to 3 m, and no other" (x: u8, y: u8, tide: i8) {
  heights = [-60_001, -60_000, -40_000, -1, 0, 2999, 3000, 3001, 90_000]
  waterline = Int(tide) * 700
  var bed = Seabed(List.filled_by(grid.cell_count, cell => waterline + heights[cell % 9]))
  var ground = Land(ring_depths()), living = Coral(1)
  bed.set_waterline(waterline)
  stock_the_deep(edit bed, 4_000_000)

  // No cell's middle is just 240 m from any of these places.
  (east, south) = (4000.5 + F64(x) * 3.0, 5000.5 + F64(y) * 3.0)
  for _ in 0..4 {
    heap(edit bed, edit ground, edit living, vec2(F32(east), F32(south)) / 60, 20)
  }

  for cell, column in bed.columns {
    (across, down) = (F64(cell % 160 * 60 + 30) - east, F64(cell / 160 * 60 + 30) - south)
    height = heights[cell % 9]
    is_heaped = across * across + down * down < 240.0 * 240.0 and -60_000 <= height < 3000
    expect column.sand == (if is_heaped { 3000 - height } else { 0 })
    expect column.top() == waterline + height + column.sand
  }

  expect bed.budget.taken == 4_000_000 == bed.budget.sand + bed.budget.deep
}

test "the last of the deep's sand is spread evenly, and then there's no more" {
  depths = round_field(_ => 25)
  var bed = bare_seabed(depths), ground = Land(depths), living = Coral(1)
  stock = each(0, 52_000)
  stock_the_deep(edit bed, stock)
  for _ in 0..2 { heap(edit bed, edit ground, edit living, grid.center, 20) }
  expect bed.budget == seabed.Budget { taken: stock, sand: stock }
  expect bed.columns.count(column => column.sand == 1000) == stock / 1000
}
