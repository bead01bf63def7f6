import shading { vec2 }
import ./helpers { bare_seabed, from_middle, ring_depths }

test "an eruption builds a hot cone out of the lagoon" {
  var bed = bare_seabed(ring_depths()), ground = Land(ring_depths()), living = Coral(1)
  for _ in 0..20 { erupt(edit bed, edit ground, edit living, grid.center, 5) }
  expect bed.depth(from_middle(0, 0)) < bed.depth(from_middle(4, 0)) < 0
  expect bed.depth(from_middle(15, 0)) == 25_000
  expect ground.heat[from_middle(0, 0)] == 1 and ground.heat[from_middle(15, 0)] == 0
}

test "no eruption brings the rim of the map within reach of light" {
  var bed = bare_seabed(ring_depths()), ground = Land(ring_depths()), living = Coral(1)
  for _ in 0..100 { erupt(edit bed, edit ground, edit living, vec2(150, 80), 20) }
  expect 200_000 < bed.depth(from_middle(77, 0)) < 300_000
}

test "digging goes through lava and reef alike, and the reef is counted as lost to the deep" {
  var bed = bare_seabed(ring_depths()), ground = Land(ring_depths()), living = Coral(1)
  cell = from_middle(0, 0)
  _ = bed.grow(cell, 3000)
  bed.pour_lava(cell, 2000)
  dig(edit bed, edit ground, edit living, grid.center, 100)
  expect bed.depth(cell) == 40_000
  expect bed.budget == seabed.Budget { taken: 3000, deep: 3000 }
}
