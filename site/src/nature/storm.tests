import ../testing/seabeds { bare_seabed, from_middle, ring_depths, round_field }
import ./waves { Swell }

test "a storm breaches the rim where it stands, and nowhere else" {
  var bed = bare_seabed(round_field(_ => 25)), ground = Land(ring_depths())
  for cell, depth in ring_depths() { _ = bed.grow(cell, millimeters(25 - depth)) }
  var storm = Storm(grid.place_of(from_middle(35, 0)))
  while not storm.is_over() {
    storm.step(edit bed, edit ground)
    bed.pass_century()
  }

  expect bed.depth(from_middle(35, 0)) >= 14_000
  expect bed.depth(from_middle(-35, 0)) == 2000
}

test "a storm finds the rim, and there's none where there's no reef" {
  place = landfall(Sea(bare_seabed(ring_depths()), Swell {}), each(1, 2, 3))
  expect place is some(found) and 30 <= (found - grid.center).length() < 40
  expect landfall(Sea(bare_seabed(round_field(_ => 300)), Swell {}), 1) is none
}
