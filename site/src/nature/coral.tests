import ../testing/seabeds { bare_seabed, from_middle, round_field }
import ./waves { Swell }

// A bank ten meters down, with dry land in its middle and deep water round it.
fn bank() -> Seabed {
  bare_seabed(round_field(out => if out < 10 { -20 } else if out < 50 { 10 } else { 70 }))
}

test "coral grows fastest at a bank's rough edge, and not at all on land or in the dark" {
  var bed = bank(), coral = Coral(1)
  sea = Sea(bed, Swell {})
  for _ in 0..20 { coral.step(edit bed, sea) }
  (land, inside, edge, dark) =
    (from_middle(0, 0), from_middle(12, 0), from_middle(48, 0), from_middle(55, 0))
  (grown_inside, grown_at_edge) = (10_000 - bed.depth(inside), 10_000 - bed.depth(edge))
  expect grown_at_edge > 5 * grown_inside > 0
  expect bed.depth(land) == -20_000 and bed.depth(dark) == 70_000
  expect coral.cover[land] == 0 and coral.cover[dark] == 0
}

test "coral dies when the sea leaves it dry, or leaves it in the dark" {
  var bed = bank(), coral = Coral(1)
  sea = Sea(bed, Swell {})
  coral.step(edit bed, sea)
  expect coral.cover[from_middle(48, 0)] > 0

  bed.set_waterline(each(-11_000, 51_000))
  coral.step(edit bed, sea)
  expect coral.cover[from_middle(48, 0)] == 0
}

test "nothing grows in thick mud" {
  var bed = bank(), coral = Coral(1)
  var sea = Sea(bed, Swell {})
  grid.each_cell(cell => sea.ebb.muddy(cell, 1))
  for _ in 0..20 { coral.step(edit bed, sea) }
  expect bed.budget.taken == 0
}
