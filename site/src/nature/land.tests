import ../testing/seabeds { bare_seabed, from_middle, round_field }
import ./waves { Swell }

fn cone() -> Seabed { bare_seabed(round_field(out => (out - 30) * 8)) }

test "rain wears a cone's flanks, and muddies the water at its foot" {
  var bed = cone()
  var sea = Sea(bed, Swell {})
  var land = Land(sea.depths)
  for _ in 0..40 { land.step(edit bed, edit sea) }
  (flank, foot, offshore) = (from_middle(20, 0), from_middle(30, 0), from_middle(40, 0))
  expect bed.depth(flank) > cone().depth(flank) and bed.depth(foot) == cone().depth(foot)
  expect sea.ebb.murk[foot] > 0.5 and sea.ebb.murk[offshore] == 0
}

test "plants climb to the summit, and die where the sea rises over them" {
  var bed = cone()
  var sea = Sea(bed, Swell {})
  var land = Land(sea.depths)
  (summit, shore) = (from_middle(0, 0), from_middle(27, 0))
  expect land.plants[summit] == 0 and land.plants[shore] == 1

  bed.set_waterline(50_000)
  sea.follow(bed)
  for _ in 0..40 { land.step(edit bed, edit sea) }
  expect land.plants[summit] > 0.1 and land.plants[shore] < 0.01
}
