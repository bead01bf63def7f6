import ../testing/seabeds { from_middle, ring_depths, round_field }
import ./waves { Swell, Waves }

fn ebb_over(depths: Field) -> Ebb {
  energy = Waves(Swell {}, depths).energy
  var ebb = Ebb()
  for _ in 0..300 { ebb.step(depths, energy) }
  ebb
}

test "a lagoon drains through a gap in its rim, and scours it" {
  var depths = ring_depths()
  for east in 29..42 {
    for south in -2..2 { depths[from_middle(F32(east), F32(south))] = 20 }
  }

  ebb = ebb_over(depths)
  (gap, rim) = (from_middle(35, 0), from_middle(-35, 0))
  expect ebb.east[gap] > 0
  expect ebb.scour[gap] > 0.7 and ebb.scour[rim] < 0.15
  expect ebb.murk[from_middle(0, 0)] > 0.4 and ebb.murk[from_middle(-60, 0)] < 0.01
}

test "the open sea is still and clear" {
  ebb = ebb_over(round_field(_ => 500))
  expect ebb.scour.all(scour => scour == 0) and ebb.murk.all(murk => murk == 0)
}
