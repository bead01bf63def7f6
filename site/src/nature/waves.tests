import ../testing/seabeds { from_middle, ring_depths, round_field }

test "the open sea has the swell's whole strength" {
  waves = Waves(Swell { from: 200, strength: 1.5 }, round_field(_ => 500))
  expect waves.energy.all(energy => abs(energy - 1.5) < 0.001)
}

test "the side that faces the swell is the roughest" {
  (from, east, south) = each((0, 0, -41), (90, 41, 0), (180, 0, 41), (270, -41, 0))
  energy = Waves(Swell { from: F32(from) }, ring_depths()).energy
  (windward, lee) = (from_middle(F32(east), F32(south)), from_middle(F32(-east), F32(-south)))
  expect energy[windward] > energy[lee] * 1.2
}

test "a rim of reef shelters its lagoon" {
  expect Waves(Swell {}, ring_depths()).energy[from_middle(0, 0)] < 0.05
}
