// Two cells under ten meters of water, of which the first has this much loose sand on it.
fn sandy_seabed(sand: Size) -> Seabed {
  var seabed = Seabed([-10_000, -10_000])
  _ = seabed.grow(0, sand)
  seabed.shatter(0, sand)
  seabed.grind(0, sand)
  seabed
}

test "coral grows from just under the surface down to sixty meters" {
  var seabed = Seabed([5, 0, -1, -60_000, -60_001])
  expect List.filled_by(5, cell => seabed.grow(cell, 100)) == [0, 0, 1, 100, 0]
}

test "half a meter of sand smothers coral until some is carried off" {
  var seabed = sandy_seabed(500)
  expect seabed.grow(0, 100) == 0
  seabed.carry(:sand, 0, 1, 1)
  expect seabed.grow(0, 100) == 100
}

test "mineral passes from reef to rubble, to sand, and into the deep" {
  var seabed = Seabed([-10_000])
  _ = seabed.grow(0, 1000)
  seabed.shatter(0, 600)
  seabed.grind(0, 250)
  seabed.spill(:sand, 0, 100)
  expect seabed.budget == Budget { taken: 1000, reef: 400, rubble: 350, sand: 150, deep: 100 }
  expect seabed.depth(0) == 9100
}

test "dredging brings back what's in the deep as sand, and no more" {
  var seabed = sandy_seabed(300)
  seabed.spill(:sand, 0, 250)
  seabed.dredge(1, 100)
  expect seabed.budget == Budget { taken: 300, sand: 150, deep: 150 }
  seabed.dredge(1, 9000)
  expect seabed.budget == Budget { taken: 300, sand: 300 } and seabed.columns[1].sand == 250
}

test "lava seals sand under it, and quarrying uncovers it again" {
  var seabed = sandy_seabed(300)
  seabed.pour_lava(0, 2000)
  expect seabed.columns[0].rock.list().map(bed => bed.material) == [:sand, :basalt]
  seabed.shatter(0, 9000)
  expect seabed.columns[0].rubble + seabed.columns[0].sand == 0

  seabed.quarry(0, 9000)
  seabed.shatter(0, 9000)
  expect seabed == sandy_seabed(300)
}

test "beds remember when they were laid" {
  var seabed = Seabed([-10_000])
  for _ in 0..200 {
    _ = seabed.grow(0, 10)
    seabed.pass_century()
  }

  expect seabed.columns[0].rock.list().map(bed => (bed.thickness, bed.began, bed.ended))
    == [(1200, 0, 119), (800, 120, 199)]
}
