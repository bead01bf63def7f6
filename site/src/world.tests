test "the island sinks eight meters in ten thousand years" {
  var world = World(1)
  before = world.seabed.depth(0)
  for _ in 0..100 { world.step() }
  expect world.seabed.depth(0) == before + 8000
}
