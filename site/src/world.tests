import random
import shading { vec2 }
import ./rules/climate { Forecast, Level }
import ./testing/life { first_life }

fn live_until(edit world: World, century: Century, forecast: Forecast = :gentle) {
  chart = Climate(forecast)
  while world.century() < century { world.step(chart) }
}

// Lets a century pass, with the sea dragged to this level.
fn step_at(edit world: World, edit chart: Climate, level: Level) {
  chart.pull(world.century(), world.century(), level)
  world.step(chart)
}

test "the island sinks eight meters in ten thousand years" {
  var world = World(1)
  before = world.seabed.depth(0)
  live_until(edit world, 100, :steady)
  expect world.seabed.depth(0) == before + 8000
}

test "left alone, a volcano becomes an atoll with islets and passes, and drowns at last" {
  set_time_limit(10m)
  var world = World(1)
  expect world.census().chapter == :volcano
  live_until(edit world, 150)
  expect world.census().chapter == :fringing
  live_until(edit world, 1500)
  expect world.census().chapter == :barrier
  live_until(edit world, 2700)
  expect world.census().chapter == :almost_atoll

  live_until(edit world, 4500)
  atoll = world.census()
  expect atoll.chapter == :atoll and atoll.islets >= 6 and 1 <= atoll.passes <= 8
  expect world.seabed.budget.deep > 0

  live_until(edit world, last_century - 1)
  world.start_storm(grid.center)
  live_until(edit world, last_century)
  world.start_storm(grid.center)
  world.step(Climate(:gentle))
  expect world.century() == last_century and world.census() == Census { chapter: :drowned }
  expect world.coral.cover.all(cover => cover == 0)
  expect (F64(world.seabed.budget.taken) * 3.6e-6).round() == 28_668.0

  // No more centuries will pass, so a storm would hang over the map for ever.
  expect world.storms.size == 0

  // Sand still works, once lava has given it somewhere shallow to lie.
  middle = grid.cell_at(grid.center)
  while world.seabed.depth(middle) > 60_000 { world.erupt(grid.center, 0.1) }
  world.heap_sand(grid.center, 1)
  expect world.seabed.depth(middle) == -3000
}

// The cells that have living coral on them.
fn living(world: World) -> List<Int> {
  List.filled_by(grid.cell_count, cell => Int(cell)).filter(cell => world.coral.cover[cell] > 0)
}

test "coral lives and grows by the sea that the viewer has only just dragged" {
  var world = World(1), chart = Climate(:steady)
  for _ in 0..20 { world.step(chart) }
  before = copy world

  level = each(-100_000, 50_000)
  step_at(edit world, edit chart, level)
  depths = before.seabed.columns.map(column => 20 * 80 + level - column.top())
  expect living(before).any(cell => not (0 < depths[cell] <= 60_000))
  expect living(world).size > 100 and living(world).all(cell => 0 < depths[cell] <= 60_000)
  expect world.seabed.budget.taken > before.seabed.budget.taken
}

// Raises the sea by eighty meters over this many centuries, and returns the percentage of the
// reef's rim that's still near the surface a thousand centuries after the rise began.
fn rim_kept_after_flood(centuries: Int) -> Int {
  var world = World(1), chart = Climate(:steady)
  for _ in 0..900 { step_at(edit world, edit chart, -30_000) }
  rim = List.filled_by(grid.cell_count, cell => cell).filter(cell => world.coral.cover[cell] > 0.4)
  for century in 1..=1000 {
    step_at(edit world, edit chart, -30_000 + 80_000 * min(century, centuries) / centuries)
  }

  100 * rim.count(cell => world.seabed.depth(cell) < 10_000) / rim.size
}

test "a reef keeps up with a slow rise of the sea, and is drowned by a sudden one" {
  set_time_limit(5m)
  expect rim_kept_after_flood(1000) > 30
  expect rim_kept_after_flood(10) == 0
}

test "the mineral is all in the ground or the deep, whatever the viewer does" {
  set_time_limit(5m)
  seed = each(2, 3, 4)
  var life = first_life(u16(seed)), dice = random.new(seed)
  for century in 1..=1000 {
    life.meddle(edit dice)
    life.live_until(century)
  }

  world = life.world
  in_the_ground = world.seabed.columns.sum(
    column => column.rubble
      + column.sand
      + column.rock.list().filter(bed => bed.material != :basalt).sum(bed => bed.thickness)
  )
  expect 0 < world.seabed.budget.taken == in_the_ground + world.seabed.budget.deep
  expect world.sea.ebb.murk.all(murk => 0 <= murk <= 1)
    and world.sea.ebb.scour.all(scour => scour < 20)
}

test "a faster screen, which has frames in which no century passes, makes the same island" {
  chart = Climate(:gentle)
  var slow = World(1), fast = World(1)
  for _ in 0..60 {
    slow.step(chart)
    fast.step(chart)
    for _ in 0..2 { fast.settle_water(chart) }
  }

  expect fast.seabed.budget == slow.seabed.budget
}

test "whatever the viewer does, the frames between centuries make no difference" {
  set_time_limit(3m)
  seed = each(2, 3, 4)
  var slow = first_life(u16(seed)), slow_dice = random.new(seed)
  var fast = copy slow, fast_dice = random.new(seed)
  var frames = random.new(seed + 100)
  for century in 1..=340 {
    if frames.below(2) == 0 {
      slow.meddle(edit slow_dice)
      fast.meddle(edit fast_dice)
    }

    for _ in 0..frames.below(8) {
      fast.world.cool(0.01)
      fast.history.settle_water(edit fast.world)
    }

    slow.live_until(century)
    fast.live_until(century)
    expect fast.world.seabed.budget == slow.world.seabed.budget
  }

  expect fast.world.seabed == slow.world.seabed
  expect fast.world.sea == slow.world.sea and fast.world.coral == slow.world.coral
}

test "no reef dates from a century in which the chart says that its place was dry" {
  var world = World(1), chart = Climate(:steady)
  for _ in 0..20 { world.step(chart) }
  chart.pull(20, 20, -100_000)
  world.settle_water(chart)
  for _ in 0..5 { world.step(chart) }
  expect world.seabed.columns.count(
    column => column.rock.list().any(
      bed => bed.material == :reef and column.floor >= bed.ended * 80 + chart.levels[bed.ended]
    )
  ) == 0
}

test "a barrier reef that the melting ice has flooded isn't called a young volcano" {
  set_time_limit(3m)
  var world = World(1)
  live_until(edit world, 850, :ice_ages)
  expect world.census().chapter == :barrier
  live_until(edit world, 950, :ice_ages)
  expect world.census().chapter == :sunken_reef
}

test "coral doesn't live on through lava, digging or sand" {
  var world = World(1)
  live_until(edit world, 100)
  cell = living(world).max_by(other => grid.millimeters(world.coral.cover[other]))
    else panic("there's no coral")
  before = copy world
  match each("lava", "dig", "sand") {
    "lava" => world.erupt(grid.place_of(cell), 0.01)
    "dig" => world.dig(grid.place_of(cell), 0.1)
    else => world.heap_sand(grid.place_of(cell), 0.001)
  }

  expect world.seabed.depth(cell) != before.seabed.depth(cell)
  expect world.coral.cover[cell] == 0
  expect living(world)
    == living(before).filter(other => world.seabed.depth(other) == before.seabed.depth(other))
}

test "sand rises out of 40 m of water within two seconds, whether the ages are paused or running" {
  set_time_limit(5m)
  var grown = World(1), chart = Climate(:gentle)
  live_until(edit grown, 1200)
  place = grid.center + vec2(-11, -33)
  cell = grid.cell_at(place)
  expect grown.seabed.depth(cell) > 40_000
  for centuries_a_second in [0, 20, 60] {
    var world = copy grown
    for frame in 0..120 {
      while world.century() < 1200 + frame * centuries_a_second / 60 { world.step(chart) }
      world.heap_sand(place, 1.0 / 60.0)
    }

    expect world.seabed.depth(cell) == -3000 and world.sea.depths[cell] == -3
  }
}

test "a heap in the lagoon is 480 m across, and five thousand years later is a sunken bank" {
  set_time_limit(5m)
  var world = World(1)
  live_until(edit world, 1200)
  place = grid.center + vec2(0, -36)
  for _ in 0..30 { world.heap_sand(place, 0.1) }
  middle = grid.cell_at(place)
  for way in [1, grid.side] {
    expect List
        .filled_by(14, k => middle + (k - 7) * way)
        .count(cell => world.seabed.depth(cell) == -3000)
      == 8
  }

  live_until(edit world, 1250)
  var around = List<Int>()
  grid.each_cell_near(place, 8, (cell, distance) => {
    if distance > 6 { around.push(world.seabed.depth(cell)) }
  })

  // The floor is uneven, and to the north it rises to the rim, so this takes its mean.
  expect 0 < world.seabed.depth(middle) < around.sum() / around.size
}

test "sand buries the plants on a low shore" {
  var world = World(1)
  live_until(edit world, 100)
  before = copy world
  cells = List.filled_by(grid.cell_count, cell => cell)
  shore = cells.first_where(cell => world.land.plants[cell] > 0.5 and world.sea.depths[cell] > -2)
    else panic("there's no green shore")
  world.heap_sand(grid.place_of(shore), 1)
  expect world.land.plants[shore] == 0
  for cell in cells {
    is_buried = world.seabed.depth(cell) != before.seabed.depth(cell)
    expect world.land.plants[cell] == (if is_buried { 0 } else { before.land.plants[cell] })
  }
}

test "sand that has nowhere to lie, or that has run out, only marks the island as worked on" {
  (century, place) =
    each((100, grid.center), (100, vec2(150, 80)), (100, vec2(-500, 900)), (0, vec2(128, 72)))
  var world = World(1)
  live_until(edit world, century)
  expect (-3 < world.sea.depths[grid.cell_at(place)] < 60) == (world.seabed.budget.deep == 0)
  before = copy world
  world.heap_sand(place, 0.25)
  expect world == World { ..before, is_worked_on: true }
}

test "a heap of sand on the volcano's sunken summit is an islet" {
  set_time_limit(5m)
  var world = World(1)
  live_until(edit world, 3100)
  expect (world.census().chapter, world.census().islets) == (:atoll, 10)
  for _ in 0..30 { world.heap_sand(grid.center + vec2(0, 6), 0.1) }
  expect (world.census().chapter, world.census().islets) == (:atoll, 11)
}
