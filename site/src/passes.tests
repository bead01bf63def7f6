// Passes on islands that have really grown, as the sea is dragged over them.
import shading { vec2 }
import test_tabs { BrowserTab, css, wait }
import ./census { Census }
import ./grid { Cell, side }
import ./nature/waves { Swell }
import ./rules/climate { Climate, Forecast }
import ./testing/controls { open_world }
import ./world { World }

fn caption_and_mineral(tab: BrowserTab) -> List<Text> { tab.texts(css("h2, #counts, #taken")) }

test "a dry lagoon has no passes, and has them again once the sea is back" with test_tabs {
  set_time_limit(20m)
  tab = open_world()
  tab.click("Fast")
  wait(20s)
  tab.click("Pause")
  wait(1s)
  expect tab.texts(css("#year")) == ["Year 120,000"]
  expect caption_and_mineral(tab) == ["Barrier reef", "14 islets · 3 passes", "2,517"]

  // The count follows within a frame.
  tab.type("Sea level", "-100")
  wait(100ms)
  expect caption_and_mineral(tab) == ["Stranded reef", "0 islets · 0 passes", "2,517"]

  tab.type("Sea level", "-1")
  wait(100ms)
  expect tab.has_text(css("#counts"), "· 3 passes")
}

test "a stranded atoll has no passes, whether or not time runs" {
  set_time_limit(5m)
  var world = World(1), chart = Climate(:gentle)
  for _ in 0..3900 { world.step(chart) }
  atoll = world.census()
  expect (atoll.chapter, atoll.islets, atoll.passes) == (:atoll, 8, 6)
  expect (F64(world.seabed.budget.taken) * 3.6e-6).round() == 10_640.0

  chart.pull(3900, 3900, -100_000)
  world.settle_water(chart)
  expect world.census().passes == 0

  chart.pull(3900, 3901, -100_000)
  world.step(chart)
  expect world.census().passes == 0
}

test "a pass that's dug between two others is a fourth, though their currents soon meet" {
  set_time_limit(5m)
  var world = World(1), chart = Climate(:gentle)
  for _ in 0..1000 { world.step(chart) }
  expect world.census().passes == 3
  for tenth in 0..10 {
    world.dig(grid.center + vec2(-59, -26).mix(vec2(-47, -21), F32(tenth) / 9), 0.1)
  }

  while world.century() < 1080 {
    for _ in 0..10 { world.step(chart) }
    expect world.census().passes == 4
  }
}

test "a reef that's flooded by 50 m has no passes in any century while it's sunken" {
  set_time_limit(5m)
  (flooded_in, until) = each((100, 120), (1000, 1060))
  var world = World(1), chart = Climate(:gentle)
  for _ in 0..flooded_in { world.step(chart) }
  chart.pull(flooded_in, flooded_in, 50_000)
  world.settle_water(chart)
  while world.century() <= until {
    expect world.census() == Census { chapter: :sunken_reef, islets: 0, passes: 0 }
    world.step(chart)
  }
}

// Whether water from the map's corner could get to each cell.
fn reach_of_the_sea(world: World) -> List<Bool> {
  var is_reached = List.filled(grid.cell_count, false)
  var frontier: List<Cell> = [0]
  while frontier.pop() is some(cell) {
    if is_reached[cell] or world.seabed.depth(cell) <= 0 { continue }
    is_reached[cell] = true
    for way in [1, -1, side, -side] {
      if Cell.of(cell + way) is some(next) { frontier.push(next) }
    }
  }

  is_reached
}

// Whether there's higher ground on all four sides of a cell, which is so in a lagoon's basin and
// not on the island's flanks. This knows nothing of waves or currents.
fn is_in_a_basin(world: World, cell: Cell) -> Bool {
  (row, column, depth) = (cell / side, cell % side, world.seabed.depth(cell))
  any_higher = [
    any other in 0..column { world.seabed.depth(row * side + other) < depth - 5000 },
    any other in column..side { world.seabed.depth(row * side + other) < depth - 5000 },
    any other in 0..row { world.seabed.depth(other * side + column) < depth - 5000 },
    any other in row..side { world.seabed.depth(other * side + column) < depth - 5000 },
  ]

  any_higher.all(is_higher => is_higher)
}

test "wherever the sea is dragged, no pass is counted unless it can get into a lagoon" {
  set_time_limit(20m)
  (seed, forecast, strength) = each((1, Forecast.gentle, 1.0), (3, Forecast.ice_ages, 0.5))
  chart = Climate(forecast)
  var world = World(u16(seed)), passes_seen = 0
  world.swell = Swell { strength: F32(strength) }
  for _ in 0..5 {
    for _ in 0..400 { world.step(chart) }
    basin = List.filled_by(grid.cell_count, cell => cell).filter(cell => is_in_a_basin(world, cell))
    for meters in -100..=50 by 5 {
      var dragged = copy chart
      dragged.pull(world.century(), world.century(), meters * 1000)
      world.settle_water(dragged)
      (passes, is_reached) = (world.census().passes, reach_of_the_sea(world))
      expect passes == 0 or basin.count(cell => is_reached[cell]) >= 100
      passes_seen += passes
    }
  }

  expect passes_seen > 0
}
