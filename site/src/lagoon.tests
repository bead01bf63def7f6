// The pictures of a grown reef. Where to look is worked out from the page's twin.
import shading { Vec2 }
import test_tabs { BrowserTab, css, wait }
import ./grid { Cell }
import ./picture/gauge { Gauge }
import ./rules/column { Column }
import ./testing/gestures { click_on_map, drag_on_map }
import ./testing/pictures { Hue, across_map, down_slice, is_hue, look, map_color }
import ./testing/twin { open_with_twin }
import ./world { World }

with test_tabs

// Runs the page until it has islets and a wide pass, and pauses it.
fn open_barrier_reef() -> (BrowserTab, World) {
  (tab, started) = open_with_twin()
  var twin = started
  while twin.world.century() < 1200 or strong_current(twin.world).size < 20 {
    expect twin.world.century() < 2400
    twin.live_a_second()
  }

  twin.pause(tab)
  census = twin.world.census()
  expect census.chapter == :barrier and census.islets > 0 and census.passes > 0
  twin.expect_on(tab)
  (tab, twin.world)
}

fn cells_where(belongs: fn(Cell) -> Bool) -> List<Cell> {
  var found = List<Cell>()
  grid.each_cell(cell => {
    if belongs(cell) { found.push(cell) }
  })

  found
}

fn whole(offset: Vec2) -> (Int, Int) {
  (offset.x.round().to_int_clamped(), offset.y.round().to_int_clamped())
}

// How far east and south of the middle a cell's top left corner is.
fn corner_of(cell: Cell) -> (Int, Int) { whole(grid.place_of(cell) - grid.center - 0.5) }

// Whether a test holds of all four cells that meet at a cell's top left corner.
fn all_round(cell: Cell, holds: fn(Cell) -> Bool) -> Bool {
  [0, 1, grid.side, grid.side + 1].all(back => holds(cell - back))
}

fn is_green_islet(world: World, cell: Cell) -> Bool {
  world.land.plants[cell] > 0.9
    and world.sea.depths[cell] < -2
    and world.seabed.columns[cell].bedrock() != :basalt
}

// Water in the lagoon, where no surf breaks.
fn is_calm(world: World, cell: Cell, shallowest: F32, deepest: F32) -> Bool {
  shallowest < world.sea.depths[cell] < deepest and world.sea.waves.energy[cell] < 0.08
}

// The cells of the passes in which the ebb is too strong for any surf to break.
fn strong_current(world: World) -> List<Cell> {
  cells_where(
    cell => all_round(
      cell,
      other => world.sea.depths[other] > 6 and world.sea.ebb.scour[other] > 0.5,
    )
  )
}

// Clouds, animals and the cut's line cover a few cells, so this asks for nine in ten of a sample.
fn is_drawn(tab: BrowserTab, hue: Hue, belongs: fn(Cell) -> Bool) -> Bool {
  cells = cells_where(cell => all_round(cell, other => belongs(other)))
  sample = List.filled_by(min(cells.size, 100), k => cells[k * cells.size / min(cells.size, 100)])
  matches = sample.count(cell => is_hue(map_color(tab, corner_of(cell)), hue))
  sample.size > 0 and matches * 10 >= sample.size * 9
}

// The green cell that has most others near it.
fn largest_islet(world: World) -> Cell {
  green = cells_where(cell => is_green_islet(world, cell))
  green.max_by(
    cell => green.count(other => (grid.place_of(other) - grid.place_of(cell)).length() < 8)
  ) else panic("there's no islet")
}

// Puts a cell in the middle, and zooms to four times. `map_color` then counts in quarters of a
// cell.
fn zoom_to(tab: BrowserTab, cell: Cell) {
  (east, south) = corner_of(cell)
  if tab.is_enabled("Show all") { tab.click("Show all") }
  tab.click("Look")
  drag_on_map(tab, (0, 0), (-east, -south))
  tab.click("Zoom in")
  tab.click("Zoom in")
  look(tab)
}

// After `zoom_to(middle)`, the points in those cells near it that pass a test.
fn points_near(middle: Cell, reach: F32, belongs: fn(Cell) -> Bool) -> List<(Int, Int)> {
  var points = List<(Int, Int)>()
  grid.each_cell_near(grid.place_of(middle), reach, (cell, _) => {
    (east, south) = whole((grid.place_of(cell) - grid.place_of(middle)) * 4)
    if belongs(cell) {
      points.append(List.filled_by(16, k => (east + k % 4, south + k / 4)))
    }
  })

  points
}

fn expect_the_reef_from_above(tab: BrowserTab, world: World) {
  look(tab)
  expect is_drawn(tab, :green, cell => is_green_islet(world, cell))
  expect is_drawn(tab, :lagoon, cell => is_calm(world, cell, 25, 35))
  expect is_drawn(
    tab,
    :shallows,
    cell => is_calm(world, cell, 4, 10) and world.seabed.columns[cell].sand > 500,
  )

  // Surf comes and goes, so not every line out over an islet meets it.
  rim = [Hue.lagoon, :shallows, :sand, :green, :sand, :coral, :foam, :ocean]
  expect cells_where(cell => is_green_islet(world, cell)).chunks(10).any(cells => {
    islet = grid.place_of(cells[0]) - grid.center
    outward = islet.normalize_or_zero()
    across_map(tab, whole(islet - outward * 24), whole(islet + outward * 12)).lacks(rim) == []
  })
}

// A manta is a patch of the lagoon that's dark, and a few seconds later isn't.
fn expect_a_manta(tab: BrowserTab, world: World) {
  look(tab)
  dark = cells_where(cell => is_calm(world, cell, 3, 45))
    .map(cell => (corner_of(cell), map_color(tab, corner_of(cell))))
    .filter(((_, color)) => color.r < 60 and color.g < 120 and color.b < 135)
  wait(3s)
  look(tab)
  expect dark.any(((place, color)) => map_color(tab, place).g > color.g + 35)
}

// Nothing else is pure white over an islet or the calm water behind it.
fn expect_a_tern(tab: BrowserTab, world: World) {
  islet = largest_islet(world)
  zoom_to(tab, islet)
  points =
    points_near(islet, 15, cell => is_green_islet(world, cell) or is_calm(world, cell, 1.5, 60))
  expect points.any(point => {
    color = map_color(tab, point)
    min(color.r, color.b) > 250
  })
}

// A current shows as pale streaks, which are soon gone.
fn expect_a_current_in_the_pass(tab: BrowserTab, world: World) {
  channel = strong_current(world)
  pass = channel.max_by(cell => grid.millimeters(world.sea.ebb.scour[cell]))
    else panic("there's no pass")
  zoom_to(tab, pass)
  streaks = points_near(pass, 8, cell => channel.has(cell))
    .map(point => (point, map_color(tab, point)))
    .filter(((_, color)) => is_hue(color, :streak))
  wait(2s)
  look(tab)
  expect streaks.count(((point, color)) => map_color(tab, point).r < color.r - 40) >= 3
}

// The first cut runs along the top of the grid's middle row, from 74 cells west of the middle to 74
// east. This moves it to another row, and returns how far along the slice a cell is.
fn slice_through(tab: BrowserTab, cell: Cell) -> F64 {
  (east, south) = corner_of(cell)
  tab.click("Slice")
  click_on_map(tab, (0, south))
  look(tab)
  F64(east + 74) / 148.0
}

fn reef_in(world: World, cell: Cell) -> Int {
  world.seabed.columns[cell].rock.list()
    .sum(bed => if bed.material == :reef { bed.thickness } else { 0 })
}

fn expect_the_beds(tab: BrowserTab, world: World) {
  rim = cells_where(_ => true).max_by(cell => reef_in(world, cell)) else panic("there are no cells")
  expect down_slice(tab, slice_through(tab, rim)).lacks([:sky, :coral, :basalt]) == []
  islet = largest_islet(world)
  expect down_slice(tab, slice_through(tab, islet)).lacks([:sky, :green, :sand, :basalt]) == []
}

test "in time there's a lagoon with islets, a pass and wildlife, over beds of reef and sand" {
  set_time_limit(60m)
  (tab, world) = open_barrier_reef()
  expect_the_reef_from_above(tab, world)
  expect_a_manta(tab, world)
  expect_the_beds(tab, world)
  expect_a_tern(tab, world)
  expect_a_current_in_the_pass(tab, world)
}

// The height on the island of the rock that was laid in a century, in millimeters.
fn height_in(column: Column, century: Int) -> Int {
  column.floor + column.rock.list().sum(bed => if bed.ended <= century {
    bed.thickness
  } else {
    bed.thickness * max(century - bed.began, 0) / max(bed.ended - bed.began, 1)
  })
}

// Whether the slice has a thin dark line within two pixels of where a century's rock should be.
fn has_line(tab: BrowserTab, world: World, cell: Cell, century: Int) -> Bool {
  // The first cut runs between this cell and the one north of it.
  height =
    [cell, cell - grid.side].sum(other => height_in(world.seabed.columns[other], century)) / 2
  box = tab.bounding_box(css("#slice"))
  x = box.width * (F64(corner_of(cell).0 + 74) + 0.5) / 148.0
  y = box.height * F64(Gauge.of(world).place_of(grid.meters(height - world.seabed.waterline)))
  reds = List.filled_by(9, k => tab.color_at(css("#slice"), x, y + F64(k) - 4.0).r)
  any k in 2..7 { reds[k] < min(reds[k - 2], reds[k + 2]) - 20 }
}

// Where the first cut crosses beds that are thick in every age, so that their lines lie well apart.
// Rubble is left out, since it's speckled.
fn thick_beds(world: World) -> List<Cell> {
  cells_where(
    cell => corner_of(cell).1 == 0 and [cell, cell - grid.side].all(other => {
      column = world.seabed.columns[other]
      rubble =
        column.rock.list().sum(bed => if bed.material == :rubble { bed.thickness } else { 0 })
      rubble < 10_000
        and [0, 250, 500, 750].all(
          century => height_in(column, century + 250) - height_in(column, century) > 10_000
        )
    })
  )
}

test "the slice has a line through the rock of every 50,000th year, and none between" {
  set_time_limit(40m)
  (tab, world) = open_barrier_reef()
  look(tab)
  expect tab.has_text(css(".span"), "a line every 50,000 years")
  cells = thick_beds(world)
  percents = [250, 500, 750, 1000].map(
    century => 100 * cells.count(cell => has_line(tab, world, cell, century)) / cells.size
  )
  expect percents[1] >= 80 and percents[3] >= 80
  expect percents[0] <= 20 and percents[2] <= 20
}
