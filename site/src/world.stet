// The island and the sea around it, a century at a time. Nothing here draws.
import shading { Vec2 }
import ./census { Census }
import ./grid
import ./nature/coral { Coral, lives_undisturbed }
import ./nature/land { Land }
import ./nature/sea { Sea }
import ./nature/shaping
import ./nature/slopes
import ./nature/storm { Storm }
import ./nature/surf { Surf }
import ./nature/volcano
import ./nature/waves { Swell }
import ./rules/climate { Century, Climate, last_century }
import ./rules/seabed { Seabed, grows_fairly, grows_nothing, only_reshapes }

// The island sinks by this many millimeters in a century.
const sinking = 80

const centuries_between_storms = 700
const most_storms = 4

pub type World {
  pub readonly seabed: Seabed,
  pub readonly sea: Sea,
  pub readonly coral: Coral,
  pub readonly land: Land,
  pub readonly storms: List<Storm> = [],
  pub readonly is_worked_on: Bool = false,
  surf: Surf,
  pub swell: Swell = Swell {},
}
  claim @seabed.century <= last_century
  // A storm needs centuries to blow itself out, so there's none once they've ended.
  claim @seabed.century < last_century or @storms.is_empty()
  // Reef only grows as a century passes. That goes for any tool that the viewer is given later.
  claim every method except [step] {
    grows_nothing(old @seabed, @seabed) and @seabed.century == old @seabed.century
  }
  // No tool leaves coral alive on ground that it has buried or taken away.
  claim every method except [step, blow_storms] { lives_undisturbed(@coral, old @seabed, @seabed) }
  // Any tool that changes the ground or the weather leaves word of it, and that's never forgotten.
  claim every method except [step, blow_storms, start_storm] {
    @is_worked_on or (@seabed.columns == old @seabed.columns and identical(@storms, old @storms))
  }
  claim every method { @is_worked_on or not old @is_worked_on }

// The height on the island at which the sea stands in a century, by the chart of its level.
pub spec fn waterline_in(century: Century, chart: Climate) -> Int {
  century * sinking + chart.levels[century]
}

// A volcano that has no reef yet, and has sunk for this many centuries.
pub fn World.new(seed: u16, century: Century = 0) -> World {
  var bare = Seabed(volcano.floors(seed))
  for _ in 0..century { bare.pass_century() }
  bare.set_waterline(century * sinking)
  water = Sea(bare, Swell {})
  World { land: Land(water.depths), sea: water, seabed: bare, coral: Coral(seed), surf: Surf(seed) }
}

pub fn World.century(self) -> Century { @seabed.century }

// Lives through the present century and begins the next, unless this is the last.
pub fn World.step(edit self, chart: Climate) {
  spec lived = old @seabed.century
  spec now = min(lived + 1, last_century)
  claim @seabed.century == now
  claim if now > lived { @seabed.waterline == waterline_in(now, chart) }

  // Coral answers to that century's sea, however it has just been dragged. The second claim also
  // covers reef that's broken up again before the century ends.
  claim grows_fairly(old @seabed, @seabed, waterline_in(lived, chart))
  claim before Seabed.grow(bed, _, _) {
    bed.century == lived and bed.waterline == waterline_in(lived, chart)
  }

  // Coral only grows in a century that's then over, so the viewer can no longer drag its sea.
  claim before Seabed.grow(bed, _, _) { bed.century < now }

  if @century() == last_century { return }
  @settle_water(chart)
  @sea.drain()
  @coral.step(edit @seabed, @sea)
  @surf.step(edit @seabed, @sea, @coral.cover)
  slopes.step(edit @seabed, @sea.depths)
  @land.step(edit @seabed, edit @sea)

  @seabed.pass_century()
  if @seabed.century == last_century { @storms.clear() }
  @blow_storms()
  @seabed.set_waterline(@charted_waterline(chart))
  @sea.follow(@seabed)
}

fn World.blow_storms(edit self) {
  claim only_reshapes(old @seabed, @seabed)

  if @century() % centuries_between_storms == 0
      and storm.landfall(@sea, @century()) is some(place) {
    @start_storm(place)
  }

  for edit blowing in @storms { blowing.step(edit @seabed, edit @land) }
  @storms.retain(blowing => not blowing.is_over())
}

// One storm too many takes the place of the oldest.
fn World.start_storm(edit self, place: Vec2) {
  if @century() == last_century { return }
  if @storms.size == most_storms { _ = @storms.remove(0) }
  @storms.push(Storm(place))
}

pub fn World.census(self) -> Census { Census(@seabed, @sea.waves.energy, @sea.ebb.scour) }

pub fn World.meters_sunk(self) -> F32 { grid.meters(@seabed.century * sinking) }

pub fn World.charted_waterline(self, chart: Climate) -> Int {
  @seabed.century * sinking + chart.levels[@century()]
}

// Brings the water up to date with the sea's level and the swell, while no time passes.
pub fn World.settle_water(edit self, chart: Climate) {
  claim @seabed.waterline == waterline_in(@seabed.century, chart)
  claim @seabed.columns == old @seabed.columns

  // Unless the viewer has changed one of them, it does nothing, so the frame rate can't matter.
  claim if old @seabed.waterline == @seabed.waterline and old @sea.waves.swell == old @swell {
    identical(self, old self)
  }

  waterline = @charted_waterline(chart)
  if waterline == @seabed.waterline and @sea.waves.swell == @swell { return }
  @seabed.set_waterline(waterline)
  @sea.refresh(@seabed, @swell)
}

// ## What the viewer does, which goes by seconds and not by centuries

pub fn World.erupt(edit self, place: Vec2, seconds: F32) {
  shaping.erupt(edit @seabed, edit @land, edit @coral, place, seconds * shaping.lava_rate)
  @sea.refresh(@seabed, @swell)
  @is_worked_on = true
}

pub fn World.dig(edit self, place: Vec2, seconds: F32) {
  shaping.dig(edit @seabed, edit @land, edit @coral, place, seconds * shaping.digging_rate)
  @sea.refresh(@seabed, @swell)
  @is_worked_on = true
}

pub fn World.heap_sand(edit self, place: Vec2, seconds: F32) {
  claim shaping.only_heaps(old @seabed, @seabed, place) and @is_worked_on

  (rise, stock) = (seconds * shaping.heaping_rate, @seabed.budget.deep)
  shaping.heap(edit @seabed, edit @land, edit @coral, place, rise)

  // Working the waves out afresh shifts them a little, which could change the counts for nothing.
  if @seabed.budget.deep != stock { @sea.refresh(@seabed, @swell) }
  @is_worked_on = true
}

pub fn World.send_storm(edit self, place: Vec2) {
  @start_storm(place)
  @is_worked_on = true
}

pub fn World.cool(edit self, seconds: F32) { @land.cool(seconds) }
