// The island and the sea around it, a century at a time. Nothing here draws.
import shading { Vec2 }
import ./census { Census }
import ./grid
import ./nature/coral { Coral }
import ./nature/land { Land }
import ./nature/sea { Sea }
import ./nature/shaping
import ./nature/slopes
import ./nature/storm { Storm }
import ./nature/surf { Surf }
import ./nature/volcano
import ./nature/waves { Swell }
import ./rules/climate { Century, Level, last_century }
import ./rules/seabed { Seabed }

// The island sinks by this many millimeters in a century.
const sinking = 80

const centuries_between_storms = 700
const most_storms = 4

pub type World {
  pub readonly seabed: Seabed,
  pub readonly sea: Sea,
  pub readonly coral: Coral,
  pub readonly land: Land,
  pub readonly storms: List<Storm> = [],
  surf: Surf,
  pub swell: Swell = Swell {},
  pub sea_level: Level = 0,
}

pub fn World.new(seed: u16) -> World {
  bare = Seabed(volcano.floors(seed))
  water = Sea(bare, Swell {})
  World { land: Land(water.depths), sea: water, seabed: bare, coral: Coral(seed), surf: Surf(seed) }
}

pub fn World.century(self) -> Century { @seabed.century }

// Lets a century pass, unless the last one has.
pub fn World.step(edit self) {
  if @century() == last_century { return }
  @seabed.pass_century()
  @settle_water()
  @sea.drain()
  @coral.step(edit @seabed, @sea)
  @surf.step(edit @seabed, @sea, @coral.cover)
  slopes.step(edit @seabed, @sea.depths)
  @land.step(edit @seabed, edit @sea)
  @blow_storms()
}

fn World.blow_storms(edit self) {
  if @century() % centuries_between_storms == 0
      and storm.landfall(@sea, @century()) is some(place) {
    @start_storm(place)
  }

  for edit blowing in @storms { blowing.step(edit @seabed, edit @land) }
  @storms.retain(blowing => not blowing.is_over())
}

// One storm too many takes the place of the oldest.
pub fn World.start_storm(edit self, place: Vec2) {
  if @storms.size == most_storms { _ = @storms.remove(0) }
  @storms.push(Storm(place))
}

pub fn World.census(self) -> Census { Census(@seabed, @sea.waves.energy, @sea.ebb.scour) }

pub fn World.meters_sunk(self) -> F32 { grid.meters(@seabed.century * sinking) }

// Brings the water up to date with the sea's level, the swell and the ground, while no time passes.
pub fn World.settle_water(edit self) {
  @seabed.set_waterline(@seabed.century * sinking + @sea_level)
  @sea.sound(@seabed)
  @sea.roll(@swell)
}

// ## What the viewer does, which goes by seconds and not by centuries

pub fn World.erupt(edit self, place: Vec2, seconds: F32) {
  shaping.erupt(edit @seabed, edit @land, place, seconds * 75)
}

pub fn World.dig(edit self, place: Vec2, seconds: F32) {
  shaping.dig(edit @seabed, edit @land, place, seconds * 130)
}

pub fn World.cool(edit self, seconds: F32) { @land.cool(seconds) }
