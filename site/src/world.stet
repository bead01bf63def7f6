// The island and the sea around it, a century at a time. Nothing here draws.
import ./grid
import ./nature/coral { Coral }
import ./nature/land { Land }
import ./nature/sea { Sea }
import ./nature/slopes
import ./nature/surf { Surf }
import ./nature/volcano
import ./nature/waves { Swell }
import ./rules/seabed { Seabed }

// The island sinks by this many millimeters in a century.
const sinking = 80

pub type World {
  pub readonly seabed: Seabed,
  pub readonly sea: Sea,
  pub readonly coral: Coral,
  pub readonly land: Land,
  surf: Surf,
  pub swell: Swell = Swell {},
}

pub fn World.new(seed: u16) -> World {
  bare = Seabed(volcano.floors(seed))
  water = Sea(bare, Swell {})
  World { land: Land(water.depths), sea: water, seabed: bare, coral: Coral(seed), surf: Surf(seed) }
}

pub fn World.step(edit self) {
  @seabed.pass_century()
  @seabed.set_waterline(@seabed.century * sinking)
  @sea.step(@swell)
  @coral.step(edit @seabed, @sea)
  @surf.step(edit @seabed, @sea, @coral.cover)
  slopes.step(edit @seabed, @sea.depths)
  @land.step(edit @seabed, edit @sea)
  @sea.sound(@seabed)
}

pub fn World.meters_sunk(self) -> F32 { grid.meters(@seabed.century * sinking) }
