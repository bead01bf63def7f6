// The island and the sea around it, a century at a time. Nothing here draws.
import ./grid { Field }
import ./nature/volcano
import ./nature/waves { Swell, Waves }
import ./rules/seabed { Seabed }

// The island sinks by this many millimeters in a century.
const sinking = 80

// `depths` is the seabed's depth in meters, as it was last sounded.
pub type World {
  pub readonly seabed: Seabed,
  pub readonly depths: Field,
  pub readonly waves: Waves,
  pub swell: Swell = Swell {},
}

pub fn World.new(seed: u16) -> World {
  bare = Seabed(volcano.floors(seed))
  depths = sound(bare)
  World { seabed: bare, depths, waves: Waves(Swell {}, depths) }
}

pub fn World.step(edit self) {
  @seabed.pass_century()
  @seabed.set_waterline(@seabed.century * sinking)
  @waves.step(@swell, @depths)
  @depths = sound(@seabed)
}

fn sound(bed: Seabed) -> Field {
  List.filled_by(grid.cell_count, cell => F32(bed.depth(cell)) / 1000)
}
