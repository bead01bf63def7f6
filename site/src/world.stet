// The island and the sea around it, a century at a time. Nothing here draws.
import ./grid { Field }
import ./nature/volcano
import ./rules/seabed { Seabed }

// The island sinks by this many millimeters in a century.
const sinking = 80

// `depths` is the seabed's depth in meters, as it was last sounded.
pub type World { pub readonly seabed: Seabed, pub readonly depths: Field = grid.empty_field() }

pub fn World.new(seed: u16) -> World {
  var world = World { seabed: Seabed(volcano.floors(seed)) }
  world.sound()
  world
}

pub fn World.step(edit self) {
  @seabed.pass_century()
  @seabed.set_waterline(@seabed.century * sinking)
  @sound()
}

fn World.sound(edit self) {
  for cell in 0..grid.cell_count { @depths[cell] = F32(@seabed.depth(cell)) / 1000 }
}
