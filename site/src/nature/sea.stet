// The water round the island: how deep it is, how rough, and how it flows.
import ../grid { Field, meters }
import ../rules/seabed { Seabed }
import ./ebb { Ebb }
import ./waves { Swell, Waves }

// `depths` are in meters, as they were last sounded, and are negative on land.
pub type Sea { pub readonly depths: Field, pub readonly waves: Waves, pub ebb: Ebb }

pub fn Sea.new(bed: Seabed, swell: Swell) -> Sea {
  depths = List.filled_by(grid.cell_count, cell => meters(bed.depth(cell)))
  Sea { depths, waves: Waves(swell, depths), ebb: Ebb() }
}

// Keeps up with a century's slow changes.
pub fn Sea.follow(edit self, bed: Seabed) {
  @sound(bed)
  @waves.step(@depths)
}

// Answers a sudden change all at once.
pub fn Sea.refresh(edit self, bed: Seabed, swell: Swell) {
  @sound(bed)
  @waves = Waves(swell, @depths)
}

pub fn Sea.drain(edit self) { @ebb.step(@depths, @waves.energy) }

fn Sea.sound(edit self, bed: Seabed) {
  for cell in 0..grid.cell_count { @depths[cell] = meters(bed.depth(cell)) }
}
