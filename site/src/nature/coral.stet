// Living coral, which decides how much reef to ask the seabed for.
import shading { mix, smoothstep }
import ../grid { Cell, Field, meters, millimeters }
import ../rules/seabed { Seabed, grows_fairly }
import ./patchwork { Patchwork }
import ./sea { Sea }

// A cell that's wholly covered grows this many meters in a century.
pub const fastest_growth = 0.95

// `cover` is the share of each cell that's alive.
pub type Coral {
  pub readonly cover: Field = grid.empty_field(),
  vigor: Patchwork,
  knolls: Patchwork,
}

// Wherever there's living coral, the ground is as high as it was.
pub spec fn lives_undisturbed(coral: Coral, before: Seabed, after: Seabed) -> Bool {
  after.columns.size == before.columns.size and every cell in 0..after.columns.size {
    after.columns[cell].height() == before.columns[cell].height()
      or (cell < coral.cover.size and coral.cover[cell] == 0)
  }
}

pub fn Coral.new(seed: u16) -> Coral {
  Coral { vigor: Patchwork(Int(seed) + 10, 6, 900), knolls: Patchwork(Int(seed) + 20, 3.4, 5000) }
}

pub fn Coral.step(edit self, edit bed: Seabed, sea: Sea) {
  claim grows_fairly(old bed, bed, bed.waterline)
  claim bed.waterline == old bed.waterline and bed.century == old bed.century

  @vigor.creep(bed.century)
  @knolls.creep(bed.century)
  warmth = warmth_in(bed.century)
  grid.each_cell(cell => {
    invariant bed.waterline == old bed.waterline and bed.columns.size == old bed.columns.size
    invariant every other in 0..bed.columns.size {
      before = (old bed.columns)[other]
      after = bed.columns[other]
      rise = after.height() - before.height()
      after.holds(:reef) - before.holds(:reef) == rise >= 0 and after.sand == before.sand
    }

    invariant grows_fairly(old bed, bed, bed.waterline)

    if bed.is_habitable(cell) {
      @spread(cell, warmth * max(@surf_coral(cell, sea), @quiet_coral(cell, sea)))
      _ = bed.grow(cell, millimeters(fastest_growth * @cover[cell]))
    } else {
      @kill(cell)
    }
  })
}

pub fn Coral.kill(edit self, cell: Cell) { @cover[cell] = 0 }

// The island rides its plate out of the tropics, so in the end every reef falls behind the sea.
pub const first_cold_century = 8000

fn warmth_in(century: Size) -> F32 { smoothstep(11_500, first_cold_century, F32(century)) }

// Coral dies back quickly. It takes hold slowly, unless it has living neighbors.
fn Coral.spread(edit self, cell: Cell, room: F32) {
  pace: F32 = if room < @cover[cell] { 0.3 } else { 0.04 + 0.5 * grid.mean_around(@cover, cell) }
  @cover[cell] = mix(@cover[cell], min(room, 1), pace)
}

// The fast corals that build the rim. They need bright, clear, rough water.
fn Coral.surf_coral(self, cell: Cell, sea: Sea) -> F32 {
  energy = sea.waves.energy[cell]
  light = 1 - sea.depths[cell] / meters(seabed.light_reach)
  clarity = (1 - sea.ebb.murk[cell]) * smoothstep(1, 0.25, sea.ebb.scour[cell])
  stirring = 0.8 * smoothstep(0.05, 0.25, energy) + 0.2 * energy
  light * light * clarity * stirring * (0.7 + 0.6 * @vigor.at(cell))
}

// The slow corals of the lagoon. They do best below the silt that's stirred up in the shallows, but
// here and there they raise a knoll to the surface.
fn Coral.quiet_coral(self, cell: Cell, sea: Sea) -> F32 {
  depth = sea.depths[cell]
  floor = (smoothstep(4, 36, depth) + smoothstep(30, 52, depth)) * (0.8 + 0.4 * @vigor.at(cell))
  knoll = 1.5 * smoothstep(0.8, 0.92, @knolls.at(cell))
  0.16 * max(floor, knoll) * smoothstep(60, 52, depth) * smoothstep(0.95, 0.6, sea.ebb.murk[cell])
}
