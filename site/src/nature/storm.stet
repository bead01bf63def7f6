// A spell of cyclones, which strips the islets and tears a gap in the reef. The ebb may then keep
// that open as a pass.
import math { tau }
import shading { Vec2, direction, random, smoothstep }
import ../grid { Cell, meters, millimeters }
import ../rules/seabed { Seabed, only_reshapes }
import ./land { Land }
import ./sea { Sea }
import ./slopes

pub const wind_radius = 14
const breach_radius = 6
const breach_depth = 14
const centuries = 110

pub type Storm { pub readonly at: Vec2, age: Size = 0 }

pub fn Storm.new(at: Vec2) -> Storm { Storm { at } }

// Some place on the reef flat for a storm to strike, if there is any.
pub fn landfall(sea: Sea, seed: Int) -> Vec2? {
  var flat = List<Cell>()
  grid.each_cell(cell => {
    if -5 < sea.depths[cell] < 5 and 0.1 < sea.waves.energy[cell] < 0.2 { flat.push(cell) }
  })

  grid.place_of(try flat.get((random(seed) * F32(flat.size)).to_int_clamped()))
}

pub fn Storm.is_over(self) -> Bool { @age >= centuries }

// It builds up to 1, and blows out to 0.
pub fn Storm.fury(self) -> F32 {
  smoothstep(-15, 25, F32(@age)) * smoothstep(centuries, centuries - 35, F32(@age))
}

pub fn Storm.step(edit self, edit bed: Seabed, edit land: Land) {
  claim only_reshapes(old bed, bed)

  @age += 1
  grid.each_cell_near(@at, wind_radius, (cell, distance) => {
    invariant only_reshapes(old bed, bed)

    land.uproot(cell, 0.08 * @fury() * smoothstep(wind_radius, 0, distance))
    if distance < breach_radius and -8 < meters(bed.depth(cell)) < breach_depth {
      tear_up(edit bed, cell, millimeters(0.9 * @fury() * smoothstep(breach_radius, 2, distance)))
    }
  })
}

// Breaks the ground, and flings the pieces well clear.
fn tear_up(edit bed: Seabed, cell: Cell, amount: Size) {
  fling = direction(random(bed.century * grid.cell_count + cell) * tau) * (2 * breach_radius)
  landing = grid.cell_at(grid.place_of(cell) + fling)
  bed.shatter(cell, amount)
  if meters(bed.depth(landing)) < -5 { return }
  slopes.slide(edit bed, :sand, cell, landing, amount)
  slopes.slide(edit bed, :rubble, cell, landing, amount)
}
