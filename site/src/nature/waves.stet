// How much of the ocean's swell reaches each cell.
import math { tau }
import shading { Vec2, abs, direction, smoothstep }
import ../grid { Field, side }

// The prevailing swell comes from a compass bearing, in degrees. An ordinary strength is 1.
pub data Swell { from: F32 = 60, strength: F32 = 1 }

// The way that the swell travels on the map.
pub fn Swell.heading(self) -> Vec2 { direction((@from + 90) * tau / 360) }

// Over a century waves come from every side. These are the shares of six trains of them, going
// round from the prevailing one.
const shares: [F32; _] = [0.28, 0.17, 0.13, 0.12, 0.13, 0.17]

// `energy` is the sum of the trains, and equals the swell's strength in the open sea.
pub type Waves {
  pub readonly swell: Swell,
  trains: List<Field>,
  pub readonly energy: Field = grid.empty_field(),
  turn: Size = 0,
}

pub fn Waves.new(swell: Swell, depths: Field) -> Waves {
  var waves = Waves { swell, trains: List.filled(shares.size, grid.empty_field()) }
  for _ in shares { waves.step(depths) }
  waves
}

// The seabed changes slowly, so the trains take turns to be brought up to date.
pub fn Waves.step(edit self, depths: Field) {
  heading = @swell.heading().rotate(direction(F32(@turn) * tau / F32(shares.size)))
  roll_across(edit @trains[@turn], heading, @swell.strength * shares[@turn], depths)
  @turn = (@turn + 1) % shares.size

  @energy.fill(0)
  for train in @trains {
    for cell in 0..grid.cell_count { @energy[cell] += train[cell] }
  }
}

// Starts at the corner that the waves come from, so each cell's two upwind neighbors are done
// first.
fn roll_across(edit arriving: Field, heading: Vec2, offshore: F32, depths: Field) {
  (goes_east, goes_south) = (heading.x > 0, heading.y > 0)
  (beside, behind) = (if goes_east { -1 } else { 1 }, if goes_south { -side } else { side })
  sideways = abs(heading.x) / (abs(heading.x) + abs(heading.y))
  var leaving = grid.empty_field()
  for row in 0..side {
    for column in 0..side {
      cell = (if goes_south { row } else { side - 1 - row }) * side
        + (if goes_east { column } else { side - 1 - column })
      arriving[cell] = if row == 0 or column == 0 {
        offshore
      } else {
        leaving[cell + beside] * sideways + leaving[cell + behind] * (1 - sideways)
      }

      leaving[cell] = arriving[cell] * share_passing(depths[cell])
    }
  }
}

// Waves drag on the bottom and break in the shallows. A century's storms wash right over a low
// islet, and only higher land stops them.
fn share_passing(depth: F32) -> F32 {
  if depth > 90 { return 1 }
  (1 - 0.14 * shoaling(depth) - 0.05 * smoothstep(90, 40, depth)) * smoothstep(-12, -5, depth)
}

// How hard waves strike the bottom at a depth, from 1 at the surface toward 0 in deep water.
pub fn shoaling(depth: F32) -> F32 {
  if depth <= 0 { 1 } else { 25 / (25 + depth * depth) }
}
