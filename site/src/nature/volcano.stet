// The shape of a young volcanic island.
import math { tau }
import shading { Vec2, abs, direction, exp, noise, random, smoothstep, vec2 }
import ../grid

const summit_meters = 300
const shore_radius = 53

// The height of every cell in millimeters. Each seed gives another island.
pub fn floors(seed: u16) -> List<Int> {
  List.filled_by(
    grid.cell_count,
    cell => (height_at(grid.place_of(cell), seed) * 1000).to_int_clamped(),
  )
}

fn height_at(place: Vec2, seed: u16) -> F32 {
  grain = place + vec2(random(seed), random(Int(seed) + 1)) * 900
  bend = vec2(noise(grain / 27) - 0.5, noise(grain / 27 + 40) - 0.5) * 19
  offset =
    (place - grid.center).rotate(direction(random(Int(seed) + 2) * tau)) * vec2(1, 1.14) + bend
  out = offset.length() / shore_radius

  // Gullies run straight down the flanks, and wander a little.
  bearing = offset.normalize_or_zero() * 3.2 + noise(grain / 7) * 0.5 + F32(seed % 50)
  gully =
    (1 - abs(noise(bearing) * 2 - 1)).powi(2) * smoothstep(0, 0.3, out) * smoothstep(1.3, 0.3, out)
  crater = exp(-(out / 0.075).powi(4))
  flank(out) - gully * 50 - crater * 85 + (noise(grain / 5) - 0.5) * 10
}

// A cone that flattens toward the shore, where `out` is 1, and then falls away into the deep.
fn flank(out: F32) -> F32 {
  if out < 1 {
    return summit_meters * (0.35 * (1 - out) + 0.65 * (1 - out).pow(2.2))
  }

  offshore = out - 1
  -110 * offshore - 3400 * offshore * offshore / (1 + offshore * 1.5)
}
