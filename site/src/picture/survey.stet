// The GPU's copy of the world. It follows the real one with a short lag, which hides the jumps from
// one century to the next, and shaders read it as smooth textures.
import gpu
import graphics as g
import shading { Rgba, Vec2, abs, exp, floor, ln, rgba, sign, smoothstep, vec2 }
import ../grid
import ../world { World }

// What there is at one place. `height` is in meters above the sea, and `slope` is its rise over its
// run. The rest go from 0 to 1.
pub data Spot { height: F32 = 0, slope_x: F32 = 0, slope_y: F32 = 0, sunlight: F32 = 0 }
pub Spot is vector

pub type Survey { spots: g.Grid<Spot>, pub readonly maps: Maps }

pub type Maps { relief: g.Texture }

pub fn Survey.new(world: World) -> Survey {
  var survey = Survey {
    spots: g.Grid.filled(grid.side, grid.side, Spot {}),
    maps: Maps { relief: blank_map() },
  }

  survey.follow(world, 1)
  survey
}

fn blank_map() -> g.Texture { g.create_writable_texture(grid.side, grid.side) }

// Moves this share of the way to how the world is now.
pub fn Survey.follow(edit self, world: World, share: F32) {
  depths = gpu.Buffer.of(world.depths)
  @spots.update((x, y, edit spot) => {
    across = F32(grid.cell_meters * 2)
    now = Spot {
      height: -at(depths, x, y),
      slope_x: (at(depths, x -% 1, y) - at(depths, x +% 1, y)) / across,
      slope_y: (at(depths, x, y -% 1) - at(depths, x, y +% 1)) / across,
      sunlight: sunlight(depths, x, y),
    }

    spot += (now - spot) * share
  })

  @maps.fill(@spots)
}

inline fn at(field: gpu.Buffer<F32>, x: Int, y: Int) -> F32 {
  field.items()[y.clamp(0, grid.side - 1) * grid.side + x.clamp(0, grid.side - 1)]
}

// The sun is low in the northwest, and high ground that way casts a shadow.
fn sunlight(depths: gpu.Buffer<F32>, x: Int, y: Int) -> F32 {
  eye = min(at(depths, x, y), 0)
  var steepest: F32 = 0
  for k in 1..12 {
    steepest = max(steepest, (eye - at(depths, x -% k, y -% k)) / F32(k))
  }

  smoothstep(16, 5, steepest)
}

fn Maps.fill(self, spots: g.Grid<Spot>) {
  @relief.fill((x, y) => {
    spot = spots.at(x, y)
    rgba(squeeze(spot.height), spot.slope_x, spot.slope_y, spot.sunlight)
  })
}

pub fn Maps.spot(self, place: Vec2) -> Spot {
  relief = sample_smoothly(@relief, place)
  Spot { height: unsqueeze(relief.r), slope_x: relief.g, slope_y: relief.b, sunlight: relief.a }
}

// Heights are blended as logarithms, or a drop of a hundred meters would swallow the reef beside
// it.
fn squeeze(height: F32) -> F32 { sign(height) * ln(1 + abs(height) / 3) }

fn unsqueeze(level: F32) -> F32 { sign(level) * (exp(abs(level)) - 1) * 3 }

// A cubic B-spline through sixteen cells, made of four linear samples. It leaves no trace of the
// grid.
fn sample_smoothly(map: g.Texture, place: Vec2) -> Rgba {
  (x, y) = (taps(place.x), taps(place.y))
  above = map.sample(vec2(x.low, y.low)).mix(map.sample(vec2(x.high, y.low)), x.blend)
  below = map.sample(vec2(x.low, y.high)).mix(map.sample(vec2(x.high, y.high)), x.blend)
  above.mix(below, y.blend)
}

data Taps { low: F32, high: F32, blend: F32 }

fn taps(position: F32) -> Taps {
  cell = floor(position - 0.5)
  t = position - 0.5 - cell
  (first, second, last) = ((1 - t).powi(3) / 6, (4 - 6 * t * t + 3 * t.powi(3)) / 6, t.powi(3) / 6)
  blend = 1 - first - second
  Taps {
    low: (cell - 0.5 + second / (1 - blend)) / grid.side,
    high: (cell + 1.5 + last / blend) / grid.side,
    blend,
  }
}
