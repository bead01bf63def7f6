// The GPU's copy of the world. It follows the real one with a short lag, which hides the jumps from
// one century to the next, and shaders read it as smooth textures.

import graphics as g
import shading { Rgba, Vec2, abs, exp, floor, ln, rgba, sign, smoothstep, vec2 }
import ../grid
import ../world { World }
import ./crests { Crests }
import ./gpu_field { GpuField }

// What there is at one place. `height` is in meters above the sea, a slope is a rise over a run,
// and `lag` is as in Crests. The rest go from 0 to about 1.
pub data Spot {
  height: F32 = 0,
  slope_x: F32 = 0,
  slope_y: F32 = 0,
  sunlight: F32 = 0,
  waves: F32 = 0,
  lag: F32 = 0,
}

pub Spot is vector

pub type Survey { spots: g.Grid<Spot>, crests: Crests, pub readonly maps: Maps }

// Each texture holds four of a Spot's numbers.
pub type Maps { relief: g.Texture, water: g.Texture }

pub fn Survey.new(world: World) -> Survey {
  var survey = Survey {
    spots: g.Grid.filled(grid.side, grid.side, Spot {}),
    crests: Crests(),
    maps: Maps { relief: blank_map(), water: blank_map() },
  }

  survey.crests.bend(world.swell.heading(), GpuField(world.sea.depths), grid.side)
  survey.follow(world, 1)
  survey
}

fn blank_map() -> g.Texture { g.create_writable_texture(grid.side, grid.side) }

// Moves this share of the way to how the world is now.
pub fn Survey.follow(edit self, world: World, share: F32) {
  (depths, energy) = (GpuField(world.sea.depths), GpuField(world.sea.waves.energy))
  @crests.bend(world.swell.heading(), depths, 2)
  @spots.update((x, y, edit spot) => {
    across = F32(grid.cell_meters * 2)
    now = Spot {
      height: -depths.at(x, y),
      slope_x: (depths.at(x -% 1, y) - depths.at(x +% 1, y)) / across,
      slope_y: (depths.at(x, y -% 1) - depths.at(x, y +% 1)) / across,
      sunlight: sunlight(depths, x, y),
      waves: energy.at(x, y),
      lag: @crests.lags.at(x, y),
    }

    spot += (now - spot) * share
  })

  @maps.fill(@spots)
}

// The sun is low in the northwest, and high ground that way casts a shadow.
fn sunlight(depths: GpuField, x: Int, y: Int) -> F32 {
  eye = min(depths.at(x, y), 0)
  var steepest: F32 = 0
  for k in 1..12 {
    steepest = max(steepest, (eye - depths.at(x -% k, y -% k)) / F32(k))
  }

  smoothstep(16, 5, steepest)
}

fn Maps.fill(self, spots: g.Grid<Spot>) {
  @relief.fill((x, y) => {
    spot = spots.at(x, y)
    rgba(squeeze(spot.height), spot.slope_x, spot.slope_y, spot.sunlight)
  })

  @water.fill((x, y) => {
    spot = spots.at(x, y)
    rgba(spot.waves, spot.lag, 0, 0)
  })
}

pub fn Maps.spot(self, place: Vec2) -> Spot {
  (relief, water) = (sample_smoothly(@relief, place), sample_smoothly(@water, place))
  Spot {
    height: unsqueeze(relief.r),
    slope_x: relief.g,
    slope_y: relief.b,
    sunlight: relief.a,
    waves: water.r,
    lag: water.g,
  }
}

// Heights are blended as logarithms, or a drop of a hundred meters would swallow the reef beside
// it.
fn squeeze(height: F32) -> F32 { sign(height) * ln(1 + abs(height) / 3) }

fn unsqueeze(level: F32) -> F32 { sign(level) * (exp(abs(level)) - 1) * 3 }

// A cubic B-spline through sixteen cells, made of four linear samples. It leaves no trace of the
// grid.
fn sample_smoothly(map: g.Texture, place: Vec2) -> Rgba {
  (x, y) = (taps(place.x), taps(place.y))
  above = map.sample(vec2(x.low, y.low)).mix(map.sample(vec2(x.high, y.low)), x.blend)
  below = map.sample(vec2(x.low, y.high)).mix(map.sample(vec2(x.high, y.high)), x.blend)
  above.mix(below, y.blend)
}

data Taps { low: F32, high: F32, blend: F32 }

fn taps(position: F32) -> Taps {
  cell = floor(position - 0.5)
  t = position - 0.5 - cell
  (first, second, last) = ((1 - t).powi(3) / 6, (4 - 6 * t * t + 3 * t.powi(3)) / 6, t.powi(3) / 6)
  blend = 1 - first - second
  Taps {
    low: (cell - 0.5 + second / (1 - blend)) / grid.side,
    high: (cell + 1.5 + last / blend) / grid.side,
    blend,
  }
}
