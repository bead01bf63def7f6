// Four numbers for each cell, which stay on the GPU and change smoothly in both time and space.
import graphics as g
import shading { Rgba, Vec2, floor, transparent, vec2 }
import ../grid

pub type Layer { values: g.Grid<Rgba>, pub readonly texture: g.Texture }

pub fn Layer.new() -> Layer {
  Layer {
    values: g.Grid.filled(grid.side, grid.side, transparent),
    texture: g.create_writable_texture(grid.side, grid.side),
  }
}

// Moves each cell this share of the way to its goal.
pub inline fn Layer.follow(edit self, share: F32, goal: pure fn(Int, Int) -> Rgba) {
  @values.update((x, y, edit value) => { value = value.mix(goal(x, y), share) })
  values = @values
  @texture.fill((x, y) => values.at(x, y))
}

// A cubic B-spline through sixteen cells, made of four linear samples. It leaves no trace of the
// grid.
pub fn sample_smoothly(map: g.Texture, place: Vec2) -> Rgba {
  (x, y) = (taps(place.x), taps(place.y))
  above = map.sample(vec2(x.low, y.low)).mix(map.sample(vec2(x.high, y.low)), x.blend)
  below = map.sample(vec2(x.low, y.high)).mix(map.sample(vec2(x.high, y.high)), x.blend)
  above.mix(below, y.blend)
}

data Taps { low: F32, high: F32, blend: F32 }

fn taps(position: F32) -> Taps {
  cell = floor(position - 0.5)
  t = position - 0.5 - cell
  (first, second, last) = ((1 - t).powi(3) / 6, (4 - 6 * t * t + 3 * t.powi(3)) / 6, t.powi(3) / 6)
  blend = 1 - first - second
  Taps {
    low: (cell - 0.5 + second / (1 - blend)) / grid.side,
    high: (cell + 1.5 + last / blend) / grid.side,
    blend,
  }
}
