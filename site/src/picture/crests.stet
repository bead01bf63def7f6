// Where the swell's crests are. They slow down in the shallows and have to go round land, so they
// bend to meet every shore. This is only for the picture, and is worked out on the GPU.
import graphics as g
import shading { Vec2, abs, smoothstep, sqrt, vec2 }
import ../grid
import ./gpu_field { GpuField }

// For each cell, `lags` has how many cells a crest has fallen behind one in the open sea.
pub type Crests { pub readonly lags: g.Grid<F32>, spare: g.Grid<F32> }

pub fn Crests.new() -> Crests {
  straight = g.Grid.filled(grid.side, grid.side, F32(0))
  Crests { lags: straight, spare: straight }
}

// Each round carries news of the seabed one cell further.
pub fn Crests.bend(edit self, heading: Vec2, depths: GpuField, rounds: Size) {
  for _ in 0..rounds {
    @spare.update((x, y, edit lag) => {
      by_row = min(@lags.at(x -% 1, y) - heading.x, @lags.at(x +% 1, y) + heading.x)
      by_column = min(@lags.at(x, y -% 1) - heading.y, @lags.at(x, y +% 1) + heading.y)
      slowness = 1 + 1.3 * smoothstep(30, 0, depths.at(x, y))
      is_upwind_edge = (x == 0 and heading.x > 0.3)
        or (y == 0 and heading.y > 0.3)
        or (x == grid.side - 1 and heading.x < -0.3)
        or (y == grid.side - 1 and heading.y < -0.3)
      lag = if is_upwind_edge { 0 } else { arrival(by_row, by_column, slowness) }
    })

    swap(edit @lags, edit @spare)
  }
}

// When a front reaches a cell, given when it reached the earliest neighbor along each axis.
fn arrival(by_row: F32, by_column: F32, slowness: F32) -> F32 {
  gap = abs(by_row - by_column)
  if gap >= slowness { return min(by_row, by_column) + slowness }
  (by_row + by_column + sqrt(2 * slowness * slowness - gap * gap)) / 2
}

// How far a crest has traveled to reach a place. The lag fades out before the map's edge.
pub fn distance(place: Vec2, heading: Vec2, lag: F32) -> F32 {
  offset = place - grid.center
  offset.dot(heading) + lag * smoothstep(190, 62, offset.length())
}
