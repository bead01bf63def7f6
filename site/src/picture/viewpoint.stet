// The part of the map that's in view.
import shading { Camera2d, Vec2, clamp }
import ../grid

// With no zoom, this many cells fit across the picture's shorter side.
const cells_in_view = 140

pub const closest_zoom = 5

pub data Viewpoint { center: Vec2 = grid.center, zoom: F32 = 1 }

// `size` is the picture's, in any unit.
pub fn Viewpoint.camera(self, size: Vec2) -> Camera2d {
  seen = size * (cells_in_view / @zoom / min(size.x, size.y))
  Camera2d { top_left: @center - seen / 2, size: seen }
}

// The place on the map that's drawn at a point of the picture.
pub fn Viewpoint.place_under(self, point: Vec2, size: Vec2) -> Vec2 {
  camera = @camera(size)
  camera.top_left + camera.size * point / size
}
