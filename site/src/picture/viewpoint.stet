// The part of the map that's in view.
import shading { Camera2d, Vec2, clamp, vec2 }
import ../grid

// With no zoom, this many cells fit across the picture's shorter side.
const cells_in_view = 140

pub const closest_zoom = 5

pub data Viewpoint { center: Vec2 = grid.center, zoom: F32 = 1 }

// An upright phone's map has its tools along the bottom. These are in CSS pixels, as style.css has
// them, and a map that's any shorter has no room to spare for them.
const widest_phone = 480
const shortest_phone = 256
const tools_height = 100

// This is enough for the first cut, with the dots at its ends.
const cells_across_phone = 160

// With no zoom, a pixel's width in cells, and the point of the picture that has the view's center.
fn fit(size: Vec2) -> (F32, Vec2) {
  if size.x > widest_phone or size.y <= shortest_phone {
    return (cells_in_view / min(size.x, size.y), size / 2)
  }

  room = size.y - tools_height
  pixel = max(cells_across_phone / size.x, cells_in_view / room)
  (pixel, vec2(size.x / 2, min(size.y / 2, room - cells_in_view / 2 / pixel)))
}

// `size` is the picture's, in CSS pixels.
pub fn Viewpoint.camera(self, size: Vec2) -> Camera2d {
  (pixel, middle) = fit(size)
  Camera2d { top_left: @center - middle * (pixel / @zoom), size: size * (pixel / @zoom) }
}

// The place on the map that's drawn at a point of the picture.
pub fn Viewpoint.place_under(self, point: Vec2, size: Vec2) -> Vec2 {
  camera = @camera(size)
  camera.top_left + camera.size * point / size
}

// Drags the map by `shift` to a point of the picture, and magnifies it about that point. The middle
// of the view never leaves the grid.
pub fn Viewpoint.moved(self, point: Vec2, shift: Vec2, scale: F32, size: Vec2) -> Viewpoint {
  zoomed = Viewpoint { center: @center, zoom: clamp(@zoom * scale, 1, closest_zoom) }
  center = @center + @place_under(point - shift, size) - zoomed.place_under(point, size)
  Viewpoint { center: center.map(axis => clamp(axis, 0, grid.side)), zoom: zoomed.zoom }
}

// Moves just far enough to have a place well inside the picture, whatever its shape.
pub fn Viewpoint.showing(self, place: Vec2) -> Viewpoint {
  reach = 0.45 * cells_in_view / @zoom
  Viewpoint { center: @center.max(place - reach).min(place + reach), zoom: @zoom }
}

test "zooming keeps the same place under the pointer" {
  (point, size) = (vec2(300, 100), vec2(800, 600))
  zoomed = Viewpoint {}.moved(point, Vec2.zero(), 2, size)
  expect zoomed.zoom == 2
  expect (zoomed.place_under(point, size) - Viewpoint {}.place_under(point, size)).length() < 0.001
}

test "a pinch that also moves takes the place that it held along with it" {
  (from, to, size) = (vec2(300, 100), vec2(340, 90), vec2(800, 600))
  pinched = Viewpoint {}.moved(to, to - from, 3, size)
  expect (pinched.place_under(to, size) - Viewpoint {}.place_under(from, size)).length() < 0.001
}

test "any place can be brought into view" (x: u8, y: u8) {
  place = vec2(F32(x % 161), F32(y % 161))
  camera = Viewpoint { zoom: F32(each(1, 2, 5)) }.showing(place).camera(vec2(600, 600))
  share = (place - camera.top_left) / camera.size
  expect 0.04 < share.x < 0.96 and 0.04 < share.y < 0.96
}

test "on a phone, that's clear of the tools too" (x: u8, y: u8) {
  (place, size) = (vec2(F32(x % 161), F32(y % 161)), each(vec2(390, 340), vec2(390, 515)))
  camera = Viewpoint { zoom: F32(each(1, 2, 5)) }.showing(place).camera(size)
  point = (place - camera.top_left) / camera.size * size
  expect 10 < point.x < size.x - 10 and 10 < point.y < size.y - 110
}
