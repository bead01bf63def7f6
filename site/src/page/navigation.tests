// A page test can only turn the wheel over the map's middle, so this makes the event itself.
test "the wheel zooms about the place that's under the pointer" {
  (x, y) = each((40.0, 30.0), (700.0, 120.0), (250.0, 580.0))
  event = PointerEvent { x, y, dy: -100.0, width: 800.0, height: 600.0 }
  (point, size) = (vec2(F32(x), F32(y)), vec2(800, 600))
  zoomed = after_wheel(Viewpoint {}, event)
  expect zoomed.zoom > 1
  expect (zoomed.place_under(point, size) - Viewpoint {}.place_under(point, size)).length() < 0.001
}
