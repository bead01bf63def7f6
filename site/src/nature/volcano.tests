test "every volcano stands high in the middle, and is far too deep for coral at the map's rim" (
  seed: u16,
  degrees: u16,
) {
  toward = direction(F32(degrees % 360) * tau / 360)
  expect height_at(grid.center + toward * 8, seed) > 80
  expect height_at(grid.center + toward * grid.radius, seed) < -100
}
