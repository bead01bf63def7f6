// The slice's vertical scale. It's stretched near the sea's surface, so that an islet four meters
// high can be seen above a kilometer of rock.
import shading { abs, exp, ln, mix, sign }
import ../world { World }

// The heights above the sea, in meters, of the picture's top and bottom edges.
pub data Gauge { top: F32 = 300, bottom: F32 = -200 }

// A gauge with room for the summit and for all that's been buried.
pub fn Gauge.of(world: World) -> Gauge {
  summit = -(world.sea.depths.min() else 0)
  Gauge { top: max(summit, 0) * 1.3 + 45, bottom: -220 - world.meters_sunk() * 1.3 }
}

// How far down the picture a height is, from 0 to 1.
pub fn Gauge.place_of(self, height: F32) -> F32 {
  (stretch(@top) - stretch(height)) / (stretch(@top) - stretch(@bottom))
}

pub fn Gauge.height_at(self, place: F32) -> F32 {
  level = mix(stretch(@top), stretch(@bottom), place)
  sign(level) * (exp(abs(level)) - 1) * stretched_meters
}

const stretched_meters = 90

fn stretch(height: F32) -> F32 { sign(height) * ln(1 + abs(height) / stretched_meters) }

test "a height's place leads back to that height" (height: i8) {
  expect abs(Gauge {}.height_at(Gauge {}.place_of(F32(height))) - F32(height)) < 0.01
}
