// The color of the ground from above, whether it's dry or under water.
import shading { Rgb, Vec2, noise, rgb, saturate, srgb, vec2, vec3 }
import ./scene { mottle }
import ./survey { Spot }

const basalt = srgb(0x5a4c48)

pub fn color(spot: Spot, place: Vec2) -> Rgb {
  basalt * (0.6 + mottle(place * 0.9) * 0.8) * daylight(spot)
}

// Warm sun and blue sky. Slopes are shaded as if they were steeper, so that their shape shows.
fn daylight(spot: Spot) -> Rgb {
  steepening: F32 = if spot.height > 0 { 6 } else { 1.5 }
  normal = vec3(-spot.slope_x * steepening, -spot.slope_y * steepening, 1).normalize_or_zero()
  sun = saturate(normal.dot(vec3(-0.54, -0.54, 0.64))) * (0.3 + 0.7 * spot.sunlight)
  rgb(1.25, 1.16, 0.98) * sun + rgb(0.2, 0.26, 0.36)
}
