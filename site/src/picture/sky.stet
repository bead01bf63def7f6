// What passes over the map: fair-weather clouds, steam from the lava, and cyclones.
import shading { Quad, Rgb, Rgba, Vec2, direction, ln, mix, noise, rgb, saturate, smoothstep, vec2 }
import ../grid
import ./scene { Scene, mottle }

const cloud_top = rgb(1, 1, 1)
const cloud_base = rgb(0.3, 0.5, 0.78)

// Clouds thin out over the island, so that they never hide it. Their shadows still cross it.
pub fn with_clouds(below: Rgb, place: Vec2, scene: Scene) -> Rgb {
  shade = smoothstep(0, 0.12, cloud(place - vec2(4, 4), scene))
  thickness = cloud(place, scene)
  showing = smoothstep(55, 85, (place - grid.center).length())
  cover = smoothstep(0, 0.14, thickness) * showing
  lit = saturate(0.75 + (thickness - cloud(place - vec2(0.8, 0.8), scene)) * 7)
  (below * (1 - 0.25 * shade)).mix(cloud_base.mix(cloud_top, lit * cover), cover * 0.92)
}

// This is above 0 inside a cloud.
fn cloud(place: Vec2, scene: Scene) -> F32 {
  at = place - scene.blown
  mottle(at * 0.04) * 0.78 + mottle(at * 0.28) * 0.22 - 0.62
}

// `heat` is that of the ground a little way upwind.
pub fn with_steam(below: Rgb, heat: F32, place: Vec2, scene: Scene) -> Rgb {
  if heat < 0.01 { return below }
  billows = mottle((place - scene.blown * 7) * 0.25)
  below.mix(cloud_base.mix(cloud_top, billows), smoothstep(0.3, 0.9, billows) * heat * 0.8)
}

pub data Cyclone { at: Vec2, fury: F32 }

const cyclone_radius = 27

pub fn Cyclone.quad(self) -> Quad { Quad.square(@at, cyclone_radius) }

// Clouds that are twisted more the nearer they are to the eye.
pub fn Cyclone.color_at(self, place: Vec2, time: F32) -> Rgba {
  offset = (place - @at) / cyclone_radius
  out = offset.length()
  spun = offset.rotate(direction(time * 1.3))
  twisted = spun.rotate(direction(ln(out + 0.05) * -2.4)).normalize_or_zero()
  (arms, puffs) = (twisted.x * twisted.x * 0.6 + noise(twisted * 3 + 9) * 0.4, mottle(spun * 11))
  thickness = (1 - out) * 1.1 + arms * 0.5 + puffs * 0.4 - mix(1.5, 0.7, @fury)
  cover = smoothstep(0, 0.6, thickness) * smoothstep(0.04, 0.16, out) * smoothstep(1, 0.7, out)
  cloud_base.mix(cloud_top, saturate(arms * 0.7 + puffs * 0.7 - 0.1) * cover)
    .with_alpha(cover * saturate(@fury * 3) * 0.92)
}
