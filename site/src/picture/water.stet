// The sea from above.
import math { tau }
import shading { Rgb, Vec2, abs, exp, fract, noise, rgb, saturate, sin, smoothstep, srgb, vec2 }
import ./crests
import ./scene { Scene, mottle }
import ./survey { Spot }

pub const ocean = srgb(0x0a3572)
pub const foam = rgb(0.95, 0.98, 1)
const mud = srgb(0x6f9a70)
const plume = srgb(0x1a86ad)
const sky = rgb(0.25, 0.55, 0.9)

// Each meter of water takes this much of each color. Red goes first, which makes shallows
// turquoise.
const absorption = rgb(0.42, 0.052, 0.024)

// How a floor of this color looks through the water.
pub fn tint(floor: Rgb, depth: F32) -> Rgb {
  clarity = (absorption * -depth).map(exp) * smoothstep(190, 20, depth)

  // Real water would hide a drowned reef. Here a ghost of it is left, for the viewer to find.
  ghost = rgb(0, 0.04, 0.09) * (floor.g * smoothstep(20, 70, depth) * smoothstep(330, 60, depth))
  floor * clarity + ocean * (1 - clarity.b) + ghost
}

// The sea over a floor of this color, with its swell and its surf.
pub fn color(floor: Rgb, spot: Spot, place: Vec2, scene: Scene) -> Rgb {
  depth = max(-spot.height, 0)
  wander = noise(place * 0.06) * 1.1 + noise(place * 0.23 + scene.time * 0.05) * 0.3
  phase = crests.distance(place, scene.heading, spot.lag) / 5.5 - scene.time * 0.3 + wander
  body = tint(floor * (1 + dapple(place, scene) * smoothstep(12, 1, depth)), depth)
  clouded = body
    .mix(mud, smoothstep(0.5, 1, spot.murk) * 0.5 * smoothstep(0, 3, depth))
    .mix(
      plume,
      saturate(spot.murk * 2.5) * smoothstep(20, 55, depth) * smoothstep(0.1, 0.4, spot.waves),
    )
  surface = clouded + sky * sheen(spot, place, phase, scene)
  surface.mix(foam, max(surf(spot, place, phase, scene), lapping(depth, place, scene)))
}

// The net of light that ripples throw on a shallow floor. It's too fine to draw from far away.
fn dapple(place: Vec2, scene: Scene) -> F32 {
  drift = scene.time * 0.35
  net = 1 - abs(noise(place * 2.3 + drift) - noise(place.rotate(vec2(0.6, 0.8)) * 2.3 - drift))
  (net.powi(10) - 0.3) * 0.2 * smoothstep(0.3, 0.08, scene.pixel)
}

// How much sky the swell and the ripples on it reflect.
fn sheen(spot: Spot, place: Vec2, phase: F32, scene: Scene) -> F32 {
  downwind = vec2(place.dot(scene.heading) - scene.time * 0.7, place.cross(scene.heading))
  roughness = spot.waves + (scene.swell - spot.waves) * smoothstep(-100, -400, spot.height)
  swell = (sin(phase * tau) * 0.5 + 0.5).powi(2) * (0.25 + noise(downwind * 0.09))
  ripples = mottle(downwind * vec2(1.3, 0.55) + sin(phase * tau) * 0.2)
  glints = smoothstep(0.72, 0.9, ripples) * swell
  (swell * 0.035 + glints * 0.2) * roughness + ripples * ripples * 0.05
}

// A crest turns white as it trips on the reef, and leaves lace behind it.
fn surf(spot: Spot, place: Vec2, phase: F32, scene: Scene) -> F32 {
  breaking = smoothstep(-34, -7, spot.height)
    * smoothstep(0.13, 0.5, spot.waves / scene.swell.sqrt()) * smoothstep(0.5, 0.2, spot.scour)
  if breaking <= 0 { return 0 }
  wake = fract(phase).powi(3) * smoothstep(1, 0.92, fract(phase))
  lace = mottle(place * 1.5 - scene.heading * (scene.time * 0.5))
  smoothstep(0.15, 0.75, breaking * (0.55 + wake * 1.2) * lace * 1.7) * 0.92
}

// The thin line of foam where ripples run up a beach.
fn lapping(depth: F32, place: Vec2, scene: Scene) -> F32 {
  reach = 0.3 + 0.15 * sin(scene.time * 1.4 + noise(place * 0.4) * 9)
  saturate(1 - depth / reach) * 0.7
}
