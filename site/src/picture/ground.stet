// The color of the ground from above, whether it's dry or under water.
import shading { Rgb, Vec2, abs, noise, rgb, saturate, smoothstep, srgb, vec2, vec3 }
import ./scene { mottle }
import ./survey { Spot }

const basalt = srgb(0x574a48)
const silted_basalt = srgb(0xcfc4a2)
const limestone = srgb(0xcfc6b0)
const rubble = srgb(0xbfa888)
const sand = srgb(0xfbf1d6)
const golden_coral = srgb(0xc98a48)
const rosy_coral = srgb(0xe8707c)
const shaded_coral = srgb(0x5c4a50)
const forest = srgb(0x1e6232)
const scrub = srgb(0x86ad42)

pub fn color(spot: Spot, place: Vec2) -> Rgb {
  grain = mottle(place * 1.1)
  bare = rock(spot, grain)
    .mix(rubble * (0.6 + grain * 0.8), patches(spot.rubble * 0.7, 1 - grain))
    .mix(sand * (0.93 + grain * 0.12), smoothstep(0, 0.9, spot.sand))
  alive = if spot.height > 0 {
    with_plants(bare, spot, place, grain)
  } else {
    with_coral(bare, spot, place, grain)
  }

  alive * daylight(spot)
}

// Covers about this share of the ground, in patches that follow a noise.
fn patches(share: F32, grain: F32) -> F32 {
  smoothstep(-0.07, 0.07, share * 0.75 + 0.1 - grain) * smoothstep(0, 0.08, share)
}

fn rock(spot: Spot, grain: F32) -> Rgb {
  volcanic = basalt.mix(silted_basalt, smoothstep(3, 0.5, spot.height))
  (limestone * (0.85 + grain * 0.3)).mix(volcanic * (0.6 + grain * 0.8), spot.basalt)
}

fn with_coral(bare: Rgb, spot: Spot, place: Vec2, grain: F32) -> Rgb {
  heads = golden_coral
    .mix(rosy_coral, smoothstep(0.35, 0.65, noise(place * 0.7 + grain * 2)))
    .mix(shaded_coral, smoothstep(0.45, 0.8, mottle(place * 2.7)))
  bare.mix(heads, patches(spot.coral * (0.6 + 3 * smoothstep(-22, -4, spot.height)), grain) * 0.9)
}

fn with_plants(bare: Rgb, spot: Spot, place: Vec2, grain: F32) -> Rgb {
  // Comparing the canopy with itself a little nearer the sun lights one side of each tree.
  crowns = mottle(place * 1.7) - mottle(place * 1.7 - vec2(0.2, 0.2))
  dryness = smoothstep(0, 220, spot.height) * 0.55 + noise(place * 0.2) * 0.5 - spot.stream * 1.2
  leaves = forest.mix(scrub, saturate(dryness + grain * 0.4 - 0.15)) * (1 + crowns * 2.2)
  cliff = smoothstep(0.3, 0.6, vec2(spot.slope_x, spot.slope_y).length())
  green = spot.plants * smoothstep(0.5, 2, spot.height) * (1 - cliff * 0.6)
  bare.mix(leaves, patches(green, grain))
}

// Warm sun and blue sky. Slopes are shaded as if they were steeper, so that their shape shows.
fn daylight(spot: Spot) -> Rgb {
  steepening = 0.4 + 2 * smoothstep(-45, -20, spot.height) + 2.5 * smoothstep(-1, 3, spot.height)
  normal = vec3(-spot.slope_x * steepening, -spot.slope_y * steepening, 1).normalize_or_zero()
  sun = saturate(normal.dot(vec3(-0.54, -0.54, 0.64)) * 0.85 + 0.1) * (0.45 + 0.55 * spot.sunlight)
  rgb(1.18, 1.1, 0.95) * sun + rgb(0.22, 0.28, 0.38)
}

// The light that lava gives off. As it cools, a crust forms and only the cracks glow.
pub fn glow(heat: F32, place: Vec2, time: F32) -> Rgb {
  if heat < 0.01 { return rgb(0, 0, 0) }
  cracks = 1 - abs(mottle(place * 0.55 + noise(place * 0.3 + time * 0.3)) * 2 - 1)
  fire = heat * cracks.pow(16 - 13 * saturate(heat))
  rgb(2.2 * fire, 0.7 * fire.powi(3), 0.12 * fire.powi(8))
}
