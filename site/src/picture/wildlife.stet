// Terns that wheel over the islets, and manta rays that cruise the lagoon. They're only for the
// picture, and are drawn far larger than life.
import gpu
import graphics as g
import math { tau }
import shading {
  Quad, Rgba, Vec2, abs, black, direction, mix, noise, random, rgb, saturate, sin, smoothstep, vec2,
  white,
}
import ../grid
import ./survey { Maps, Spot }

pub type Kind = manta | tern

// A tern circles `home`, and a manta swims there. `presence` fades to 0 when the place no longer
// suits it, and it then looks for another.
pub data Animal { kind: Kind, seed: u32, home: Vec2 = Vec2.zero(), bearing: F32, presence: F32 = 0 }

const manta_count = 7
const tern_count = 30

pub fn new() -> gpu.Buffer<Animal> {
  gpu.Buffer.filled_by(manta_count + tern_count, k => Animal {
    kind: if k < manta_count { :manta } else { :tern },
    seed: u32.wrap(k) *% 1_000_003,
    bearing: random(k) * tau,
  })
}

fn Kind.likes(self, spot: Spot) -> Bool {
  match self {
    :manta => -45 < spot.height < -3 and spot.waves < 0.3
    :tern => spot.plants > 0.3 and spot.basalt < 0.5
  }
}

pub fn step(edit animals: gpu.Buffer<Animal>, maps: Maps, time: F32, seconds: F32) {
  animals.each((_, edit animal) => {
    if animal.presence <= 0 {
      animal.seed = animal.seed +% 2
      animal.home = vec2(random(animal.seed), random(animal.seed +% 1)) * grid.side
    }

    is_happy = animal.kind.likes(maps.spot(animal.home))
    animal.presence = saturate(animal.presence + (if is_happy { seconds } else { -seconds }))
    match animal.kind {
      :manta => animal.swim(maps, time, seconds)
      :tern => animal.bearing += seconds * (0.9 - 0.5 * random(animal.seed))
    }
  })
}

// A manta wanders, and turns away from water that it wouldn't like.
fn Animal.swim(edit self, maps: Maps, time: F32, seconds: F32) {
  is_clear = @kind.likes(maps.spot(@home + direction(@bearing) * 4))
  whim = noise(vec2(time * 0.3, random(@seed) * 99)) - 0.5
  @bearing += seconds * (if is_clear { whim } else { 1.1 })
  @home += direction(@bearing) * (seconds * 1.5)
}

pub fn Animal.quad(self) -> Quad {
  forward = direction(@bearing)
  circling: F32 = if @kind == :tern { 2 + 5 * random(@seed) } else { 0 }
  size: F32 = if @kind == :tern { 1.3 } else { 1.7 }
  Quad {
    center: @home - forward.perpendicular() * circling,
    across: forward * size,
    down: forward.perpendicular() * size,
  }
}

pub fn Animal.color_at(self, pixel: g.Fragment, time: F32) -> Rgba {
  // `ahead` runs from tail to nose, and `out` from the spine to a wing's tip.
  (ahead, out) = (pixel.uv.x * 2 - 1, abs(pixel.uv.y * 2 - 1))
  beat = time + random(@seed) * 9
  match @kind {
    :manta => rgb(0, 0.02, 0.07).with_alpha(manta_shape(ahead, out, beat) * @presence * 0.75)
    :tern => white.mix(black, smoothstep(0.55, 0.9, out))
      .with_alpha(tern_shape(ahead, out, beat) * @presence)
  }
}

fn manta_shape(ahead: F32, out: F32, beat: F32) -> F32 {
  span = out / (0.85 + 0.13 * sin(beat * 2.2))
  wings = min(0.55 - span * span * 0.65 - ahead, ahead + 0.45 - span.sqrt() * 0.38)
  tail = min(0.06 - out, min(-ahead, ahead + 1))
  smoothstep(0, 0.08, max(wings, tail))
}

fn tern_shape(ahead: F32, out: F32, beat: F32) -> F32 {
  span = out / (0.8 + 0.18 * sin(beat * 7))
  wings = 0.19 * (1 - span * span) - abs(ahead - span * (0.7 - span))
  body = 0.15 * (1 - (ahead / 0.5).powi(2)) - out
  smoothstep(0, 0.07, max(wings, body))
}
