// Specks that show how the water moves: sand washing in over the reef, and foam running out through
// the passes. They're only for the picture, and are moved on the GPU.
import gpu
import graphics as g
import shading { Quad, Rgba, Vec2, random, rgb, saturate, smoothstep, vec2 }
import ../grid
import ./survey { Maps }

const speck_count = 14_000
const seconds_of_life = 2.2

// `age` goes from 0 to 1, and then the speck starts again wherever its next `seed` puts it.
pub data Speck { seed: u32, age: F32, at: Vec2, velocity: Vec2 = Vec2.zero(), sandiness: F32 = 0 }

fn birthplace(seed: u32) -> Vec2 { vec2(random(seed), random(seed +% 1)) * grid.side }

pub fn new() -> gpu.Buffer<Speck> {
  gpu.Buffer.filled_by(speck_count, k => {
    seed = u32.wrap(k) *% 2
    Speck { seed, age: F32(k) / speck_count, at: birthplace(seed) }
  })
}

pub fn step(edit specks: gpu.Buffer<Speck>, maps: Maps, seconds: F32) {
  specks.each((_, edit speck) => {
    speck.age += seconds / seconds_of_life
    if speck.age >= 1 {
      speck.seed = speck.seed +% (2 * speck_count)
      (speck.age, speck.at) = (speck.age - 1, birthplace(speck.seed))
    }

    spot = maps.spot(speck.at)
    on_the_flat = smoothstep(-9, -4, spot.height) * smoothstep(0.01, 0.12, spot.waves)
    wash = maps.toward_calm(speck.at) * (on_the_flat * 2.2)
    ebb = maps.flow(speck.at) * 22
    speck.velocity = (wash + ebb / (1 + ebb.length() * 0.1)) * smoothstep(0, -0.6, spot.height)
    speck.sandiness = on_the_flat
    speck.at += speck.velocity * seconds
  })
}

pub fn Speck.quad(self) -> Quad { Quad.stroke(@at - @velocity * 0.35, @at + 0.01, 0.13) }

pub fn Speck.color_at(self, pixel: g.Fragment) -> Rgba {
  showing = 4 * @age * (1 - @age) * smoothstep(0.7, 2.2, @velocity.length())
  shape = pixel.uv.x * saturate(4 * pixel.uv.y * (1 - pixel.uv.y))
  rgb(0.5, 0.9, 1)
    .mix(rgb(1, 0.97, 0.85), @sandiness)
    .with_alpha(showing * shape * (0.4 + 0.5 * @sandiness))
}
