// What every shader needs to know about the moment that's being drawn.
import shading { Vec2, noise, vec2 }

// `time` is in seconds, and goes on while the ages are paused. `heading` and `swell` are the
// swell's way and its strength. `pixel` is a CSS pixel's width, and `blown` is how far the wind has
// carried the clouds, both in cells.
pub data Scene { time: F32, heading: Vec2, swell: F32, pixel: F32, blown: Vec2 }

// Noise with detail at three sizes. Each is turned, so that their lattices don't line up.
pub fn mottle(at: Vec2) -> F32 {
  turn = vec2(0.8, 0.6)
  noise(at.rotate(turn)) * 0.5 + noise(at * 2.1) * 0.3 + noise(at.rotate(turn) * -4.3) * 0.2
}
