// The sea from above.
import shading { Rgb, exp, rgb, smoothstep, srgb }

pub const ocean = srgb(0x0a3572)

// Each meter of water takes this much of each color. Red goes first, which makes shallows
// turquoise.
const absorption = rgb(0.42, 0.058, 0.026)

// How a floor of this color looks through the water.
pub fn tint(floor: Rgb, depth: F32) -> Rgb {
  clarity = (absorption * -depth).map(exp) * smoothstep(130, 20, depth)
  floor * clarity + ocean * (1 - clarity.b)
}
