// The part of the slice that's above the ground: sky, sea, coral and palms.
import shading { Rgb, Vec2, abs, exp, floor, noise, random, saturate, sin, smoothstep, srgb, vec2 }
import ../grid
import ../rules/seabed
import ./scene { mottle }
import ./survey { Spot }
import ./water

const high_sky = srgb(0x6fb4e6)
const low_sky = srgb(0xdff1f5)
const shallows = srgb(0x35c8d4)
const abyss = srgb(0x071c44)
const living_coral = srgb(0xff5c8a)  // The slice's key has this too, in style.css.
const leaves = srgb(0x2c8040)
const bark = srgb(0x6b5238)

// A point of the slice. `dot` is its place on the page, and `lift` is how far it is above the
// ground, both in CSS pixels. `height` is in meters above the sea.
pub data Point { dot: Vec2, lift: F32, height: F32 }

// A palm may stand every so many CSS pixels. `spot` is the ground at its foot.
pub data Palm { foot: Vec2, spot: Spot }

const palm_spacing = 13

pub fn nearest_palm(x: F32) -> F32 { (floor(x / palm_spacing) + 0.5) * palm_spacing }

pub fn color(point: Point, spot: Spot, palm: Palm, sea_line: F32, time: F32) -> Rgb {
  low = with_coral(backdrop(point, spot, sea_line, time), point, spot)
    .mix(leaves, saturate(greenery(spot) * 3 - point.lift) * greenery(spot))
  with_palm(low, point, palm, time)
}

// The sky and the sea, whose surface is `sea_line` CSS pixels down.
fn backdrop(point: Point, spot: Spot, sea_line: F32, time: F32) -> Rgb {
  clouds = smoothstep(0.5, 0.85, mottle(point.dot * vec2(0.008, 0.04) + vec2(time * 0.02, 0)))
  sky = high_sky.mix(low_sky, saturate(point.dot.y / sea_line + clouds))
  under = point.dot.y - sea_line + sin(point.dot.x * 0.22 + time * 2) * (0.15 + spot.waves * 1.3)

  light = exp(min(point.height, 0) / 55)
  rays = noise(vec2((point.dot.x - under * 0.4) * 0.07, time * 0.4))
  reach = grid.meters(seabed.light_reach)
  light_limit =
    smoothstep(1.6, 0.4, abs(point.height + reach)) * smoothstep(0, 0.5, sin(point.dot.x * 0.7))
  sea = abyss.mix(shallows, light * (0.75 + rays * 0.3) + light_limit * 0.3)
  sky.mix(sea, smoothstep(-0.7, 0.7, under)).mix(water.foam, smoothstep(1.2, 0, abs(under)) * 0.8)
}

fn with_coral(behind: Rgb, point: Point, spot: Spot) -> Rgb {
  crust = saturate(spot.coral * 12) * 1.5
  branches = smoothstep(0, 0.4, spot.coral) * (2 + 6 * noise(vec2(point.dot.x * 0.6, 0)))
  behind.mix(living_coral, saturate(crust + branches - point.lift) * saturate(-point.height))
}

fn greenery(spot: Spot) -> F32 { spot.plants * smoothstep(0.5, 2, spot.height) }

fn with_palm(behind: Rgb, point: Point, palm: Palm, time: F32) -> Rgb {
  (growth, luck) = (greenery(palm.spot), random(palm.foot.x.to_int_clamped(0, 99_999)))
  offset = (point.dot - palm.foot) * vec2(1, -1)
  lean = (luck - 0.5 + sin(time + luck * 20) * 0.25) * offset.y * 0.2
  crown = offset - vec2(lean, (7 + luck * 6) * growth)
  reach = growth * (3.6 + 1.8 * sin(crown.y.atan2(crown.x) * 7))
  fronds = saturate(reach - (crown * vec2(1, 1.4)).length())
  trunk = saturate(1.1 - abs(crown.x)) * saturate(-crown.y) * growth
  behind.mix(bark, trunk).mix(leaves, fronds)
}
