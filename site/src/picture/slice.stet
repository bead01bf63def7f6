// The island from the side, cut open to show its buried history.
import browser
import gpu
import graphics as g
import shading {
  Rgb, Vec2, abs, exp, floor, fract, mix, noise, random, rgba, saturate, sin, smoothstep, srgb,
  vec2,
}
import ../grid
import ../rules/seabed
import ../section { Cut, Section, core_count, samples_in_core }
import ../world { World }
import ./gauge { Gauge }
import ./scene { mottle }
import ./survey { Maps, Spot }
import ./water

// The key beside the slice has these four colors too, in style.css.
const basalt = srgb(0x4a3f47)
const reef = srgb(0xe58a78)
const rubble = srgb(0x9d8468)
const sand = srgb(0xf6e7bd)

const high_sky = srgb(0x6fb4e6)
const low_sky = srgb(0xdff1f5)
const shallows = srgb(0x35c8d4)
const abyss = srgb(0x071c44)
const living_coral = srgb(0xff5c8a)
const leaves = srgb(0x2c8040)
const bark = srgb(0x6b5238)

// A line is drawn through the rock of every fiftieth millennium.
const centuries_between_lines = 500

// A Section on the GPU. `beds` has a Sample in each pixel, with its age counted in those lines.
pub type Slice { pub readonly cut: Cut, floors: gpu.Buffer<F32>, beds: g.Texture }

pub fn Slice.new(world: World, cut: Cut) -> Slice {
  cores = Section(world.seabed, cut)
  samples = gpu.Buffer.of(cores.samples)
  beds = g.create_writable_texture(core_count, samples_in_core)
  beds.fill((x, y) => {
    sample = samples.items()[x * samples_in_core + y]
    rgba(sample.reef, sample.rubble, sample.sand, sample.century / centuries_between_lines)
  })

  Slice { cut, floors: gpu.Buffer.of(cores.floors), beds }
}

// A point of the slice. `dot` is its place on the page, and `lift` is how far it is above the
// ground, both in CSS pixels. `height` is in meters above the sea.
data Point { dot: Vec2, lift: F32, height: F32 }

pub fn Slice.draw(self, canvas: HTMLCanvasElement, world: World, maps: Maps, time: F32) {
  g.resize_to_display(canvas, most_pixels: 1_000_000)
  size = vec2(F32(canvas.client_width), F32(canvas.client_height)).max(vec2(1, 1))
  (scale, waterline) = (Gauge.of(world), grid.meters(world.seabed.waterline))
  g.Frame.new(canvas).render_to_screen(abyss, (edit pass) => pass.fill(pixel => {
    spot = maps.spot(@cut.from.mix(@cut.to, pixel.uv.x))
    point = Point {
      dot: pixel.uv * size,
      lift: (scale.place_of(spot.height) - pixel.uv.y) * size.y,
      height: scale.height_at(pixel.uv.y),
    }

    bottom = @floor_at(pixel.uv.x) - waterline
    thickness = max(spot.height - bottom, 0.1)
    core = vec2(pixel.uv.x, (point.height - bottom) / thickness)
    one_dot = (point.height - scale.height_at(pixel.uv.y + 1 / size.y)) / thickness
    outside = with_life(backdrop(point, spot, scale.place_of(0) * size.y, time), point, spot, time)
    outside.mix(@rock(point, core, one_dot), smoothstep(0.7, -0.7, point.lift))
  }))
}

fn Slice.floor_at(self, along: F32) -> F32 {
  position = max(along * core_count - 0.5, 0)
  index = position.to_int_clamped(0, core_count - 2)
  mix(@floors.items()[index], @floors.items()[index + 1], position - F32(index))
}

// `core` is a place in `beds`, and `one_dot` is how far up that a CSS pixel reaches.
fn Slice.rock(self, point: Point, core: Vec2, one_dot: F32) -> Rgb {
  grain = mottle(point.dot * 0.35)
  flows = noise(vec2(point.dot.x * 0.015, (point.height - @floor_at(core.x)) * 0.09))
  volcano = basalt * (0.45 + flows * 0.7 + grain * 0.4)
  if core.y < 0 { return volcano }

  sample = @beds.sample(core)
  color = reef * (sample.r * (0.75 + grain * 0.5))
    + rubble * (sample.g * (0.4 + grain * 1.2))
    + sand * (sample.b * (0.9 + grain * 0.15))
    + volcano * saturate(1 - sample.r - sample.g - sample.b)
  aging = abs(@beds.sample(core + vec2(0, one_dot)).a - sample.a) + 0.001
  line = smoothstep(aging, 0, abs(fract(sample.a + 0.5) - 0.5)) * saturate(sample.a)
  color * (1 - 0.5 * line)
}

// The sky and the sea, whose surface is `sea_line` CSS pixels down.
fn backdrop(point: Point, spot: Spot, sea_line: F32, time: F32) -> Rgb {
  clouds = smoothstep(0.5, 0.85, mottle(point.dot * vec2(0.008, 0.04) + vec2(time * 0.02, 0)))
  sky = high_sky.mix(low_sky, saturate(point.dot.y / sea_line + clouds))
  under = point.dot.y - sea_line + sin(point.dot.x * 0.22 + time * 2) * (0.15 + spot.waves * 1.3)

  light = exp(min(point.height, 0) / 55)
  rays = noise(vec2((point.dot.x - under * 0.4) * 0.07, time * 0.4))
  reach = grid.meters(seabed.light_reach)
  light_limit =
    smoothstep(1.6, 0.4, abs(point.height + reach)) * smoothstep(0, 0.5, sin(point.dot.x * 0.7))
  sea = abyss.mix(shallows, light * (0.75 + rays * 0.3) + light_limit * 0.3)
  sky.mix(sea, smoothstep(-0.7, 0.7, under)).mix(water.foam, smoothstep(1.2, 0, abs(under)) * 0.8)
}

// Coral under the water and palms above it.
fn with_life(behind: Rgb, point: Point, spot: Spot, time: F32) -> Rgb {
  if spot.height < 0 {
    branches = smoothstep(0, 0.4, spot.coral) * (2 + 6 * noise(vec2(point.dot.x * 0.6, 0)))
      + saturate(spot.coral * 12) * 1.5
    return behind.mix(living_coral, saturate(branches - point.lift) * saturate(-point.height))
  }

  tree = random(floor(point.dot.x / 11).to_int_clamped(0, 9999))
  growth = spot.plants * smoothstep(0.5, 2, spot.height)
  lean = (tree - 0.5 + sin(time + tree * 20) * 0.25) * point.lift * 0.2
  crown = vec2((fract(point.dot.x / 11) - 0.5) * 11 - lean, point.lift - (6 + tree * 6) * growth)
  fronds = saturate(
    growth * (3.3 + 1.7 * sin(crown.y.atan2(crown.x) * 7)) - (crown * vec2(1, 1.4)).length()
  )
  trunk = saturate(1.1 - abs(crown.x)) * saturate(-crown.y)
  behind.mix(bark, trunk).mix(leaves, max(fronds, saturate(growth * 3 - point.lift)))
}
