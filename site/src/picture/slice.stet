// The island from the side, cut open to show its buried history.
import browser
import gpu
import graphics as g
import shading { Rgb, Vec2, abs, black, fract, mix, noise, rgba, saturate, smoothstep, srgb, vec2 }
import ../grid
import ../section { Cut, Section, core_count, samples_in_core }
import ../world { World }
import ./gauge { Gauge }
import ./horizon { Palm, Point }
import ./scene { mottle }
import ./survey { Maps, Spot }

// The keys on the slice and beside it have these colors too, in style.css.
const basalt = srgb(0x4a3f47)
const reef = srgb(0xe58a78)
const rubble = srgb(0x9d8468)
const sand = srgb(0xf6e7bd)

// A line is drawn through the rock of every fiftieth millennium.
const centuries_between_lines = 500

// A Section on the GPU. `beds` has a Sample in each pixel, with its age counted in those lines.
pub type Slice { pub readonly cut: Cut, floors: gpu.Buffer<F32>, beds: g.Texture }

pub fn Slice.new(world: World, cut: Cut) -> Slice {
  cores = Section(world.seabed, cut)
  samples = gpu.Buffer.of(cores.samples)
  beds = g.create_writable_texture(core_count, samples_in_core)
  beds.fill((x, y) => {
    sample = samples.items()[x * samples_in_core + y]
    rgba(sample.reef, sample.rubble, sample.sand, sample.century / centuries_between_lines)
  })

  Slice { cut, floors: gpu.Buffer.of(cores.floors), beds }
}

pub fn Slice.draw(self, canvas: HTMLCanvasElement, world: World, maps: Maps, time: F32) {
  g.resize_to_display(canvas, most_pixels: 1_000_000)
  size = vec2(F32(canvas.client_width), F32(canvas.client_height)).max(vec2(1, 1))
  (scale, waterline) = (Gauge.of(world), grid.meters(world.seabed.waterline))
  now = F32(world.century()) / centuries_between_lines
  g.Frame.new(canvas).render_to_screen(black, (edit pass) => pass.fill(pixel => {
    spot = maps.spot(@cut.from.mix(@cut.to, pixel.uv.x))
    point = Point {
      dot: pixel.uv * size,
      lift: (scale.place_of(spot.height) - pixel.uv.y) * size.y,
      height: scale.height_at(pixel.uv.y),
    }

    bottom = @floor_at(pixel.uv.x) - waterline
    thickness = max(spot.height - bottom, 0.1)
    core = vec2(pixel.uv.x, (point.height - bottom) / thickness)
    one_dot = (point.height - scale.height_at(pixel.uv.y + 1 / size.y)) / thickness
    palm_x = horizon.nearest_palm(point.dot.x)
    palm_spot = maps.spot(@cut.from.mix(@cut.to, palm_x / size.x))
    palm = Palm { foot: vec2(palm_x, scale.place_of(palm_spot.height) * size.y), spot: palm_spot }
    outside = horizon.color(point, spot, palm, scale.place_of(0) * size.y, time)
    outside.mix(@rock(point, core, one_dot, now), smoothstep(0.7, -0.7, point.lift))
  }))
}

fn Slice.floor_at(self, along: F32) -> F32 {
  position = max(along * core_count - 0.5, 0)
  index = position.to_int_clamped(0, core_count - 2)
  mix(@floors.items()[index], @floors.items()[index + 1], position - F32(index))
}

// `core` is a place in `beds`, and `one_dot` is how far up that a CSS pixel reaches. `now` is the
// present, counted as its ages are.
fn Slice.rock(self, point: Point, core: Vec2, one_dot: F32, now: F32) -> Rgb {
  grain = mottle(point.dot * 0.35)
  flows = noise(vec2(point.dot.x * 0.015, (point.height - @floor_at(core.x)) * 0.09))
  volcano = basalt * (0.45 + flows * 0.7 + grain * 0.4)
  if core.y < 0 { return volcano }

  sample = @beds.sample(core)
  color = reef * (sample.r * (0.75 + grain * 0.5))
    + rubble * (sample.g * (0.4 + grain * 1.2))
    + sand * (sample.b * (0.9 + grain * 0.15))
    + volcano * saturate(1 - sample.r - sample.g - sample.b)
  aging = abs(@beds.sample(core + vec2(0, one_dot)).a - sample.a) + 0.001
  line = smoothstep(aging, 0, abs(fract(sample.a + 0.5) - 0.5)) * saturate(sample.a)

  // Loose sand all dates from the present, so in a line's own year a heap would be dark all
  // through.
  fresh_sand = sample.b * smoothstep(0.04, 0.02, now - sample.a)
  color * (1 - 0.5 * line * (1 - fresh_sand))
}
