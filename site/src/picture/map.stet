// The island from above.
import browser
import gpu
import graphics as g
import shading { Rgb, Vec2, smoothstep, vec2 }
import ../section { Cut }
import ../world { World }
import ./drift { Speck }
import ./ground
import ./marks { Brush }
import ./scene { Scene }
import ./sky { Cyclone }
import ./survey { Maps }
import ./viewpoint { Viewpoint }
import ./water
import ./wildlife { Animal }

// What the viewer has chosen to look at.
pub data Framing { viewpoint: Viewpoint, cut: Cut, brush: Brush }

// What moves over the map without changing the world. `blown` is as in a Scene.
pub type Scenery {
  specks: gpu.Buffer<Speck>,
  animals: gpu.Buffer<Animal>,
  blown: Vec2 = Vec2.zero(),
}

pub fn Scenery.new() -> Scenery { Scenery { specks: drift.new(), animals: wildlife.new() } }

pub fn Scenery.step(edit self, world: World, maps: Maps, time: F32, seconds: F32) {
  @blown += world.swell.heading() * (world.swell.strength * seconds)
  drift.step(edit @specks, maps, seconds)
  wildlife.step(edit @animals, maps, time, seconds)
}

pub fn Scenery.draw(
  self,
  canvas: HTMLCanvasElement,
  world: World,
  maps: Maps,
  framing: Framing,
  time: F32,
) {
  g.resize_to_display(canvas, most_pixels: 2_000_000)
  frame = g.Frame.new(canvas)
  size = vec2(F32(canvas.client_width), F32(canvas.client_height)).max(vec2(1, 1))
  camera = framing.viewpoint.camera(size)
  cyclones = world.storms.map(storm => Cyclone { at: storm.at, fury: storm.fury() })
  scene = Scene {
    time,
    blown: @blown,
    heading: world.swell.heading(),
    swell: world.swell.strength,
    pixel: camera.size.x / size.x,
  }

  frame.render_to_screen(water.ocean, (edit pass) => {
    pass.camera = camera
    pass.fill(pixel => {
      place = pixel.position_2d()
      marked = marks.with_cut(color_at(maps, place, scene), framing.cut, place, scene.pixel)
      marks.with_brush(marked, framing.brush, place, scene.pixel)
    })

    pass.draw_quads(@specks, :alpha, speck => speck.quad(), (pixel, speck) => speck.color_at(pixel))
    pass.draw_quads(
      @animals,
      :alpha,
      animal => animal.quad(),
      (pixel, animal) => animal.color_at(pixel, time),
    )
    pass.draw_quads(
      gpu.Buffer.of(cyclones),
      :alpha,
      cyclone => cyclone.quad(),
      (pixel, cyclone) => cyclone.color_at(pixel.position_2d(), time),
    )
  })
}

fn color_at(maps: Maps, place: Vec2, scene: Scene) -> Rgb {
  spot = maps.spot(place)
  floor = ground.color(spot, place)
  lit = if spot.height > 0 { floor } else { water.color(floor, spot, place, scene) }
  glow = ground.glow(spot.heat, place, scene.time) * (0.15 + 0.85 * smoothstep(-30, 0, spot.height))
  var heat_upwind: F32 = 0
  for k in 1..7 {
    heat_upwind += maps.heat(place - scene.heading * F32(k * 3)) / 4
  }

  steaming = sky.with_steam(lit + glow, heat_upwind * (1 - spot.heat), place, scene)
  sky.with_clouds(steaming, place, scene)
}
