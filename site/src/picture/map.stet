// The island from above.
import browser
import graphics as g
import shading { Camera2d, Rgb, Vec2, vec2 }
import ../grid
import ../nature/waves { Swell }
import ./ground
import ./scene { Scene }
import ./survey { Maps }
import ./water

// This many cells fit across the picture's shorter side.
const cells_in_view = 140

pub fn draw(canvas: HTMLCanvasElement, maps: Maps, swell: Swell, time: F32) {
  g.resize_to_display(canvas, most_pixels: 2_500_000)
  frame = g.Frame.new(canvas)
  size = vec2(F32(frame.width), F32(frame.height))
    * (cells_in_view / F32(min(frame.width, frame.height)))
  scene = Scene {
    time,
    heading: swell.heading(),
    swell: swell.strength,
    pixel: size.x / F32(frame.width),
  }

  frame.render_to_screen(water.ocean, (edit pass) => {
    pass.camera = Camera2d { top_left: grid.center - size / 2, size }
    pass.fill(pixel => color_at(maps, pixel.position_2d(), scene))
  })
}

fn color_at(maps: Maps, place: Vec2, scene: Scene) -> Rgb {
  spot = maps.spot(place)
  floor = ground.color(spot, place)
  if spot.height > 0 { floor } else { water.color(floor, spot, place, scene) }
}
