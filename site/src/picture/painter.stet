// All that lives on the GPU. It can be made again from the world at any time.
import browser
import shading { exp }
import ../world { World }
import ./map { Framing, Scenery }
import ./slice { Slice }
import ./survey { Survey }

// Reading a section is slow, so it's repeated only this often while the cut stays put.
const seconds_between_sections = 0.15

pub type Painter {
  survey: Survey,
  scenery: Scenery,
  slice: Slice,
  time: F64 = 0.0,
  sliced_at: F64 = 0.0,
}

pub fn Painter.new(world: World, framing: Framing) -> Painter {
  Painter { survey: Survey(world), scenery: Scenery(), slice: Slice(world, framing.cut) }
}

pub fn Painter.follow(edit self, world: World, framing: Framing, seconds: F64) {
  @time += seconds
  @survey.follow(world, 1 - exp(F32(seconds) * -9))
  @scenery.step(world, @survey.maps(), F32(@time), F32(seconds))
  if framing.cut != @slice.cut or @time - @sliced_at >= seconds_between_sections {
    (@slice, @sliced_at) = (Slice(world, framing.cut), @time)
  }
}

pub fn Painter.draw_map(self, canvas: HTMLCanvasElement, world: World, framing: Framing) {
  @scenery.draw(canvas, world, @survey.maps(), framing, F32(@time))
}

pub fn Painter.draw_slice(self, canvas: HTMLCanvasElement, world: World) {
  @slice.draw(canvas, world, @survey.maps(), F32(@time))
}
