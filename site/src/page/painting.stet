// The GPU and the two canvases, on which a world is painted.
import browser
import gpu
import ../picture/gauge { Gauge }
import ../picture/map { Framing }
import ../picture/painter { Painter }
import ../world { World }
import ./hand
import ./navigation
import ./settings

pub var has_gpu: Bool? = none

// A hidden tab gets no frames, so it may only learn of a loss by this count.
var gpus_lost = 0

pub var gauge = Gauge {}
var slice_canvas: HTMLCanvasElement? = none
var map_canvas: HTMLCanvasElement? = none

pub fn show_map_on(canvas: HTMLCanvasElement) { @map_canvas = canvas }
pub fn show_slice_on(canvas: HTMLCanvasElement) { @slice_canvas = canvas }

// A browser may take its GPU away, as after a long sleep, and then have none for a while.
task find_gpu {
  loop {
    @has_gpu = await gpu.start()
    if @has_gpu == true {
      await gpu.lost()
      @gpus_lost += 1
      @has_gpu = none
    }

    await sleep(2s)
  }
}

// A painter lives on one GPU, and eases from one frame of a moment to the next. So a new GPU needs
// a new painter, and so does another stop.
data Subject { gpus_lost: Int, stop: Size? }

pub type Easel { painter: Painter?, subject: Subject }

pub fn Easel.new() -> Easel { Easel { painter: none, subject: subject_now() } }

fn subject_now() -> Subject {
  Subject { gpus_lost: @gpus_lost, stop: settings.history.visiting }
}

pub fn paint(edit easel: Easel, world: World, seconds: F64) {
  if easel.subject != subject_now() { easel = Easel() }
  framing = Framing { viewpoint: navigation.viewpoint, cut: hand.cut, brush: hand.brush() }
  if easel.painter is none { easel.painter = Painter(world, framing) }
  if edit easel.painter is some(painter) {
    painter.follow(world, framing, seconds)
    if @map_canvas is some(canvas) { painter.draw_map(canvas, world, framing) }
    if @slice_canvas is some(canvas) { painter.draw_slice(canvas, world) }
  }

  @gauge = Gauge.of(world)
}
