// Runs the world and draws it. The world is too large to be a var, so it lives in the task here.
import browser
import gpu
import shading { exp }
import ../picture/map
import ../picture/survey { Survey }
import ../world { World }

const centuries_a_second = 25.0

// A slow machine lets the ages pass more slowly, so that the page still answers.
const most_centuries_a_frame = 4.0

pub var has_gpu: Bool? = none
var map_canvas: HTMLCanvasElement? = none

pub fn show_map_on(canvas: HTMLCanvasElement) { @map_canvas = canvas }

// A browser may take its GPU away, as after a long sleep, and then have none for a while.
task find_gpu {
  loop {
    @has_gpu = await gpu.start()
    if @has_gpu == true {
      await gpu.lost()
      @has_gpu = none
    }

    await sleep(2s)
  }
}

task play {
  var world = World(1), survey: Survey? = none
  var last_frame = await Window.next_frame(), centuries_due = 0.0, time = 0.0
  loop {
    now = await Window.next_frame()
    seconds = min(now - last_frame, 250.0) / 1000.0
    last_frame = now
    time += seconds

    // The world waits for a lost GPU, and is surveyed again when there's a new one.
    if @has_gpu != true {
      survey = none
      continue
    }

    centuries_due += min(seconds * centuries_a_second, most_centuries_a_frame)
    while centuries_due >= 1.0 {
      world.step()
      centuries_due -= 1.0
    }

    if survey is none { survey = Survey(world) }
    if edit survey is some(seen) and @map_canvas is some(canvas) {
      seen.follow(world, 1 - exp(F32(seconds) * -9))
      map.draw(canvas, seen.maps(), world.swell, F32(time))
    }
  }
}
