// Runs the world and draws it. The world is too large to be a var, so it lives in the task here.
import browser
import gpu
import ../census { Census }
import ../picture/gauge { Gauge }
import ../picture/map { Framing }
import ../picture/painter { Painter }
import ../rules/seabed { Budget }
import ../world { World, waterline_in }
import ./hand
import ./navigation
import ./press
import ./settings
import ./shown

// A slow machine lets the ages pass more slowly, so that the page still answers.
const most_centuries_a_frame = 6.0

// The figures on the page would be a blur if they changed with every frame. They only do that while
// the sea is being dragged.
const milliseconds_between_counts = 400.0

pub var has_gpu: Bool? = none
var gpus_lost = 0

// These three are the latest world's, whichever moment is shown.
pub var is_worked_on = false
pub var census = Census {}
pub var budget = Budget {}

// Whether Sand is being held with none left in the deep.
pub var is_out_of_sand = false

pub var gauge = Gauge {}
var slice_canvas: HTMLCanvasElement? = none
var map_canvas: HTMLCanvasElement? = none

pub fn show_map_on(canvas: HTMLCanvasElement) { @map_canvas = canvas }
pub fn show_slice_on(canvas: HTMLCanvasElement) { @slice_canvas = canvas }

// A browser may take its GPU away, as after a long sleep, and then have none for a while.
task find_gpu {
  loop {
    @has_gpu = await gpu.start()
    if @has_gpu == true {
      await gpu.lost()
      @gpus_lost += 1
      @has_gpu = none
    }

    await sleep(2s)
  }
}

// A new island starts from its last stop, and so does one whose later history has been forgotten.
task play {
  restart on settings.island, settings.retries

  start = settings.history.last_stop()
  var world = copy start.world
  var painter: Painter? = none, losses_seen = @gpus_lost, stop_seen: Size? = none
  (@census, @budget, @is_worked_on) = (start.census, world.seabed.budget, world.is_worked_on)
  press.forget_strokes()  // They were meant for the last world.
  var last_frame = await Window.next_frame(), centuries_due = 0.0, counted_at = 0.0
  loop {
    now = await Window.next_frame()
    seconds = min(now - last_frame, 250.0) / 1000.0
    last_frame = now

    // The world waits for a lost GPU, and is painted again when there's a new one.
    // A hidden tab gets no frames, so it may only learn of the loss by the count.
    if replace(edit losses_seen, @gpus_lost) != @gpus_lost { painter = none }
    if @has_gpu != true { continue }

    // A painter eases from one frame to the next, so another moment needs a new one.
    if replace(edit stop_seen, settings.history.visiting) != settings.history.visiting {
      painter = none
    }

    if shown.stop is some(stop) {
      paint(edit painter, stop.world, seconds)
      continue
    }

    centuries_due += min(seconds * centuries_a_second(), most_centuries_a_frame)
    is_sea_dragged =
      world.seabed.waterline != world.charted_waterline(settings.history.choices.sea_levels)
    use_tool(edit world, F32(seconds))
    advance(edit world, edit centuries_due)
    paint(edit painter, world, seconds)
    if is_sea_dragged or now - counted_at >= milliseconds_between_counts {
      (@census, @budget) = (world.census(), world.seabed.budget)
      counted_at = now
    }
  }
}

// The first centuries go slowly, so that there's time to see the reef take hold.
fn centuries_a_second() -> F64 {
  if settings.replace_island.running { return 0.0 }
  full = settings.pace.centuries_a_second
  if settings.pace == :steady {
    min(full, 2.5 + F64(settings.history.century) / 12.0)
  } else {
    full
  }
}

fn use_tool(edit world: World, seconds: F32) {
  world.cool(seconds)
  @is_out_of_sand = false
  for stroke in press.take_strokes(seconds) {
    match stroke {
      :earthwork(:lava, at, time) => world.erupt(at, time)
      :earthwork(:dig, at, time) => world.dig(at, time)
      :earthwork(:sand, at, time) => {
        world.heap_sand(at, time)
        @is_out_of_sand = world.seabed.budget.deep == 0
      }
      :storm(at) => world.send_storm(at)
    }
  }
}

fn advance(edit world: World, edit centuries_due: F64) {
  // Whether or not any time passes, the world is left in the year and the sea that the page shows.
  claim settings.history.century == world.seabed.century
  claim world.seabed.waterline
    == waterline_in(settings.history.century, settings.history.choices.sea_levels)

  // The page knows of any work that the viewer has done on it.
  claim @is_worked_on == world.is_worked_on

  started_in = world.century()
  while centuries_due >= 1.0 {
    invariant world.seabed.century == started_in
      or world.seabed.waterline
        == waterline_in(world.seabed.century, settings.history.choices.sea_levels)

    settings.pass_century(edit world)
    centuries_due -= 1.0
  }

  // The water answers the viewer even while no time passes.
  if world.century() == started_in { settings.history.settle_water(edit world) }

  @is_worked_on = world.is_worked_on
}

fn paint(edit kept: Painter?, world: World, seconds: F64) {
  framing = Framing { viewpoint: navigation.viewpoint, cut: hand.cut, brush: hand.brush() }
  if kept is none { kept = Painter(world, framing) }
  if edit kept is some(painter) {
    painter.follow(world, framing, seconds)
    if @map_canvas is some(canvas) { painter.draw_map(canvas, world, framing) }
    if @slice_canvas is some(canvas) { painter.draw_slice(canvas, world) }
  }

  @gauge = Gauge.of(world)
}
