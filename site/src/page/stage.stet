// Runs the world, a frame at a time. It's too large to be a var, so it lives in the task here.
import ../census { Census }
import ../rules/seabed { Budget }
import ../world { World, waterline_in }
import ./hand { Stroke }
import ./painting { Easel, paint }
import ./press
import ./settings
import ./shown

// A slow machine lets the ages pass more slowly, so that the page still answers.
const most_centuries_a_frame = 6.0

// A hidden tab gets no frames, and doesn't make up for them.
const most_milliseconds_a_frame = 250.0

// The figures on the page would be a blur if they changed with every frame. They only do that while
// the sea is being dragged.
const milliseconds_between_counts = 400.0

// These three are the latest world's, whichever moment is shown.
pub var is_worked_on = false
pub var census = Census {}
pub var budget = Budget {}

// Whether Sand is being held with none left in the deep.
pub var is_out_of_sand = false

// Whether the viewer has worked on the latest island, even if that has yet to reach it.
pub fn has_any_work() -> Bool { @is_worked_on or press.has_strokes_due() }

task play {
  restart on settings.island, settings.retries

  var world = take_up_last_stop(), easel = Easel()
  var frame = Frame { at: await Window.next_frame() }, centuries_due = 0.0, counted_at = 0.0
  loop {
    frame = frame.followed_at(await Window.next_frame())
    if painting.has_gpu != true { continue }  // The world waits for a lost GPU.
    if shown.stop is some(stop) {
      paint(edit easel, stop.world, frame.seconds)
      continue
    }

    is_count_due = is_sea_dragged(world) or frame.at - counted_at >= milliseconds_between_counts
    run_world(edit world, edit centuries_due, frame.seconds)
    paint(edit easel, world, frame.seconds)
    if is_count_due {
      (@census, @budget, counted_at) = (world.census(), world.seabed.budget, frame.at)
    }
  }
}

// A new island starts from its last stop, and so does one whose later history has been forgotten.
fn take_up_last_stop() -> World {
  stop = settings.history.last_stop()
  (@census, @budget, @is_worked_on) =
    (stop.census, stop.world.seabed.budget, stop.world.is_worked_on)
  press.forget_strokes()
  stop.world
}

// When a frame came, in milliseconds, and how much time it stands for.
data Frame { at: F64, seconds: F64 = 0.0 }

fn Frame.followed_at(self, now: F64) -> Frame {
  Frame { at: now, seconds: min(now - @at, most_milliseconds_a_frame) / 1000.0 }
}

// Whether the chart has a sea that the world has yet to be given.
fn is_sea_dragged(world: World) -> Bool {
  world.seabed.waterline != world.charted_waterline(settings.history.choices.sea_levels)
}

fn run_world(edit world: World, edit centuries_due: F64, seconds: F64) {
  centuries_due += min(seconds * centuries_a_second(), most_centuries_a_frame)
  world.cool(F32(seconds))
  @is_out_of_sand = false
  for stroke in press.take_strokes(F32(seconds)) {
    use_tool(edit world, stroke)
    if stroke is :earthwork(:sand, _, _) { @is_out_of_sand = world.seabed.budget.deep == 0 }
  }

  advance(edit world, edit centuries_due)
}

// The first centuries go slowly, so that there's time to see the reef take hold.
fn centuries_a_second() -> F64 {
  if settings.replace_island.running { return 0.0 }
  full = settings.pace.centuries_a_second
  if settings.pace == :steady {
    min(full, 2.5 + F64(settings.history.century) / 12.0)
  } else {
    full
  }
}

fn use_tool(edit world: World, stroke: Stroke) {
  match stroke {
    :earthwork(:lava, at, seconds) => world.erupt(at, seconds)
    :earthwork(:dig, at, seconds) => world.dig(at, seconds)
    :earthwork(:sand, at, seconds) => world.heap_sand(at, seconds)
    :storm(at) => world.send_storm(at)
  }
}

fn advance(edit world: World, edit centuries_due: F64) {
  // Whether or not any time passes, the world is left in the year and the sea that the page shows.
  claim settings.history.century == world.seabed.century
  claim world.seabed.waterline
    == waterline_in(settings.history.century, settings.history.choices.sea_levels)

  // The page knows of any work that the viewer has done on it.
  claim @is_worked_on == world.is_worked_on

  started_in = world.century()
  while centuries_due >= 1.0 {
    invariant world.seabed.century == started_in
      or world.seabed.waterline
        == waterline_in(world.seabed.century, settings.history.choices.sea_levels)

    settings.pass_century(edit world)
    centuries_due -= 1.0
  }

  // The water answers the viewer even while no time passes.
  if world.century() == started_in { settings.history.settle_water(edit world) }

  @is_worked_on = world.is_worked_on
}
