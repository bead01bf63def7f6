// What the viewer has chosen for the world, and the history that it has had.
import widgets/dialog
import ../history { Choices, History }
import ../rules/climate { Century, Forecast, Level, last_century }
import ../rules/seabed { grows_fairly }
import ../world { World, waterline_in }
import ./opening { Opening }
import ./stage

pub table Pace | label: Str | centuries_a_second: F64 {
  paused       | "Pause"    | 0.0
  steady       | "Play"     | 20.0
  fast         | "Fast"     | 60.0
}

// This outlasts looking back and the end of the ages, so that the next island runs as the last did.
var chosen_pace = Pace.steady

pub live pace = if @can_time_pass { @chosen_pace } else { Pace.paused }

// The seed of the island that's wanted.
pub var island: u16 = 1

// How many times the viewer has gone on from a stop.
pub var retries = 0

pub var history = first_history(1, Choices {})
pub live is_looking_back = @history.visiting is not none
pub live can_time_pass = not @is_looking_back and @history.century < last_century

fn first_history(seed: u16, choices: Choices) -> History {
  start = Opening.start(seed)
  var opened = History(World(seed, start.century), start.census, choices)
  for later in Opening.skips(seed) { opened.skip_to(World(seed, later.century), later.census) }
  opened
}

pub fn set_pace(chosen: Pace) {
  if @can_time_pass { @chosen_pace = chosen }
}

pub fn set_swell_bearing(degrees: Int) { @history.set_swell_bearing(degrees) }
pub fn set_swell_percent(percent: Int) { @history.set_swell_percent(percent) }
pub fn pull_sea(century: Century, level: Level) { @history.pull_sea(century, level) }
pub fn set_forecast(chosen: Forecast) { @history.set_forecast(chosen) }
pub fn look_back(stop: Size) { @history.visit(stop) }
pub fn return_to_latest() { @history.visit(none) }

// app.stet claims that the page has no other way to let a century pass.
pub fn pass_century(edit world: World) {
  claim grows_fairly(
    old world.seabed,
    world.seabed,
    waterline_in(old world.seabed.century, @history.choices.sea_levels),
  )

  @history.pass_century(edit world)
}

pub action go_on_from_here() {
  skip if running

  is_agreed = await dialog.confirm(
    "Forget what happened after this?",
    accept: "Forget",
    decline: "Keep",
    is_destructive: true,
  )
  if not is_agreed { return }
  @history.forget_later()
  (@chosen_pace, @retries) = (:paused, @retries + 1)
}

// An island that has been left alone isn't worth asking about before this century.
const first_century_worth_keeping = 100

fn has_something_to_lose() -> Bool {
  is_touched = stage.has_any_work() or @history.choices.was_sea_bent
  is_touched or @history.century >= first_century_worth_keeping
}

// No century passes while this waits for an answer.
pub action replace_island() {
  skip if running

  if has_something_to_lose() {
    is_agreed = await dialog.confirm(
      "Replace this island?",
      accept: "Replace",
      decline: "Keep",
      is_destructive: true,
    )
    if not is_agreed { return }
  }

  raise_new_island()
}

pub fn raise_new_island() {
  @island = @island +% 1
  @history = first_history(@island, @history.choices.for_next_island())
}
