// What the viewer has chosen for the world.
import widgets/dialog
import ../nature/waves { Swell }
import ../rules/climate { Century, Climate, Forecast, Level }
import ./hand
import ./stage

pub table Pace | label: Str | centuries_a_second: F64 {
  paused       | "Pause"    | 0.0
  steady       | "Play"     | 20.0
  fast         | "Fast"     | 60.0
}

// This outlasts the end of the ages, so that the next island runs as the last one did.
var chosen_pace = Pace.steady

pub live pace = if stage.has_ended { Pace.paused } else { @chosen_pace }
pub var swell_bearing = 60
pub var swell_percent = 100
pub live swell = Swell { from: F32(@swell_bearing), strength: F32(@swell_percent) / 100 }
pub var sea_levels = Climate(:gentle)

// This is none once the viewer has bent the curve by hand.
pub var forecast: Forecast? = :gentle

// Unlike `forecast`, this still remembers a drag after a forecast has been chosen.
pub var was_sea_bent = false

// The seed of the island that's wanted.
pub var island: u16 = 1

pub fn set_pace(chosen: Pace) {
  if not stage.has_ended { @chosen_pace = chosen }
}

pub fn set_swell_bearing(degrees: Int) { @swell_bearing = degrees }
pub fn set_swell_percent(percent: Int) { @swell_percent = percent }

// The centuries that the island has lived through still have the sea that its coral grew in.
spec fn keeps_the_past(before: Climate, after: Climate, now: Century) -> Bool {
  every past in 0..now { after.levels[past] == before.levels[past] }
}

pub fn pull_sea(century: Century, level: Level) {
  claim keeps_the_past(old @sea_levels, @sea_levels, stage.century)
  claim @was_sea_bent

  @sea_levels.pull(stage.century, century, level)
  (@forecast, @was_sea_bent) = (none, true)
}

pub fn set_forecast(chosen: Forecast) {
  claim keeps_the_past(old @sea_levels, @sea_levels, stage.century)

  @sea_levels.follow(stage.century, chosen)
  @forecast = chosen
}

// An island that has been left alone isn't worth asking about before this century.
const first_century_worth_keeping = 100

fn has_something_to_lose() -> Bool {
  is_touched = stage.is_worked_on or not hand.storms_called.is_empty() or @was_sea_bent
  not stage.has_ended and (is_touched or stage.century >= first_century_worth_keeping)
}

// No century passes while this waits for an answer.
pub action replace_island() {
  skip if running

  if has_something_to_lose() {
    is_agreed = await dialog.confirm(
      "Replace this island?",
      accept: "Replace",
      decline: "Keep",
      is_destructive: true,
    )
    if not is_agreed { return }
  }

  raise_new_island()
}

pub fn raise_new_island() {
  kept = @forecast else Forecast.gentle
  @island = @island +% 1
  @sea_levels = Climate(kept)
  (@forecast, @was_sea_bent) = (kept, false)
}
