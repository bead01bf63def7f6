// What the viewer has chosen for the world.
import ../nature/waves { Swell }
import ../rules/climate { Century, Climate, Forecast, Level }
import ./stage

pub table Pace | label: Str | centuries_a_second: F64 {
  paused       | "Pause"    | 0.0
  steady       | "Play"     | 20.0
  fast         | "Fast"     | 60.0
}

// This outlasts the end of the ages, so that the next island runs as the last one did.
var chosen_pace = Pace.steady

pub live pace = if stage.has_ended { Pace.paused } else { @chosen_pace }
pub var swell_bearing = 60
pub var swell_percent = 100
pub live swell = Swell { from: F32(@swell_bearing), strength: F32(@swell_percent) / 100 }
pub var sea_levels = Climate(:gentle)

// This is none once the viewer has bent the curve by hand.
pub var forecast: Forecast? = :gentle

// The seed of the island that's wanted.
pub var island: u16 = 1

pub fn set_pace(chosen: Pace) {
  if not stage.has_ended { @chosen_pace = chosen }
}

pub fn set_swell_bearing(degrees: Int) { @swell_bearing = degrees }
pub fn set_swell_percent(percent: Int) { @swell_percent = percent }

// The centuries that the island has lived through still have the sea that its coral grew in.
spec fn keeps_the_past(before: Climate, after: Climate, now: Century) -> Bool {
  every past in 0..now { after.levels[past] == before.levels[past] }
}

pub fn pull_sea(century: Century, level: Level) {
  claim keeps_the_past(old @sea_levels, @sea_levels, stage.century)

  @sea_levels.pull(stage.century, century, level)
  @forecast = none
}

pub fn set_forecast(chosen: Forecast) {
  claim keeps_the_past(old @sea_levels, @sea_levels, stage.century)

  @sea_levels.follow(stage.century, chosen)
  @forecast = chosen
}

pub fn raise_new_island() {
  kept = @forecast else Forecast.gentle
  @island = @island +% 1
  @sea_levels = Climate(kept)
  @forecast = kept
}
