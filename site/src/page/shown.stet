// The moment that the page shows, which is a stop while looking back, and otherwise the latest.
import ../rules/climate { Century, last_century }
import ./settings
import ./stage

pub live stop = settings.history.visiting.map(index => settings.history.stops[index])
pub live century = @stop?.world.century() else settings.history.century
pub live choices = @stop?.choices else settings.history.choices
pub live census = @stop?.census else stage.census
pub live budget = @stop?.world.seabed.budget else stage.budget
pub live has_ended = @century == last_century

// The century that's this many after the one that's shown, or else the first or the last.
pub fn century_in(centuries: F64) -> Century {
  (F64(@century) + centuries).to_int_clamped(0, last_century)
}

// The sea's level in that century.
pub fn meters_in(centuries: F64) -> F64 {
  F64(@choices.sea_levels.levels[century_in(centuries)]) / 1000.0
}
