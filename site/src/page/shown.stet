// The moment that the page shows, which is a stop while looking back, and otherwise the latest.
import ../rules/climate { last_century }
import ./settings
import ./stage

pub live stop = settings.history.visiting.map(index => settings.history.stops[index])
pub live century = @stop?.world.century() else settings.history.century
pub live choices = @stop?.choices else settings.history.choices
pub live census = @stop?.census else stage.census
pub live budget = @stop?.world.seabed.budget else stage.budget
pub live has_ended = @century == last_century
