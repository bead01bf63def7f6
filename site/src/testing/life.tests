// An island that's run as the page runs it, but with no page.
import random
import shading { vec2 }
import ../census { Census }
import ../grid
import ../history { Choices, History }
import ../rules/climate { Century, Forecast }
import ../world { World }

// The latest world, with its history.
pub data Life { history: History, world: World }

pub fn first_life(seed: u16 = 1) -> Life {
  history = History(World(seed), Census {}, Choices {})
  Life { world: history.last_stop().world, history }
}

pub fn Life.live_until(edit self, century: Century) {
  while @history.century < century { @history.pass_century(edit @world) }
}

pub fn Life.go_on_from(edit self, stop: Size) {
  @history.visit(stop)
  @history.forget_later()
  @world = @history.last_stop().world
}

// Does any one of the things that a viewer can do at the latest moment. A tool may be used up to
// `beyond_edge` cells off the map.
pub fn Life.meddle(edit self, edit dice: random.Rng, beyond_edge: Int = 40) {
  span = grid.side + 2 * beyond_edge
  place = vec2(F32(dice.below(span) - beyond_edge), F32(dice.below(span) - beyond_edge))
  level = dice.below(150_001) - 100_000
  match dice.below(20) {
    0 => @history.pull_sea(@history.century, level)
    1 => @history.pull_sea(@history.century + dice.below(300), level)
    2 => @history.set_forecast(Forecast.all[dice.below(Forecast.all.size)])
    3 => {
      @history.set_swell_bearing(dice.below(360))
      @history.set_swell_percent(dice.below(111) + 50)
    }
    4 => @world.send_storm(place)
    5..=9 => @world.dig(place, 0.25)
    10..=14 => @world.heap_sand(place, 0.25)
    else => @world.erupt(place, 0.25)
  }
}
