// An island's life so far: the stops on its timeline, and the sea and swell of its latest moment.
// The latest world itself changes with every frame, so whoever runs it keeps that.
import ./census { Census }
import ./nature/waves { Swell }
import ./rules/climate { Century, Climate, Forecast, Level }
import ./rules/seabed { grows_fairly }
import ./world { World, waterline_in }

// What the viewer has chosen for the sea. `forecast` is none once they've bent its curve by hand,
// and `was_sea_bent` still remembers that after another forecast has been chosen.
pub data Choices {
  sea_levels: Climate = Climate(:gentle),
  forecast: Forecast? = :gentle,
  was_sea_bent: Bool = false,
  swell_bearing: Int = 60,
  swell_percent: Int = 100,
}

fn Choices.swell(self) -> Swell {
  Swell { from: F32(@swell_bearing), strength: F32(@swell_percent) / 100 }
}

fn Choices.settle_water(self, edit world: World) {
  world.swell = @swell()
  world.settle_water(@sea_levels)
}

pub fn Choices.for_next_island(self) -> Choices {
  kept = @forecast else Forecast.gentle
  Choices { ..self, sea_levels: Climate(kept), forecast: kept, was_sea_bent: false }
}

// The island as it arrived in a year, before the viewer did anything there.
pub type Stop {
  pub readonly census: Census,
  pub readonly choices: Choices,
  pub readonly world: World,
}
  claim @world.seabed.waterline == waterline_in(@world.seabed.century, @choices.sea_levels)

pub fn has_stop(century: Century) -> Bool {
  claim result == (century * 100 == 10_000 or century * 100 % 50_000 == 0)

  century == 100 or century % 500 == 0
}

// The centuries that the island has lived through still have the sea that its coral grew in.
spec fn keeps_the_past(before: Choices, after: Choices, now: Int) -> Bool {
  every past in 0..now {
    after.sea_levels.levels[past] == before.sea_levels.levels[past]
  }
}

spec fn Stop.leads_to(self, century: Int, choices: Choices) -> Bool {
  @world.seabed.century <= century and keeps_the_past(@choices, choices, @world.seabed.century)
}

// `century` and `choices` are the latest moment's, even while `visiting` has the stop that's shown.
pub type History {
  pub readonly century: Century,
  pub readonly visiting: Size? = none,
  pub readonly choices: Choices,
  pub readonly stops: List<Frozen<Stop>>,
}
  claim @stops.size > 0 and (if @visiting is some(index) { index < @stops.size })
  // The stops are all of one life, and every chart tells the same story of its past.
  claim every stop in @stops { stop.leads_to(@century, @choices) }
  claim every later in 0..@stops.size {
    every earlier in 0..later {
      @stops[earlier].leads_to(@stops[later].world.seabed.century, @stops[later].choices)
    }
  }
  // Only forgetting can lose a stop or the past, or change anything while looking back.
  claim every method except [forget_later] {
    @stops.size >= old @stops.size
      and every index in 0..old @stops.size { identical(@stops[index], (old @stops)[index]) }
  }
  claim every method except [forget_later] {
    @century >= old @century and keeps_the_past(old @choices, @choices, old @century)
  }
  claim every method except [forget_later] {
    old @visiting is none or identical(self, History { ..old self, visiting: @visiting })
  }

fn Stop.new(take world: World, census: Census, choices: Choices) -> Stop {
  choices.settle_water(edit world)
  Stop { census, choices, world }
}

pub fn History.new(take world: World, census: Census, choices: Choices) -> History {
  claim result.stops.size == 1 and result.visiting is none and result.choices == choices

  History { century: world.century(), choices, stops: [Frozen.of(Stop(world, census, choices))] }
}

// Makes a later world the latest, with a stop of its own. It's for page/opening.stet.
pub fn History.skip_to(edit self, take world: World, census: Census) {
  require @visiting is none and world.century() >= @century

  @century = world.century()
  @stops.push(Frozen.of(Stop(world, census, @choices)))
}

// Lets a century pass for the latest world, and keeps a copy if it arrives at a stop.
pub fn History.pass_century(edit self, edit world: World) {
  require @visiting is none and world.century() == @century

  claim grows_fairly(
    old world.seabed,
    world.seabed,
    waterline_in(old @century, @choices.sea_levels),
  )
  claim @century == world.seabed.century and identical(@choices, old @choices)
  claim @stops.size
    == old @stops.size + (if @century > old @century and has_stop(@century) { 1 } else { 0 })
  claim if @stops.size > old @stops.size {
    @stops.last() is some(stop)
      and identical(stop.world, world)
      and identical(stop.choices, @choices)
  }

  world.swell = @choices.swell()
  world.step(@choices.sea_levels)
  if world.century() > @century and has_stop(world.century()) {
    @stops.push(Frozen.of(Stop { census: world.census(), choices: @choices, world }))
  }

  @century = world.century()
}

// Brings the latest world's water up to date with the viewer's choices, while no time passes.
pub fn History.settle_water(self, edit world: World) {
  require @visiting is none and world.century() == @century

  @choices.settle_water(edit world)
}

// ## The sea, which can't be changed while looking back

pub fn History.pull_sea(edit self, century: Century, level: Level) {
  claim @visiting is not none or @choices.was_sea_bent

  if @visiting is not none { return }
  @choices.sea_levels.pull(@century, century, level)
  (@choices.forecast, @choices.was_sea_bent) = (none, true)
}

pub fn History.set_forecast(edit self, forecast: Forecast) {
  if @visiting is not none { return }
  @choices.sea_levels.follow(@century, forecast)
  @choices.forecast = forecast
}

pub fn History.set_swell_bearing(edit self, degrees: Int) {
  if @visiting is none { @choices.swell_bearing = degrees }
}

pub fn History.set_swell_percent(edit self, percent: Int) {
  if @visiting is none { @choices.swell_percent = percent }
}

// ## Looking back, and going on

// With no stop, this returns to the latest moment.
pub fn History.visit(edit self, stop: Size?) {
  require if stop is some(index) { index < @stops.size }

  claim identical(self, History { ..old self, visiting: stop })

  @visiting = stop
}

// Makes the stop that's shown the latest moment. Its world is then the one to run.
pub fn History.forget_later(edit self) {
  claim if old @visiting is some(index) {
    identical(@stops, (old @stops)[..=index])
      and @century == @stops[index].world.seabed.century
      and identical(@choices, @stops[index].choices)
      and @visiting is none
  } else {
    identical(self, old self)
  }

  index = @visiting else return
  @stops.truncate(index + 1)
  (@century, @choices, @visiting) = (@stops[index].world.century(), @stops[index].choices, none)
}

pub fn History.last_stop(self) -> Frozen<Stop> { @stops[@stops.size - 1] }
