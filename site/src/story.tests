// Follows other islands, seas and swells through their whole lives. These tests say what kind of
// thing has to happen and in what order, so retuning only fails them if it changes the story.
import ./census { Census }
import ./census/chapters { Chapter }
import ./grid { Field }
import ./nature/coral { first_cold_century }
import ./nature/waves { Swell }
import ./rules/climate { Climate, Forecast, last_century }
import ./world { World }

const centuries_between_visits = 50

// `level` is the sea's, in millimeters.
data Visit { century: Int, level: Int, census: Census }

fn life_of(seed: u16, forecast: Forecast, swell: Swell) -> List<Visit> {
  chart = Climate(forecast)
  var world = World(seed)
  var visits: List<Visit> = [Visit { century: 0, level: 0, census: world.census() }]
  world.swell = swell
  while world.century() < last_century {
    for _ in 1..centuries_between_visits { world.step(chart) }
    step_and_inspect(edit world, chart)
    century = world.century()
    visits.push(Visit { century, level: chart.levels[century], census: world.census() })
  }

  expect_no_second_youth(visits)
  visits
}

// Only lava could make an island young again, once it has had a reef.
fn expect_no_second_youth(life: [Visit]) {
  grown = life.find_where(visit => visit.census.chapter != :volcano) else panic("it had no reef")
  expect life[grown..].filter(visit => visit.census.chapter == :volcano).map(visit => visit.century)
    == []
}

// Checks what the pictures are drawn from, which no claim covers, against the rules as README.md
// words them.
fn step_and_inspect(edit world: World, chart: Climate) {
  waterline = world.century() * 80 + chart.levels[world.century()]
  ground = world.seabed.columns.map(column => (waterline - column.top(), Int(column.sand)))
  world.step(chart)
  next_waterline = world.century() * 80 + chart.levels[world.century()]
  for cell, (depth, sand) in ground {
    expect world.sea.depths[cell] == F32(next_waterline - world.seabed.columns[cell].top()) / 1000
    expect world.coral.cover[cell] == 0 or (0 < depth <= 60_000 and sand < 500)
  }

  // A NaN fails these too. It would otherwise be taken for nothing, and quietly stop the reef.
  expect is_within(world.coral.cover, 1) and is_within(world.land.plants, 1)
  expect is_within(world.sea.ebb.murk, 1) and is_within(world.sea.ebb.scour, 20)
  expect is_within(world.sea.waves.energy, world.swell.strength * 1.001)
}

fn is_within(field: Field, most: F32) -> Bool { field.all(value => 0 <= value <= most) }

// The chapters in the order that they first came.
fn chapters(life: [Visit]) -> List<Chapter> {
  var seen = List<Chapter>()
  for visit in life {
    if not seen.has(visit.census.chapter) { seen.push(visit.census.chapter) }
  }

  seen
}

const darwins_story: List<Chapter> = [
  :volcano, :fringing, :barrier, :almost_atoll, :atoll, :sunken_bank, :drowned,
]

// From when the volcano has long gone, until the sea begins to cool.
fn prime_of(life: [Visit]) -> List<Visit> {
  life.filter(visit => 4000 <= visit.century <= first_cold_century)
}

fn ends_drowned(life: [Visit]) -> Bool { life.last()?.census == Census { chapter: :drowned } }

fn expect_a_thriving_atoll(life: [Visit]) {
  expect chapters(life) == darwins_story and ends_drowned(life)
  expect prime_of(life).all(visit => visit.census.chapter == :atoll)
  expect prime_of(life).count(visit => visit.census.islets >= 3) > prime_of(life).size * 3 / 4
  expect prime_of(life).any(visit => visit.census.passes > 0)
}

test "the second island becomes an atoll and drowns, as the first does" {
  set_time_limit(40m)
  expect_a_thriving_atoll(life_of(2, :gentle, Swell {}))
}

test "the third island becomes an atoll and drowns, under a steady sea with the swell turned round" {
  set_time_limit(40m)
  expect_a_thriving_atoll(life_of(3, :steady, Swell { from: 240 }))
}

test "the strongest swell builds an atoll, and doesn't sweep away its islets" {
  set_time_limit(40m)
  expect_a_thriving_atoll(life_of(4, :gentle, Swell { from: 180, strength: 1.6 }))
}

test "the weakest swell builds a low atoll, whose islets come and go with the sea" {
  set_time_limit(40m)
  life = life_of(1, :gentle, Swell { from: 0, strength: 0.5 })
  expect chapters(life) == darwins_story and ends_drowned(life)
  prime = prime_of(life)
  expect prime.count(visit => visit.census.chapter == :atoll) > prime.size * 3 / 4
  expect prime.any(visit => visit.level > -2000 and visit.census.islets == 0)
  expect prime.all(visit => visit.level > -12_000 or visit.census.islets > 0)
}

test "ice ages strand the reef and then outrun it, and it recovers until the sea cools" {
  set_time_limit(40m)
  life = life_of(1, :ice_ages, Swell {})
  prime = prime_of(life)
  stranded = prime.filter(visit => visit.census.chapter == :stranded)
  expect stranded.size > 0 and stranded.all(visit => visit.level < -20_000)

  outrun = prime.find_where(visit => visit.census.chapter == :sunken_bank)
    else panic("it was never outrun")
  expect prime[outrun].level > -30_000
  expect prime[outrun..].any(visit => visit.census.chapter == :atoll and visit.census.islets > 0)
  expect prime.all(visit => visit.census.chapter != :drowned) and ends_drowned(life)
}

test "ice ages and the weakest swell together sink the reef while the sea is still warm" {
  set_time_limit(40m)
  life = life_of(5, :ice_ages, Swell { from: 359, strength: 0.5 })
  expect chapters(life).has(:atoll) and ends_drowned(life)
  last_afloat =
    life.last_where(visit => visit.census.chapter == :atoll) else panic("it had no atoll")
  expect last_afloat.century < first_cold_century
}

// The year in which each of some chapters first comes, when the island is counted in every century.
fn first_years_of(wanted: [Chapter], strength: F32) -> List<Int> {
  chart = Climate(:gentle)
  var world = World(1), first_years = Map<Chapter, Int>()
  world.swell = Swell { strength }
  while not wanted.all(chapter => first_years.has(chapter)) {
    expect world.century() < 4000
    world.step(chart)
    _ = first_years.get_or_insert(world.census().chapter, world.century() * 100)
  }

  wanted.filter_map(chapter => first_years.get(chapter))
}

test "the first island's chapters each begin in their year" {
  set_time_limit(20m)
  expect first_years_of([:fringing, :barrier, :almost_atoll, :atoll], 1)
    == [1800, 26_000, 235_600, 306_100]
}

test "the stronger the swell, the later the first island is a barrier reef" {
  set_time_limit(10m)
  expect first_years_of([:barrier], 0.5) == [15_800] and first_years_of([:barrier], 1.6) == [67_900]
}

// How many cells of thick reef or sand are near the surface after eighty thousand years.
fn rim_under(strength: F32) -> Int {
  chart = Climate(:steady)
  var world = World(1)
  world.swell = Swell { strength }
  for _ in 0..800 { world.step(chart) }
  world.seabed.columns.count(
    column => column.top() - column.floor > 5000 and world.seabed.waterline - column.top() < 8000
  )
}

test "turning up the swell widens the rim, as the help says" {
  set_time_limit(5m)
  expect rim_under(0.5) < rim_under(1) < rim_under(1.6)
}

test "wherever the sea is dragged, an island that has had a reef isn't called young" {
  set_time_limit(5m)
  (seed, strength) = each((1, 0.5), (2, 1.0), (3, 1.6))
  chart = Climate(:steady)
  var world = World(u16(seed))
  world.swell = Swell { strength: F32(strength) }
  for _ in 0..4 {
    for _ in 0..300 { world.step(chart) }
    for meters in -100..=50 by 10 {
      var dragged = copy chart
      dragged.pull(world.century(), world.century(), meters * 1000)
      world.settle_water(dragged)
      expect world.census().chapter != :volcano
    }
  }
}

test "a young reef that's slow to reach the surface isn't called sunken" {
  set_time_limit(5m)
  chart = Climate(each(Forecast.steady, Forecast.gentle, Forecast.ice_ages))
  var world = World(u16(each(1..=4)))
  world.swell = Swell { strength: 0.5 }
  while world.census().chapter == :volcano {
    expect world.century() < 100
    world.step(chart)
  }

  expect world.census().chapter == :fringing
}
